// A plate or the word 完成 usually means that something is served, but it may only be resting.
part of cook

type Serving {
  plates: List<Plate> = [],
  last_served: Int? = none,  // the bowl that a clause served most recently
}

// A plate that foods have been taken out onto. Each keeps its own bowl, to come back by itself.
data Plate { dish: Text, bowls: List<Int> }

// Returns the clause that's meant, if this one only seems to serve something.
fn Cook.as_resting(self, clause: Clause, sentence: [Clause]) -> Clause? {
  // ★を混ぜたらタレの完成 only names the sauce, if the recipe goes on.
  if clause.action == :serve {
    is_part = verbs.is_finishing(clause.verb)
      and clause.targets.is_empty()
      and clause.objects is [noun]
      and is_sauce(noun)
      and @sentence.previous is not none
      and @later_tokens()
        .any(token => token.word is :known(:food(_) | :family(_)) | :group(_) | :step(_))
    return if is_part { Clause { ..clause, action: :make, is_in_advance: true } } else { none }
  }

  if clause.is_relative or not clause.targets.any(noun => noun.thing is :dish(_)) { return none }
  if verbs.is_taking_out(clause.verb, clause.is_in_advance) {
    return Clause { ..clause, action: :set_aside }
  }

  // The 器 of 器に卵を入れて溶いておく is only a bowl.
  last = try sentence.last()
  if not (last.is_in_advance and last.action is :mix | :beat) { return none }
  Clause {
    ..clause,
    targets: clause.targets.map(noun => if noun.thing is :dish(name) {
      Mention { ..noun, thing: :vessel(name) }
    } else {
      noun
    }),
  }
}

// What's on a plate may be served as it is, and so may a finished mixture that has a food in it.
fn Cook.follow_resting(edit self, clause: Clause) {
  @follow_clause(clause)
  id = @focus_bowl() else return
  if clause.action == :set_aside or @kitchen.has_solids(id) { @kitchen.doubt(id) }
}

fn Cook.record_plate(edit self, clause: Clause) {
  if clause.action != :set_aside and not verbs.may_park(clause.verb) { return }
  for noun in clause.targets {
    :dish(dish) = noun.thing else continue
    bowls = @focus.filter_map(held => if held.stuff is :bowl(id) { id } else { none })
    if not noun.is_another
        and @serving.plates.find_last_where(plate => plate.dish == dish) is some(at) {
      @serving.plates[at].bowls.extend(bowls)
    } else {
      @serving.plates.push(Plate { dish, bowls })
    }
  }
}

// The fillers of 弱火にかける and ラップにのせる are nouns too, unlike that of 上にかける.
fn is_bare_garnish(clause: Clause) -> Bool {
  tools = ["火", "レンジ", "オーブン", "トースター", "グリル", "湯せん", "ラップ", "ペーパー", "手"]
  verbs.is_garnishing(clause.verb)
    and clause.objects.is_empty()
    and clause.targets.is_empty()
    and not clause.purposes.any(word => tools.any(tool => word.ends_with(tool)))
}

// Returns the plate that these things go on, with all that's on it in one bowl. There's none if the
// steps have gone on to another mixture or dish since, which is then what they go on.
fn Cook.open_plate(edit self, sources: [Source]) -> Int? {
  for edit plate in @serving.plates { plate.bowls.retain(id => not @kitchen.is_empty(id)) }
  plated = Set.of(
    @serving.plates.flat_map(plate => plate.bowls).filter(id => not @kitchen.bowls[id].is_pan)
  )
  origins = sources.filter_map(source => source.bowl())
  if sources.is_empty() or origins.any(id => plated.has(id) or @kitchen.bowls[id].is_served) {
    return none
  }

  latest = try @kitchen.latest(id => {
    is_idle = @kitchen.bowls[id].is_set_aside or @kitchen.bowls[id].is_spent
    (plated.has(id) or not is_idle) and not origins.has(id) and @kitchen.is_in_use(id)
  })

  if not plated.has(latest) { return none }
  plate = @serving.plates.last_where(other => other.bowls.has(latest)) else panic("it's on a plate")
  for id in plate.bowls.filter(id => id != latest and plated.has(id)) {
    @kitchen.pour(id, :bowl(latest), fraction.of(1), @site)
  }

  latest
}

// If the recipe leaves a plate after 皿に移す and serves something else, it may have forgotten it.
fn Cook.doubt_parked_plates(edit self) {
  claim before Kitchen.unserve(kitchen, id) {
    kitchen.bowls[id].is_parked and id != old @serving.last_served
  }

  for id in 0..@kitchen.bowls.size {
    if @kitchen.bowls[id].is_parked and id != @serving.last_served { @kitchen.unserve(id) }
  }
}
