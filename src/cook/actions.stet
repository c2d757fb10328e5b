// What each kind of action does to the kitchen.
part of cook

fn Cook.act(edit self, clause: Clause) {
  // A clause serves one bowl at most. It has to say to serve, name a dish or be a かける with no
  // noun, and the bowl is the one that it has just put things in.
  claim Kitchen.serve.calls.size <= 1
  claim before Kitchen.serve(_, _) {
    clause.action == :serve
      or any noun in clause.targets + clause.objects { noun.thing is :dish(_) }
      or (verbs.is_garnishing(clause.verb)
        and clause.objects.is_empty()
        and clause.targets.is_empty())
  }

  claim before Kitchen.serve(_, id) {
    last Cook.transfer(_, _, target, _) returned _ and target == :bowl(id)
  }

  match clause.action {
    // ★を合わせてタレにする
    :prepare
      if clause.objects.is_empty()
        and @sentence.previous is not none
        and clause.targets.first()?.thing is some(:mixture(_)) => @make(clause, clause.targets)
    :prepare | :divide => @prepare(clause)
    :make => @make(clause, clause.objects)
    :put | :add | :top => @add(turned_around(clause) else clause)
    :mix | :beat | :cook => @combine(clause)
    :serve => @serve(clause)
    :set_aside => @set_aside(clause)
    :drain | :discard => @dispose(clause)
    :store => @store(clause)
  }
}

// Returns what a verb with no object acts on. That's usually what was last handled.
fn Cook.subject(edit self, clause: Clause) -> List<Referent> {
  is_opening = @sentence.previous is none
  if not @has_solids(@focus) {
    if not @turns_back(clause.action) { return @focus }
    if is_opening and @focus_bowl() is some(id) and not @kitchen.bowls[id].is_set_aside {
      @kitchen.doubt(id)
    }

    return @in_hand.map(held => Referent {
      ..held,
      mention: loosened(held.mention, held.stuff is :item(_)),
    })
  }

  if not is_opening or @focus[0].item() is none { return @focus }

  // After ねぎを刻む。, the sentence 器に盛る is still about the pan.
  is_placeless =
    clause.targets.is_empty() and clause.means.is_empty() and clause.action is :mix | :cook
  if @workplace() is some(id) and @kitchen.has_solids(id) and not @kitchen.bowls[id].is_served {
    if clause.action == :serve or (is_placeless and @kitchen.bowls[id].is_pan) {
      return refer_to_bowls(Mention.it(clause.quote), [id])
    }
  }

  // After 玉ねぎは切る。にんじんも切る。, the sentence 鍋に入れる is about both.
  step = @kitchen.items[@focus[0].item() else panic("an item")].preparation?.step else return @focus
  others = @prepared_in(step).filter(item => not @focus.any(held => held.stuff == :item(item)))
  refer_to_items(loosened(Mention.it(clause.quote), true), others) + @focus
}

// After 生地の半分にココアを混ぜる, それぞれ means both halves.
fn Cook.take_up_other_parts(edit self) {
  for part in copy @divided {
    if part.stuff is :bowl(_)
        and @remains(part.stuff)
        and not @focus.any(held => held.stuff == part.stuff) {
      @focus.push(Referent { ..part, mention: Mention { ..part.mention, extent: :unsaid } })
    }
  }
}

// Whether a verb goes back from a sauce or a hot pan to the food, as in 油を熱して焼く.
fn Cook.turns_back(self, action: Action) -> Bool {
  if @in_hand.is_empty() or not @in_hand.all(held => @remains(held.stuff)) { return false }
  bowls =
    @in_hand.filter_map(held => if held.stuff is :bowl(id) { @kitchen.bowls[id] } else { none })
  if bowls.any(bowl => bowl.is_served) { return false }
  is_heated = @sentence.previous == :cook
    or (@sentence.previous == :beat and @sentence.melted is some(id) and @kitchen.bowls[id].is_pan)
  match action {
    :serve => @sentence.previous is none and not bowls.any(bowl => bowl.is_set_aside)
    :put => @step.is_at_start
    :cook => (@step.is_at_start or is_heated) and not bowls.any(bowl => bowl.is_pan)
    else => false
  }
}

// Returns the ingredients that a step prepared, and that are still waiting.
fn Cook.prepared_in(self, step: Int) -> List<Int> {
  indexes_where(
    @kitchen.items.size,
    item => @kitchen.items[item].preparation?.step == step and @kitchen.is_unused(item),
  )
}

// 混ぜておく puts a mixture to one side, but 油を熱しておく leaves the pan ready for the next step.
fn Cook.keep_for_later(edit self, clause: Clause) {
  id = @focus_bowl() else return
  if clause.action == :prepare and clause.objects.is_empty() and @sentence.previous is none {
    return
  }

  flavors = @kitchen.contents(id).count(item => @kitchen.kind(item) != :staple)
  is_ready = @kitchen.bowls[id].is_pan and not @kitchen.has_solids(id) and flavors <= 1
  if flavors > 0 and not is_ready { @kitchen.set_aside(id) }
}

fn Cook.prepare(edit self, clause: Clause) {
  objects = foods_among(clause.objects)

  // ボウルに卵を割る puts the egg in the bowl, but 卵を水に取る leaves it to be used later.
  targets = clause.targets.filter(noun => not @is_staple(noun))
  if clause.action == :prepare and not targets.is_empty() {
    if not objects.is_empty() or targets.any(noun => noun.thing.is_container()) {
      return @add(Clause { ..clause, action: :put, targets })
    }
  }

  named = if objects.is_empty() and clause.action == :prepare { targets } else { objects }
  var referents = @resolve_all(named, :prepare)
  if clause.action == :prepare {
    treatment = Treatment { action: :prepare, verb: clause.verb, manner: clause.manner }
    referents = @prepare_batches(referents, treatment)
  }

  @pick_up(referents, clause)
  if clause.action == :divide { @divided = @focus }
}

// Turns to these things, without moving them.
fn Cook.pick_up(edit self, referents: [Referent], clause: Clause) {
  if referents.is_empty() { return }

  // 玉ねぎを切り、にんじんを刻んで鍋に入れる puts both in.
  goes_on = @sentence.previous == :prepare and not clause.is_topical and @focus_bowl() is none
  var focus = if goes_on {
    @focus.filter(earlier => not referents.any(now => now.stuff == earlier.stuff))
  } else {
    List<Referent>()
  }

  for source in @locate(referents, none) {
    match source.origin {
      :whole(id) => {
        @kitchen.touch(id, @site)
        focus.push(Referent { ..source.referent, stuff: :bowl(id) })
      }
      :unused(item) => {
        @kitchen.prepare(item, @site)
        if @is_family(source.referent.mention) { @excuses.prepared_as_family.add(item) }
        focus.push(source.referent)
      }
      else => focus.push(source.referent)
    }
  }

  @focus = without_repeats(focus)
}

// In 肉を★で味付けする, it's the ★ that's added, and it goes on the meat.
fn turned_around(clause: Clause) -> Clause? {
  means = foods_among(clause.means)
  if means.is_empty() or not clause.targets.is_empty() { return none }
  Clause { ..clause, action: :top, objects: means, targets: clause.objects, means: [] }
}

fn Cook.add(edit self, clause: Clause) {
  // Adding a group takes its portion from each member.
  claim if (old self).uses_only_group(clause) { @has_used_group(old self, clause.objects[0]) }

  spec is_group = @uses_only_group(clause)
  nouns = clause.objects + foods_among(clause.means)
  is_implicit = nouns.is_empty()
  objects = if is_implicit { @subject(clause) } else { @resolve_all(nouns, clause.action) }
  prove if is_group { (old self).are_members(objects, clause.objects[0]) }
  named_target = @open_target(clause.targets, clause.action, objects)
  var sources = @locate(objects, named_target else @workplace())
  prove if is_group { asks_for_group(old self, sources, clause.objects[0]) }
  if named_target is none and @workplace() is some(id) {
    // 全ての材料を加える adds the others to the mixture that's under way.
    sources.retain(
      source => source.origin != :whole(id) or not source.referent.mention.means_all_ingredients()
    )
  }

  plate = if is_bare_garnish(clause) { @open_plate(sources) } else { none }
  target = named_target else plate else @unnamed_target(sources, clause)
  if clause.is_relative {
    sources.retain(source => source.origin is :unused(_) or @is_awaited(source, clause, target))
  }

  if verbs.is_coating(clause.verb) { sources = @still_to_coat(clause, sources, target) }

  prove if is_group { asks_for_group(old self, sources, clause.objects[0]) }
  prove if is_group { @kitchen.keeps_unused(old @kitchen) }

  // 生地を並べる moves nothing if the batter is all that there is.
  is_in_place = named_target is none
    and clause.action != :add
    and sources.all(source => source.origin == :whole(target))
  arrived = @kitchen.bowls[target].arrivals.size
  if is_implicit or is_in_place {
    @gather_in(sources, target)
  } else {
    @transfer(sources, :bowl(target), :addition)
  }

  prove if is_group { @has_used_group(old self, clause.objects[0]) }
  @record_dip(clause, sources, target, arrived)
  is_food = sources.any(source => source.origin is not :unused(item) or @kitchen.is_solid(item))
  if plate is not none or (is_food and clause.targets.any(noun => noun.thing is :dish(_))) {
    @kitchen.serve(target)
    @serving.last_served = target
    if arrived == 0 and verbs.may_park(clause.verb) { @kitchen.park(target) }
  }

  @kitchen.take_up(target)
  @focus_on(target)
}

// Decides where things go if the clause doesn't say.
fn Cook.unnamed_target(edit self, sources: [Source], clause: Clause) -> Int {
  claim if are_bowls(old @focus) { @kitchen.keeps_unused(old @kitchen) }

  own = sources.filter_map(source => source.bowl()).first()
  workplace = @workplace_besides(sources)
  is_focus_taken = @focus.any(held => {
    sources.any(
      source => source.referent.stuff == held.stuff
        or (held.stuff is :bowl(id) and source.origin == :whole(id))
    )
  })

  if clause.objects.is_empty() {
    if @focus_bowl() is some(id) and not @is_ready_to_add(id, workplace, clause.action) {
      return id
    }
  } else if not is_focus_taken
      and not @focus.is_empty()
      and @goes_on_focus(sources, workplace, clause) {
    return @gather(copy @focus)
  }

  workplace else own else @new_bowl()
}

// Whether a verb with no object pours the mixture in hand into another, as in ★を混ぜて加える.
fn Cook.is_ready_to_add(self, id: Int, workplace: Int?, action: Action) -> Bool {
  other = workplace else return false
  if @sentence.previous is some(:put | :add | :top) or @kitchen.bowls[id].is_served { return false }
  if not @kitchen.has_solids(id) or @kitchen.bowls[id].is_set_aside { return true }
  id >= @sentence.first_new_bowl and (action == :add or @kitchen.bowls[other].is_served)
}

// Whether things go on what was last handled, as in 肉を切り、塩をふる, and not into the workplace.
fn Cook.goes_on_focus(self, sources: [Source], workplace: Int?, clause: Clause) -> Bool {
  if workplace is none { return true }
  if @focus_bowl() is not none { return clause.action == :top or @sentence.previous == :drain }
  is_seasoning =
    sources.all(source => source.origin is :unused(item) and not @kitchen.is_solid(item))
  if clause.action == :top {
    not @step.is_at_start
  } else {
    @sentence.previous is not none and is_seasoning
  }
}

fn Cook.serve(edit self, clause: Clause) {
  objects = if clause.objects.is_empty() {
    @subject(clause)
  } else {
    @resolve_all(clause.objects, :serve)
  }

  target = @open_target(clause.targets, :serve, objects)
    else @kitchen.latest(id => @kitchen.bowls[id].is_served and @kitchen.is_in_use(id))
    else @new_bowl()

  // Serving a food serves all that it has been mixed with.
  var sources = List<Source>()
  for source in @locate(objects, none) {
    origin = if source.origin is :mixed_in(_, id) { Origin.whole(id) } else { source.origin }
    served = Source { ..source, origin }
    if not sources.any(earlier => earlier.is_same(served)) { sources.push(served) }
  }

  @gather_in(sources, target)
  @kitchen.serve(target)
  @serving.last_served = target
  @kitchen.take_up(target)
  @focus_on(target)
}
