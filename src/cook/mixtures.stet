// Mixtures that go by the number of the step that made them, or by a name such as タレ.
part of cook

// Remembers what this step leaves behind, so that a later one can say ①を加える.
fn Cook.end_step(edit self) {
  touched = indexes_where(
    @kitchen.bowls.size,
    id => @kitchen.bowls[id].turn > @step.start_turn and @kitchen.is_in_use(id),
  )
  @earlier.results[@site.step] =
    @prepared_in(@site.step).map(item => Stuff.item(item)) + touched.map(id => Stuff.bowl(id))
  @record_handled()
  if @blank_bowl() is some(id) { @kitchen.set_aside(id) }
}

fn Cook.resolve_step(edit self, noun: Mention, number: Int) -> List<Referent> {
  all = @earlier.results.get(number) else {
    @gaps.push(Gap {
      quote: noun.quote,
      message: "there's no step {number} before this, so what is meant?",
    })

    return []
  }

  // An empty pan is only meant if the step left nothing else.
  foods = all.filter(
    stuff => stuff is not :bowl(id)
      or not (@kitchen.bowls[id].arrivals.is_empty() or @kitchen.bowls[id].is_spent)
  )
  waiting = @unstored_if_any(foods.filter(stuff => @remains(stuff)))
  meant = if not waiting.is_empty() { waiting } else if not foods.is_empty() { foods } else { all }
  each_one = loosened(noun, meant.size > 1)
  meant.flat_map(stuff => if stuff is :bowl(id) {
    @refer_to_mixture(each_one, id)
  } else {
    [Referent { stuff, mention: each_one }]
  })
}

fn Cook.unstored_if_any(self, take stuffs: List<Stuff>) -> List<Stuff> {
  unstored = stuffs.filter(stuff => stuff is not :bowl(id) or not @kitchen.bowls[id].is_stored())
  if unstored.is_empty() { stuffs } else { unstored }
}

// Returns the bowl that "①のボウル" means.
fn Cook.vessel_of_step(self, number: Int, name: Text) -> Int? {
  made = try @earlier.results.get(number)
  bowls =
    made.filter_map(stuff => if stuff is :bowl(id) and @kitchen.is_in_use(id) { id } else { none })
  bowls.first_where(id => @kitchen.bowls[id].vessel == name) else bowls.first_where(
    id => @kitchen.bowls[id].vessel is none and not @kitchen.bowls[id].is_set_aside
  )
}

// Finds what was once in this bowl. If it has joined another mixture, it's known by its contents.
fn Cook.refer_to_mixture(self, noun: Mention, first: Int) -> List<Referent> {
  var id = first
  while @kitchen.is_empty(id) and @kitchen.bowls[id].moved_to is some(next) { id = next }
  if @kitchen.is_in_use(id) { return refer_to_bowls(noun, [id]) }
  former = @kitchen.bowls[id].arrivals
  solids = former.filter(item => @kitchen.is_solid(item))
  refer_to_items(
    Mention { ..noun, is_earlier: true },
    if solids.is_empty() { former } else { solids },
  )
}

fn Cook.bowl_named(self, name: Text) -> Int? {
  @kitchen.latest(
    id => @kitchen.bowls[id].name == name and not @kitchen.bowls[id].arrivals.is_empty()
  )
}

fn Cook.resolve_mixture(edit self, noun: Mention, name: Text, action: Action?) -> List<Referent> {
  if noun.owner is some(:step(number)) and @earlier.results.get(number)?.size == 1 {
    return @resolve_step(noun, number)
  }

  if @bowl_named(name) is some(id) { return @refer_to_mixture(noun, id) }

  // A recipe often mixes something in one step, and first calls it 生地 in a later one.
  unnamed = indexes_where(@kitchen.bowls.size, id => {
    bowl = @kitchen.bowls[id]
    bowl.name is none and not bowl.is_served and not bowl.is_spent and not @kitchen.is_empty(id)
  })

  sauces = unnamed.filter(id => not @kitchen.has_solids(id))
  stirred = unnamed.filter(id => @kitchen.bowls[id].is_stirred)
  var likely = if action is not some(:add | :top) {
    if stirred.is_empty() { unnamed.filter(id => not sauces.has(id)) } else { stirred }
  } else if sauces.is_empty() {
    stirred.filter(id => unnamed.size > 1 or id != @workplace())
  } else {
    sauces
  }

  if likely.any(id => not @kitchen.bowls[id].is_stored()) {
    likely.retain(id => not @kitchen.bowls[id].is_stored())
  }

  id = likely.max_by(id => @kitchen.bowls[id].turn) else {
    @gaps.push(Gap { quote: noun.quote, message: "which mixture is {noun.quote.text}?" })
    return []
  }

  for other in likely {
    if likely.size > 1 { @kitchen.doubt(other) }
  }

  @kitchen.set_name(id, name)
  refer_to_bowls(loosened(noun, likely.size > 1), [id])
}

// Follows タレを作る, which may come before the mixing or after it.
fn Cook.make(edit self, clause: Clause, nouns: [Mention]) {
  name = match nouns.first()?.thing {
    some(:mixture(name) | :group(name)) => name
    // ★で水溶き片栗粉を作る mixes the ★, which then goes by the name of its starch.
    _ if nouns.any(is_dissolved) and not foods_among(clause.means).is_empty() => {
      @mix_means(Clause { ..clause, means: clause.means + clause.targets })
      return @prepare(Clause { ..clause, targets: [], means: [] })
    }
    else => return @prepare(clause)
  }

  if not clause.means.is_empty() {
    @mix_means(clause)
  } else if @sentence.previous is none {
    @focus_on(@kitchen.add_bowl(@site))
  } else {
    @focus_on(@gather(copy @focus))
  }

  @kitchen.set_name(@focus_bowl() else panic("the mixture is in focus"), name)
}

// A dictionary may have 水溶き片栗粉 as one of the starch's aliases.
fn is_dissolved(noun: Mention) -> Bool {
  noun.treatment?.action == :beat or noun.quote.text.contains("溶き")
}

fn Cook.mix_means(edit self, clause: Clause) {
  @combine(Clause {
    action: :mix,
    quote: clause.quote,
    objects: foods_among(clause.means),
    targets: clause.means.filter(noun => noun.thing.is_container()),
    is_in_advance: true,
  })
}

// Returns the bowl that タレを作る has just named, if nothing has been put in it yet.
fn Cook.blank_bowl(self) -> Int? {
  id = try @workplace()
  bowl = @kitchen.bowls[id]
  if bowl.name is not none and bowl.vessel is none and bowl.arrivals.is_empty() { id } else { none }
}

// A mixture that starts as all of a group such as 【タレ】 keeps that name when more is added.
fn Cook.name_after_group(edit self, id: Int, objects: [Mention]) {
  some(:group(label)) = objects.first()?.thing else return
  if label.char_count() > 1 and @kitchen.contents(id) == lookup.members(@listed, label) {
    if not @kitchen.contents(id).any(item => @kitchen.is_unused(item)) {
      @kitchen.set_name(id, label)
    }
  }
}

// Finds the mixture that 水溶き片栗粉 or 溶いた卵 means, if one of these entries is waiting in it.
fn Cook.resolve_dissolved(self, noun: Mention, items: [Int]) -> Referent? {
  if noun.treatment?.action != :beat { return none }
  for item in items {
    id = @kitchen.holders(item).last_where(id => @is_dissolved_in(item, id)) else continue

    // An amount such as 大さじ1 can only be measured against an entry.
    is_its_name = @goes_by(id, noun, Set.of([item])) and not @kitchen.is_unused(item)
    return Referent { stuff: if is_its_name { :item(item) } else { :bowl(id) }, mention: noun }
  }

  none
}

fn Cook.is_dissolved_in(self, item: Int, id: Int) -> Bool {
  bowl = @kitchen.bowls[id]
  if bowl.is_pan or bowl.is_served or bowl.is_spent { return false }
  if @has_water(id) {
    not @kitchen.has_solids(id)
  } else {
    bowl.is_stirred and @kitchen.contents(id) == [item]
  }
}

fn Cook.has_water(self, id: Int) -> Bool {
  @kitchen.contents(id).any(item => @kitchen.kind(item) == :staple)
}

// Whether the first noun is only the water that the second has been dissolved in already.
fn Cook.is_water_of(self, water: Mention, noun: Mention) -> Bool {
  if not @is_staple(water) { return false }
  dissolved =
    @resolve_dissolved(noun, @owned_by(noun, @entries_by_name(noun.thing))) else return false
  @locate([dissolved], none)[0].bowl() is some(id)
    and (@has_water(id) or not @entries_by_name(water.thing).any(item => @kitchen.is_unused(item)))
}

// ★の水溶き片栗粉 is parsed as two nouns. The ★ goes with both, and once mixed they're one thing.
fn Cook.joined_with_water(self, mentions: [Mention]) -> List<Mention> {
  claim if mentions.size <= 1 { identical(result, mentions) }

  var joined = List<Mention>()
  for written in mentions {
    var noun = copy written
    if noun.treatment?.action == :beat and joined.last() is some(water) and @is_staple(water) {
      if water.owner is some(:group(_)) { noun.owner = water.owner }
      if @is_water_of(water, noun) {
        noun.extent = water.extent.then(noun.extent)
        noun.is_loose = noun.is_loose and water.is_loose
        _ = joined.pop()
      }
    }

    joined.push(noun)
  }

  joined
}
