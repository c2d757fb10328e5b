// Decides which bowl a step is working in, since recipes seldom say.
part of cook

// Returns the bowl that things are being added to.
fn Cook.workplace(self) -> Int? {
  @kitchen.latest(id => not @kitchen.bowls[id].is_set_aside and @kitchen.is_in_use(id))
}

// Returns the bowl that these things would be added to, which isn't one that they're coming from.
fn Cook.workplace_besides(self, sources: [Source]) -> Int? {
  origins = sources.filter_map(source => if source.origin is :whole(id) { id } else { none })
  @kitchen.latest(
    id => not origins.has(id) and not @kitchen.bowls[id].is_set_aside and @kitchen.is_in_use(id)
  )
    else @kitchen.latest(
      id => not origins.has(id)
        and not @kitchen.is_empty(id)
        and not @is_stored_leftover(id)
        and origins.size < sources.size
    )
}

fn Cook.find_vessel(self, name: Text) -> Int? {
  @kitchen.latest(id => @kitchen.bowls[id].vessel == name and @kitchen.is_in_use(id))
}

// Whether some of these items are waiting in a bowl, with nothing else but water.
fn Cook.holds_only(self, id: Int, items: [Int]) -> Bool {
  contents = @kitchen.contents(id)
  not (@kitchen.bowls[id].is_served or @kitchen.bowls[id].is_spent)
    and contents.any(item => items.has(item))
    and contents.all(item => items.has(item) or @kitchen.kind(item) == :staple)
}

fn Cook.new_bowl(edit self) -> Int { @blank_bowl() else @kitchen.add_bowl(@site) }

// Returns the bowl that a word such as ボウル means, which may be a clean one.
fn Cook.open_vessel(edit self, noun: Mention, action: Action) -> Int {
  (:vessel(name) | :dish(name)) = noun.thing else panic("the noun is a container")
  if @vessel_meant(noun, action) is some(id) { return id }
  if not noun.is_another and @find_vessel(name) is some(id) {
    if not @kitchen.bowls[id].is_set_aside and action != :serve { @kitchen.doubt(id) }
  }

  id = @new_bowl()
  @kitchen.set_vessel(id, name, is_pan: @dictionary.pans.has(name))
  id
}

// Returns the bowl that such a word means, unless it's a clean one.
fn Cook.vessel_meant(self, noun: Mention, action: Action) -> Int? {
  (:vessel(name) | :dish(name)) = noun.thing else panic("the noun is a container")
  if noun.owner is some(:step(number)) and @vessel_of_step(number, name) is some(id) { return id }
  if noun.is_another { return none }
  id = try @find_vessel(name)
  if noun.is_earlier or @is_continued(id, action) { id } else { none }
}

// Whether a step that names this kind of vessel again means the same one.
fn Cook.is_continued(self, id: Int, action: Action) -> Bool {
  bowl = @kitchen.bowls[id]
  if bowl.is_served or action == :add { return true }
  not (bowl.is_set_aside or bowl.storage == :abandoned)
    and (bowl.is_pan or bowl.turn > @step.start_turn)
}

// Returns the bowl that a clause's に names, after gathering those things in it.
fn Cook.open_target(edit self, targets: [Mention], action: Action, objects: [Referent]) -> Int? {
  claim if targets.is_empty() { identical(self, old self) } else { result is not none }
  claim if every noun in targets { noun.thing is :vessel(_) | :dish(_) } {
    @kitchen.keeps_unused(old @kitchen)
  }

  if targets.is_empty() { return none }
  referents = @resolve_all(foods_among(targets), none)
  if targets.first_where(noun => noun.thing.is_container()) is some(container) {
    id = @open_vessel(container, action)
    @gather_in(@locate(referents, none), id)
    return id
  }

  @gather(referents, objects)
}

// Brings things together in the bowl that one of them is in, or else in a new one. A food stays in
// its dip if what's to be `added` is there too, as in なすにタレを絡める.
fn Cook.gather(edit self, referents: [Referent], added: [Referent] = []) -> Int {
  claim if are_bowls(referents) { @kitchen.keeps_unused(old @kitchen) }

  sources = @locate(referents, none)
  homes = sources.filter_map(source => {
    id = try source.bowl()
    stays = not @leaves_dip(source, sources) or @locate(added, id).any(other => other.bowl() == id)
    if stays and source.takes_all() and not @leaves_store(source) { id } else { none }
  })

  id = homes.first() else @new_bowl()

  // It may only be lying beside the others, and go on with them.
  if homes.is_empty() and sources.any(source => @leaves_dip(source, sources)) { @kitchen.doubt(id) }

  @gather_in(sources, id)
  id
}

// Naming something as a target never uses it a second time.
fn Cook.gather_in(edit self, sources: [Source], id: Int) {
  claim if every source in sources { source.origin is :whole(_) } {
    @kitchen.keeps_unused(old @kitchen)
  }

  movable = sources.filter(source => source.origin is not :mixed_in(_, _) | :discarded(_))
  @transfer(movable, :bowl(id), :arrangement)
}

fn Cook.focus_on(edit self, id: Int) {
  @kitchen.touch(id, @site)
  @focus = refer_to_bowls(Mention.it(@site.quote), [id])
}

fn Cook.focus_bowl(self) -> Int? {
  if @focus is [only] and only.stuff is :bowl(id) { id } else { none }
}
