// Mixing and cooking, which may go on in a bowl that's in use or may start a new mixture.
part of cook

fn Cook.combine(edit self, clause: Clause) {
  // Mixing or cooking a group takes its portion from each member.
  claim if (old self).uses_only_group(clause) { @has_used_group(old self, clause.objects[0]) }

  spec is_group = @uses_only_group(clause)

  // In バターを溶かし、肉を焼く, the butter turns out to have been melted in the pan.
  fat = @cooking_fat(clause)
  if fat is some(id) { @kitchen.melt_in_pan(id) }

  // フライパンを熱する names no food, and doesn't act on any.
  subject = if clause.objects.is_empty() {
    @subject(clause)
  } else {
    @resolve_all(foods_among(clause.objects), clause.action)
  }

  referents = subject + @resolve_all(foods_among(clause.means), clause.action)
  prove if is_group { (old self).are_members(referents, clause.objects[0]) }
  vessels = (clause.means + clause.objects).filter(noun => noun.thing.is_container())
  named_target = @open_target(clause.targets + vessels, clause.action, referents)
  var sources = @locate(referents, named_target)
  prove if is_group { asks_for_group(old self, sources, clause.objects[0]) }
  if clause.is_relative { sources.retain(source => source.origin is :unused(_)) }
  target = named_target
    else if clause.action == :cook { @pan_for(sources, clause) } else { @bowl_for(sources, clause) }

  if fat is some(id) and named_target is some(pan) and pan != id {
    @kitchen.pour(id, :bowl(pan), fraction.of(1), @site)
  }

  if clause.action == :cook { @keep_coatings(sources) }
  is_addition = not clause.objects.is_empty() and not clause.targets.is_empty()
  prove if is_group { @kitchen.keeps_unused(old @kitchen) }
  @transfer(sources, :bowl(target), if is_addition { :addition } else { :arrangement })
  prove if is_group { @has_used_group(old self, clause.objects[0]) }
  if clause.action != :cook {
    @sentence.melted = if @melts_fat(clause, sources, target) { target } else { none }
  }

  @name_after_group(target, clause.objects)
  @kitchen.take_up(target)
  if clause.action == :cook { @kitchen.heat(target) } else { @kitchen.stir(target) }
  @focus_on(target)
}

// Flour or a marinade that's on a food before it's cooked stays on it when it's drained.
fn Cook.keep_coatings(edit self, sources: [Source]) {
  claim @kitchen.keeps_unused(old @kitchen)

  for source in sources {
    :whole(id) = source.origin else continue
    if @kitchen.bowls[id].is_pan or not @kitchen.has_solids(id) { continue }
    for item in @kitchen.contents(id) {
      if @kitchen.kind(item) == :seasoning { @kitchen.mark_carried(item) }
    }
  }
}

// Returns the bowls that some of these things are in as a whole, so that they needn't move.
fn Cook.homes(self, sources: [Source]) -> List<Int> {
  workplace = @workplace()
  sources.filter_map(source => {
    id = try source.bowl()
    stays = source.origin is not :mixed_in(_, _) or id == workplace
    if not stays or @leaves_dip(source, sources) or @leaves_store(source) { return none }
    if source.takes_all() and @kitchen.is_in_use(id) { id } else { none }
  })
}

// Returns the bowl that the sentence has been working in, if this clause carries on there.
fn Cook.continued_bowl(self, clause: Clause) -> Int? {
  id = try @focus_bowl()
  bowl = @kitchen.bowls[id]
  goes_on = @sentence.previous is not none
    and not clause.is_topical
    and not bowl.is_set_aside
    and not bowl.is_served
  if goes_on and @kitchen.is_in_use(id) { id } else { none }
}

fn Cook.pan_for(edit self, sources: [Source], clause: Clause) -> Int {
  claim @kitchen.keeps_unused(old @kitchen)

  homes = @homes(sources)
  if @continued_bowl(clause) is some(id) and @kitchen.bowls[id].is_pan { return id }
  if @workplace() is some(id) and not clause.objects.is_empty() and @is_hot_and_waiting(id) {
    return id
  }

  if homes.first_where(id => @kitchen.bowls[id].is_pan) is some(id) { return id }
  if clause.objects.is_empty() and homes.first() is some(id) { return id }

  last_pan = @kitchen.latest(id => @kitchen.bowls[id].is_pan and @kitchen.is_in_use(id))
  if last_pan is some(id) and not clause.is_topical and not sources.is_empty() {
    if @sentence.has_topic and @kitchen.has_solids(id) { return homes.first() else @new_bowl() }
    pan = @kitchen.bowls[id]
    is_recent = pan.turn > @step.start_turn
    has_solids = @kitchen.has_solids(id)
    if not (pan.is_set_aside or pan.storage == :abandoned or pan.is_served)
        and (is_recent or not has_solids) {
      // It may be a pan of its own, which a later step will add.
      if has_solids or not is_recent { @loosen_contents(id) }
      return id
    }

    // It may be the same pan after all.
    if not pan.is_set_aside or not has_solids { @kitchen.doubt(id) }
  }

  homes.first() else @new_bowl()
}

// Whether this step has got a pan ready, with nothing but oil or water in it.
fn Cook.is_hot_and_waiting(self, id: Int) -> Bool {
  @kitchen.bowls[id].is_pan
    and @kitchen.bowls[id].turn > @step.start_turn
    and not @kitchen.has_solids(id)
}

fn Cook.loosen_contents(edit self, id: Int) {
  has_solids = @kitchen.has_solids(id)
  for item in @kitchen.contents(id) {
    if @kitchen.is_solid(item) or not has_solids { @kitchen.loosen(item) }
  }
}

fn Cook.bowl_for(edit self, sources: [Source], clause: Clause) -> Int {
  claim if are_bowls(old @focus) { @kitchen.keeps_unused(old @kitchen) }

  home = @homes(sources).first()

  // ★を混ぜておく starts a mixture, but 砂糖を混ぜておく can only add to the sentence's own.
  is_mixed_in = clause.action == :mix
    and @sentence.previous is not none
    and clause.means.is_empty()
    and clause.objects is [noun]
    and noun.thing is :food(_)
    and sources is [single]
    and single.origin is :unused(_)
  if clause.objects.is_empty() or (clause.is_in_advance and not is_mixed_in) or clause.is_topical {
    return home else @new_bowl()
  }

  if @continued_bowl(clause) is some(id) { return id }
  if clause.objects.size > 1 or not clause.means.is_empty() { return home else @new_bowl() }

  // きゅうりを切り、★を和える
  is_other = not sources.any(source => @focus.any(held => held.stuff == source.referent.stuff))
  if @sentence.previous is some(:prepare | :drain) and is_other and not @focus.is_empty() {
    return @gather(copy @focus)
  }

  // One thing can only be mixed into another, though an egg can be beaten alone.
  if sources is [only] and home != @workplace() and @workplace_besides(sources) is some(id) {
    is_seasoning = only.referent.item() is some(item) and not @kitchen.is_solid(item)
    if clause.action == :mix or (is_seasoning and @kitchen.bowls[id].is_pan) {
      for item in @items_of(only) { @kitchen.loosen(item) }
      return id
    }
  }

  home else @new_bowl()
}
