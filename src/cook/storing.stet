// Storing leftovers for another day. They go in a bowl of their own, which needn't reach the dish.
part of cook

fn Cook.store(edit self, clause: Clause) {
  var referents = if clause.objects.is_empty() { copy @focus } else { List<Referent>() }
  for noun in clause.objects.filter(noun => noun.is_contents or not noun.thing.is_container()) {
    if noun.thing is :byproduct(name) {
      referents.append(@byproduct_to_store(noun, name))
    } else {
      referents.append(@resolve(noun, :store))
    }
  }

  // Each noun gets a bowl of its own, as it does when it's set aside.
  sources = @locate(referents, @last_served).filter(source => @can_store(source))
  for chunk in sources.chunks_by(source => source.referent.mention.quote) { @put_in_store(chunk) }
}

fn Cook.can_store(self, source: Source) -> Bool {
  match source.origin {
    :unused(_) => true
    :whole(id) | :pick(_, id) =>
      not (@kitchen.bowls[id].is_served or @kitchen.bowls[id].is_stored or @kitchen.is_empty(id))
    :mixed_in(_, _) | :discarded(_) => false
  }
}

fn Cook.put_in_store(edit self, sources: [Source]) {
  id = @kitchen.add_bowl(@site)
  for source in sources { _ = @take(source, :bowl(id)) }
  @kitchen.store(id, @site)
}

// A liquid that no step has kept is stored from where it would be poured off.
fn Cook.byproduct_to_store(edit self, noun: Mention, name: Text) -> List<Referent> {
  tracked = @tracked_byproduct(noun, name)
  if not tracked.is_empty() or not @dictionary.liquids.has(name) { return tracked }
  leftovers = @divided_liquid(noun)
  if leftovers.is_empty() and @liquid_in_hand() is some(source) {
    id = @kitchen.add_bowl(@site)
    @kitchen.move_liquid(source, :bowl(id), @site)
    @kitchen.store(id, @site)
  }

  leftovers
}
