// A food that's dipped, soaked or coated goes on by its own name. Any egg or onion that's around it
// goes with it, as seasonings do.
part of cook

// Records which foods in a bowl a clause has dipped. `arrived` counts the bowl's earlier arrivals.
fn Cook.record_dip(edit self, clause: Clause, sources: [Source], id: Int, arrived: Int) {
  claim @kitchen.keeps_unused(old @kitchen)

  // In 豚肉を入れて浸す, the verb before has done the moving.
  is_in_place = @kitchen.bowls[id].arrivals.size == arrived
  if not is_in_place { @last_added = Set.of(@kitchen.bowls[id].arrivals[arrived..]) }
  is_seasoned = (clause.objects + clause.means).any(noun => noun.thing is :unused_of(_))
  if not verbs.is_dipping(clause.verb) and not is_seasoned { return }

  contents = @kitchen.contents(id)
  added = contents.filter(item => @last_added.has(item))
  held = contents.filter(item => not @last_added.has(item))
  foods = if held.is_empty() {
    @main_foods(added)
  } else if @is_coating(added, held, is_put: clause.action == :put and not is_in_place) {
    @foods_to_dip(held, [id])
  } else {
    @foods_to_dip(added, sources.filter_map(source => source.bowl()).filter(from => from != id))
  }

  for item in contents.filter(item => @kitchen.is_food(item)) {
    is_food = foods.has(item) or @kitchen.items[item].dip == :dipped(id)
    @kitchen.set_dip(item, if is_food { :dipped(id) } else { :coating })
  }
}

// After 鶏肉と玉ねぎと醤油を入れて漬ける, the food is whichever a later step asks for.
fn Cook.main_foods(self, items: [Int]) -> List<Int> {
  foods = items.filter(item => @kitchen.is_solid(item) and not @is_egg(item))
  asked_for = foods.filter(item => @is_named_later([item]))
  if asked_for.is_empty() { foods } else { asked_for }
}

// Leaves out the coating of an earlier dip, and what's been stirred into a food in these bowls.
fn Cook.foods_to_dip(self, items: [Int], bowls: [Int]) -> List<Int> {
  if items.any(item => @is_dipped(item)) {
    return items.filter(item => @kitchen.items[item].dip != :coating)
  }

  solids = items.filter(item => @kitchen.is_solid(item))
  solids.filter(item => not bowls.any(id => {
    bowl = @kitchen.bowls[id]
    bowl.is_stirred
      and bowl.arrivals.has(item)
      and bowl.arrivals.first_where(food => solids.has(food)) != item
  }))
}

// Whether what's added is the coating, as in 肉に卵を絡める, and not the food, as in
// 肉を卵に絡める.
fn Cook.is_coating(self, added: [Int], held: [Int], is_put: Bool) -> Bool {
  (is_egg, seasonings) = @wetness(added)
  if not added.any(item => @kitchen.is_solid(item)) { return true }
  if not held.any(item => @kitchen.is_solid(item)) { return false }

  // A boiled egg may be put in a marinade.
  if is_put { return is_egg and seasonings > @wetness(held).1 }
  (is_egg, seasonings) >= @wetness(held)
}

// Returns whether the only food among these is egg, and how many seasonings there are.
fn Cook.wetness(self, items: [Int]) -> (Bool, Int) {
  (
    items.all(item => @is_egg(item) or not @kitchen.is_solid(item)),
    items.count(item => not @kitchen.is_solid(item)),
  )
}

// A dictionary has egg among the other foods, so only its name says that it's runny.
fn Cook.is_egg(self, item: Int) -> Bool {
  ["卵", "玉子", "たまご", "タマゴ"].any(
    name => @kitchen.items[item].ingredient.name.contains(name)
  )
}

fn Cook.is_dipped(self, item: Int) -> Bool { @kitchen.items[item].dip is :dipped(_) }

// Whether naming a dipped food takes it from among others that go their own ways.
fn Cook.is_lifted_out(self, item: Int, id: Int, named: Set<Int>) -> Bool {
  if not @kitchen.is_in_dip(item, id) { return false }
  bowl = @kitchen.bowls[id]
  foods = @kitchen.contents(id).filter(other => @kitchen.is_food(other))
  others = foods.filter(other => not named.has(other))

  // A stirred mixture goes by its first food, unless a later step shows otherwise. A sauce that was
  // stirred before the food went in doesn't.
  is_namesake =
    bowl.is_stirred and named.has(foods[0]) and bowl.arrivals[..bowl.stirred_arrivals].has(foods[0])
  if not is_namesake and others.any(other => @kitchen.is_in_dip(other, id)) { return true }
  separate =
    others.filter(other => @kitchen.is_in_dip(other, id) or not (bowl.is_stirred or @is_egg(other)))
  not separate.is_empty() and @is_named_later(separate)
}

// Whether this is a dipped food that has to come out of its bowl, when it's named with `sources`.
// If it were worked on where it is, the others would go along with it unnoticed.
fn Cook.leaves_dip(self, source: Source, sources: [Source]) -> Bool {
  source.origin is :pick(item, id)
    and @is_lifted_out(item, id, Set.of(sources.filter_map(other => other.referent.item())))
}

// Whether taking a dipped food out leaves an egg or an onion behind, as part of its marinade.
fn Cook.leaves_coating(self, item: Int, id: Int) -> Bool {
  foods = @kitchen.contents(id).filter(other => @kitchen.is_food(other))
  @kitchen.is_in_dip(item, id)
    and foods.any(other => @kitchen.items[other].dip == :coating)
    and not (@kitchen.bowls[id].is_stirred and foods[0] == item)
}

// Whether 卵液に浸したパン or タレをかけた肉 names a mixture that no step has put with the food in
// `target` yet.
fn Cook.is_awaited(self, source: Source, clause: Clause, target: Int) -> Bool {
  source.origin is :whole(id)
    and (verbs.is_dipping(clause.verb)
      or not (@kitchen.has_solids(id) or @kitchen.has_been_pan(id)))
    and not @kitchen.bowls[id].is_served
    and not @kitchen.bowls[id].is_spent
    and not @kitchen.contents(id).any(item => @kitchen.holds(target, item))
}

// Whether this is the name of a mixture that a dipped food has joined, as 残った卵液 may be.
fn Cook.names_dip(self, source: Source) -> Bool {
  is_sauce(source.referent.mention)
    and source.takes_all()
    and source.origin is :whole(id)
    and @kitchen.contents(id).any(item => @is_dipped(item))
}
