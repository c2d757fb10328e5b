// Storing leftovers for another day. They go in a bowl of their own, which needn't reach the dish.
part of cook

// A step has said to store the rest of these before any had been used.
data Tip { site: Site, sources: List<Source> }

// A later 残りの玉ねぎは冷凍する doesn't mean that the onion in hand is wanted later.
fn without_stored_leftovers(dictionary: Dictionary, sentence: [Token]) -> List<Token> {
  if not sentence.any(token => descriptions.stores(token.word)) { return sentence }
  parsed = clauses.parse(descriptions.without_descriptions(sentence).tokens) catch _ {
    return sentence
  }

  stored = with_packing_joined(dictionary, parsed)
    .filter(clause => clause.action == :store)
    .flat_map(clause => clause.objects.filter(noun => noun.extent.is_of_rest()))
  places = Set.of(stored.map(noun => (noun.quote.line, noun.quote.column)))
  sentence.filter(token => not places.has((token.quote.line, token.quote.column)))
}

fn Cook.store(edit self, clause: Clause) {
  // In 残りは冷凍して保存する, the second verb only says it again.
  if clause.objects.is_empty() and @has_just_stored { return }

  divided = @divided
  var referents = if clause.objects.is_empty() { copy @focus } else { List<Referent>() }
  for noun in clause.objects.filter(noun => noun.is_contents or not noun.thing.is_container()) {
    referents.append(@resolve_to_store(noun))
  }

  var sources = List<Source>(), early = List<Source>()
  for source in @storable(referents) {
    if @is_left_over(source) or @is_spare(source) {
      sources.push(source)
    } else if @kept(source, clause) is some(kept) {
      sources.push(kept)
    } else {
      early.push(source)
    }
  }

  if not early.is_empty() { @tips.push(Tip { site: @site, sources: early }) }
  is_rest = sources.any(source => {
    noun = source.referent.mention
    noun.is_leftover or (noun.extent.is_of_rest() and clause.is_topical)
  })

  if clause.boxed_at is some(verb) and not sources.is_empty() {
    packed = sources.flat_map(source => @items_of(source))
    boxed = @box(sources, clause.targets[clause.targets.size - 1], verb)
    sources = [boxed]

    // What was in the container already isn't a leftover.
    if not @is_left_over(boxed) and not @items_of(boxed).all(item => packed.has(item)) {
      sources = [@kept(boxed, Clause { action: :store, quote: clause.quote }) else return]
    }
  }

  // Each noun gets a bowl of its own, as it does when it's set aside.
  for chunk in sources.chunks_by(source => source.referent.mention.quote) {
    id = @put_in_store(chunk)
    if not is_rest and @is_whole_dish(id, chunk) { @stored_whole.add(id) }
  }

  if not @divided.any(part => @remains(part.stuff)) { @divided = divided }
  is_focus_stored = clause.objects.is_empty() or not @focus.any(held => @remains(held.stuff))
  if is_focus_stored and not sources.is_empty() { @turn_from_store() }
}

// After 半分を切り, 残りは冷凍する leaves the half that was cut.
fn Cook.spare_batch(edit self, source: Source, clause: Clause) -> Int? {
  if source.referent.mention.extent != :portion(:rest) { return none }
  if not clause.objects.is_empty() { return @add_batch(source) }
  @batches_in_hand.last_where(at => @batches[at].item == source.referent.item())
}

// The steps go back to the food that's under way, unless that's what has just been stored.
fn Cook.turn_from_store(edit self) {
  id = @kitchen.latest(id => @kitchen.has_solids(id) and not @is_stored_leftover(id))
    else @kitchen.bowls.size - 1
  @focus = refer_to_bowls(Mention { thing: :it, quote: @site.quote }, [id])
}

fn Cook.is_stored_leftover(self, id: Int) -> Bool {
  @kitchen.bowls[id].is_stored() and not @stored_whole.has(id)
}

// A food's name means the part that isn't stored, unless the wording asks for that part.
fn Cook.holders_meant(self, item: Int, noun: Mention, avoided: Int?) -> List<Int> {
  holders = @kitchen.holders(item)
  stored = holders.filter(id => @kitchen.bowls[id].is_stored())
  if stored.is_empty() { return holders }
  others = holders.filter(id => not @kitchen.bowls[id].is_stored())
  means_stored = others.is_empty()
    or noun.treatment?.action == :store
    or ((noun.extent.is_of_rest() or noun.treatment?.action == :set_aside)
      and others.all(id => id == avoided or @kitchen.bowls[id].is_served))
  if means_stored { stored } else { others }
}

// After the last step, it's known whether anything is left where an early tip found it.
fn Cook.settle_tips(edit self) {
  for tip in copy @tips {
    @site = tip.site
    sources = tip.sources.filter(source => @can_store(source) and @is_left_over(source))
    if not sources.is_empty() { _ = @put_in_store(sources) }
  }
}

// Unlike `resolve`, this doesn't ask what a leftover is if there's none, since that's only a tip.
fn Cook.resolve_to_store(edit self, noun: Mention) -> List<Referent> {
  is_rest = noun.extent.is_of_rest()
  match noun.thing {
    :byproduct(name) => @byproduct_to_store(noun, name)
    :it if is_rest and not @divided.any(part => @remains(part.stuff)) =>
      (@divided + @focus).map(held => Referent { stuff: held.stuff, mention: noun })
    :mixture(name) if is_rest and noun.owner is none and @bowl_named(name) is none =>
      @rest_of_unnamed(noun)
    // A list that has only 卵黄 leaves the 卵白 over.
    :food(name)
      if @items_named(noun.thing).is_empty()
        and @dictionary.parts.any((_, parts) => parts.has(name)) => []
    else => @resolve(noun, :store)
  }
}

// If no step has said what the タレ is, 残りのタレ is of a mixture or a group that's partly used.
fn Cook.rest_of_unnamed(self, noun: Mention) -> List<Referent> {
  unnamed = range_of(@kitchen.bowls.size)
    .filter(id => @kitchen.bowls[id].name is none and @can_store_from(id))
    .sorted_by(id => @kitchen.bowls[id].turn)
  if unnamed.last_where(id => @is_remainder(id, @kitchen.contents(id))) is some(id) {
    return refer_to_bowls(noun, [id])
  }

  group = @divided.filter(part => part.mention.thing is :group(_) and @remains(part.stuff))
  if not group.is_empty() { return group.map(part => Referent { ..part, mention: noun }) }
  refer_to_bowls(noun, [unnamed.last() else return []])
}

fn Cook.storable(self, referents: [Referent]) -> List<Source> {
  @locate(referents, @last_served)
    .map(source => @singled_out(source))
    .filter(source => @can_store(source))
}

fn Cook.can_store(self, source: Source) -> Bool {
  noun = source.referent.mention
  match source.origin {
    // A sauce that's used up goes by its ingredients, but what's unused of those was never in it.
    :unused(_) if noun.thing is :mixture(_) | :step(_) and noun.is_earlier => false
    :unused(item) => @kitchen.is_unused(item)
    :whole(id) => @can_store_from(id)
    :pick(item, id) => @can_store_from(id) and @kitchen.holds(id, item)
    :mixed_in(_, _) | :discarded(_) => false
  }
}

fn Cook.can_store_from(self, id: Int) -> Bool {
  not (@kitchen.bowls[id].is_served or @kitchen.bowls[id].is_stored() or @kitchen.is_empty(id))
}

// Whether this is a leftover, though no step has taken any of it.
fn Cook.is_spare(self, source: Source) -> Bool {
  written = source.referent.mention
  noun = Mention { ..written, thing: written.listed_under else written.thing }
  if noun.thing is :byproduct(_) and noun.extent == :to_taste { return true }

  // 残りの★ and 残りの野菜 may well be the members that no step has touched.
  is_collective = noun.thing is :group(_)
    or (not noun.is_leftover and (noun.thing is :everything | :seasonings or @is_family(noun)))
  is_collective
    and source.origin is :unused(_)
    and @items_named(noun.thing).any(item => @has_been_added(item))
}

// Whether the wording expects the recipe to use some, so that it can't excuse forgetting it all.
fn wants_leftover(noun: Mention, clause: Clause) -> Bool {
  // The 余った of 余ったタレと玉ねぎ goes with both.
  is_implied = clause.is_in_advance or clause.objects.first()?.is_leftover == true
  noun.extent == :portion(:rest) or (noun.extent == :unsaid and is_implied)
}

// Whether the steps have taken another part of this, as the 卵黄 is of the egg that 卵白 is from.
fn Cook.is_left_over(self, source: Source) -> Bool {
  if source.bowl() is some(id) { return @is_remainder(id, @items_of(source)) }
  @parts_of_entry(@items_of(source)[0]).any(item => not @kitchen.is_untouched(item))
}

// Returns this item, and any others that the same entry of the list has been separated into.
fn Cook.parts_of_entry(self, item: Int) -> List<Int> {
  own = @kitchen.items[item].ingredient.quote
  range_of(@kitchen.items.size).filter(other => {
    listed_at = @kitchen.items[other].ingredient.quote
    (listed_at.line, listed_at.column) == (own.line, own.column)
  })
}

// Whether a bowl has only what remains of these items, now that some has gone into another.
fn Cook.is_remainder(self, id: Int, items: [Int]) -> Bool {
  @kitchen.bowls[id].is_spent or not @kitchen.bowls[id].left.is_one() or items.all(item => {
    @kitchen.holders(item).any(other => other != id and not @kitchen.bowls[other].is_stored())
  })
}

fn Cook.put_in_store(edit self, sources: [Source]) -> Int {
  id = @kitchen.add_bowl(@site)
  for source in sources { _ = @take(source, :bowl(id)) }
  @kitchen.store(id, @site)
  id
}

// A dish may be made ahead, and end in the fridge. These sources have just been stored in `id`.
fn Cook.is_whole_dish(self, id: Int, sources: [Source]) -> Bool {
  contents = @kitchen.contents(id)
  is_made = sources.any(source => {
    source.origin is :whole(from) and (contents.size > 1 or @has_been_pan(from))
  })

  is_made and contents.any(item => {
    @kitchen.kind(item) == :solid and @kitchen.items[item].stock.share_at(:bowl(id)).is_one()
  })
}

// A liquid that no step has kept is stored from where it would be poured off.
fn Cook.byproduct_to_store(edit self, noun: Mention, name: Text) -> List<Referent> {
  tracked = @tracked_byproduct(noun, name)
  if not tracked.is_empty() or not @dictionary.liquids.has(name) { return tracked }
  leftovers = @divided_liquid(noun)
  if leftovers.is_empty() and @liquid_in_hand() is some(source) {
    id = @kitchen.add_bowl(@site)
    @kitchen.move_liquid(source, :bowl(id), @site)
    @kitchen.store(id, @site)
  }

  leftovers
}
