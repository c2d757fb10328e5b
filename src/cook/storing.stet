// Storing food for another day. What's stored goes in a bowl of its own, which needn't reach the
// dish. So that this can't hide a forgotten food, a verb that stores is read in one of three ways:
// - It stores a leftover, if the steps have taken some of what it names. That's always sound.
// - It's only a tip, if it speaks of the rest of something that no step has taken from yet. Nothing
//   moves until the last step has shown whether there is a rest.
// - Otherwise it stores something whole, even if it does so a portion at a time. That's only sound
//   if the recipe uses some of it in the end, or if it's what the recipe makes. If it turns out to
//   be neither, the steps are followed again without storing it, so that it's noted where it was.
//
// Throughout the cook, to "keep" something is only to set it aside for a later step.
part of cook

type Storing {
  allowed: Set<WholeKey>? = none,  // on the second pass, all that may still be stored whole
  tips: List<Tip> = [],
  wholes: List<Whole> = [],
  wholes_before_cooking: Int = 0,  // how many there were when food was last combined or cooked
  has_just_stored: Bool = false,   // the clause before this one stores, in any sentence
  ends_by_storing: Bool = false,   // nothing has been worked on since something was stored whole

  // The stored bowls that are still under way, since each has a mixture with all of a food in it.
  // Later steps may go on with one, and `assume_dish` may serve it. This excuses nothing by itself.
  made_ahead: Set<Int> = Set(),

  // The items that a recipe makes in order to store them, which is only known after its last step.
  // This only excuses storing them whole. They needn't be mixtures, and it serves none of them.
  products: Set<Int> = Set(),
}

// A step has said to store the rest of these before any had been used.
data Tip { site: Site, sources: List<Source> }

// Something that a step has stored, though no step had taken from it.
data Whole { key: WholeKey, items: List<Int>, is_mixture: Bool, is_portion: Bool }

// The verb that stores, and the first item of what it stores. The second pass knows it by these.
type WholeKey = (Quote, Int)

fn Cook.store(edit self, clause: Clause) {
  // In 残りは冷凍して保存する, the second verb only says it again.
  if clause.objects.is_empty() and @storing.has_just_stored { return }

  divided = @divided
  named = @resolve_all_to_store(clause)
  chosen = @choose_to_store(named, clause)
  is_rest = chosen.any(source => says_rest(source.referent.mention, clause))
  sources = @pack_to_store(chosen, clause) else return

  // Each noun gets a bowl of its own, as it does when it's set aside.
  for chunk in sources.chunks_by(source => source.referent.mention.quote) {
    id = @put_in_store(chunk)
    if not is_rest and @is_made_ahead(id, chunk) { @storing.made_ahead.add(id) }
  }

  if not @divided.any(part => @remains(part.stuff)) { @divided = divided }
  if not sources.is_empty() { @turn_from_store(clause) }
}

// Returns what a clause names, apart from anything that can't be stored.
fn Cook.resolve_all_to_store(edit self, clause: Clause) -> List<Source> {
  var referents = if clause.objects.is_empty() { copy @focus } else { List<Referent>() }
  for noun in clause.objects.filter(noun => noun.is_contents or not noun.thing.is_container()) {
    referents.append(@resolve_to_store(noun))
  }

  @locate(referents, @serving.last_served)
    .map(source => @singled_out(source))
    .filter(source => @can_store(source))
}

// Unlike `resolve`, this doesn't ask what a leftover is if there's none, since that's only a tip.
fn Cook.resolve_to_store(edit self, noun: Mention) -> List<Referent> {
  is_rest = noun.extent.is_of_rest()
  match noun.thing {
    :byproduct(name) => @byproduct_to_store(noun, name)
    :it if is_rest and not @divided.any(part => @remains(part.stuff)) =>
      (@divided + @focus).map(held => Referent { stuff: held.stuff, mention: noun })
    :mixture(name) if is_rest and noun.owner is none and @bowl_named(name) is none =>
      @rest_of_unnamed(noun)
    // A list that has only 卵黄 leaves the 卵白 over.
    :food(name)
      if @entries_by_name(noun.thing).is_empty()
        and @dictionary.parts.any((_, parts) => parts.has(name)) => []
    else => @resolve(noun, :store)
  }
}

// If no step has said what the タレ is, 残りのタレ is of a mixture or a group that's partly used.
fn Cook.rest_of_unnamed(self, noun: Mention) -> List<Referent> {
  unnamed = indexes_where(
    @kitchen.bowls.size,
    id => @kitchen.bowls[id].name is none and @can_store_from(id),
  ).sorted_by(id => @kitchen.bowls[id].turn)
  if unnamed.last_where(id => @is_remainder(id, @kitchen.contents(id))) is some(id) {
    return refer_to_bowls(noun, [id])
  }

  group = @divided.filter(part => part.mention.thing is :group(_) and @remains(part.stuff))
  if not group.is_empty() { return group.map(part => Referent { ..part, mention: noun }) }
  refer_to_bowls(noun, [unnamed.last() else return []])
}

// A liquid that no step has kept is stored from where it would be poured off.
fn Cook.byproduct_to_store(edit self, noun: Mention, name: Text) -> List<Referent> {
  tracked = @tracked_byproduct(noun, name)
  if not tracked.is_empty() or not @dictionary.liquids.has(name) { return tracked }
  leftovers = @divided_liquid(noun)
  if leftovers.is_empty() and @liquid_in_hand() is some(source) {
    id = @kitchen.add_bowl(@site)
    @kitchen.move_liquid(source, :bowl(id), @site)
    @kitchen.store(id, @site)
  }

  leftovers
}

fn Cook.can_store(self, source: Source) -> Bool {
  noun = source.referent.mention
  match source.origin {
    // A sauce that's used up goes by its ingredients, but what's unused of those was never in it.
    :unused(_) if noun.thing is :mixture(_) | :step(_) and noun.is_earlier => false
    :unused(item) => @kitchen.is_unused(item)
    :whole(id) => @can_store_from(id)
    :pick(item, id) => @can_store_from(id) and @kitchen.holds(id, item)
    :mixed_in(_, _) | :discarded(_) => false
  }
}

fn Cook.can_store_from(self, id: Int) -> Bool {
  not (@kitchen.bowls[id].is_served or @kitchen.bowls[id].is_stored() or @kitchen.is_empty(id))
}

// Returns those of the sources that are to be stored now, and records the others as a tip.
fn Cook.choose_to_store(edit self, named: [Source], clause: Clause) -> List<Source> {
  var chosen = List<Source>(), early = List<Source>()
  for source in named {
    if @is_left_over(source) or @is_spare(source) {
      chosen.push(source)
    } else if not @may_store_whole(source) {
      @abandon_pan(source, clause)
      early.push(source)
    } else if not wants_leftover(source.referent.mention, clause) {
      @record_whole(source)
      chosen.push(source)
    } else if @split_off_rest(source, clause) is some(batch) {
      rest = Source { ..source, referent: Referent { ..source.referent, batch } }
      @record_whole(rest)
      chosen.push(rest)
    } else {
      early.push(source)
    }
  }

  if not early.is_empty() { @storing.tips.push(Tip { site: @site, sources: early }) }
  chosen
}

// Whether the steps have taken another part of this, as the 卵黄 is of the egg that 卵白 is from.
fn Cook.is_left_over(self, source: Source) -> Bool {
  if source.bowl() is some(id) { return @is_remainder(id, @items_of(source)) }
  @parts_of_entry(@items_of(source)[0]).any(item => not @kitchen.is_untouched(item))
}

// Whether a bowl has only what remains of these items, now that some has gone into another.
fn Cook.is_remainder(self, id: Int, items: [Int]) -> Bool {
  @kitchen.bowls[id].is_spent or not @kitchen.bowls[id].left.is_one() or items.all(item => {
    @kitchen.holders(item).any(other => other != id and not @kitchen.bowls[other].is_stored())
  })
}

// Whether this is a leftover, though no step has taken any of it.
fn Cook.is_spare(self, source: Source) -> Bool {
  written = source.referent.mention
  noun = Mention { ..written, thing: written.listed_under else written.thing }
  if noun.thing is :byproduct(_) and noun.extent == :to_taste { return true }

  // 残りの★ and 残りの野菜 may well be the members that no step has touched.
  is_collective = noun.thing is :group(_)
    or (not noun.is_leftover and (noun.thing is :everything | :seasonings or @is_family(noun)))
  is_collective
    and source.origin is :unused(_)
    and @entries_by_name(noun.thing).any(item => @is_used_or_in_stored_mixture(item))
}

// Going into a mixture is a use, even if that mixture has been stored since.
fn Cook.is_used_or_in_stored_mixture(self, item: Int) -> Bool {
  @is_used_besides_storing(item)
    or (not @kitchen.is_untouched(item)
      and @storing.wholes.any(whole => whole.is_mixture and whole.items.has(item)))
}

fn Cook.is_used_besides_storing(self, item: Int) -> Bool {
  @kitchen.items[item].stock.places().any(place => match place {
    :unused => false
    :discarded => true
    :bowl(id) => not @kitchen.bowls[id].is_stored()
      or @kitchen.bowls[id].is_served
      or @kitchen.bowls[id].is_spent
  })
}

// Whether the wording expects the recipe to use some, so that it can't excuse forgetting it all.
fn wants_leftover(noun: Mention, clause: Clause) -> Bool {
  // The 余った of 余ったタレと玉ねぎ goes with both.
  is_implied = clause.is_in_advance or clause.objects.first()?.is_leftover == true
  noun.extent == :portion(:rest) or (noun.extent == :unsaid and is_implied)
}

// Whether the wording calls this what's left, so that it can't be a dish that's made ahead.
fn says_rest(noun: Mention, clause: Clause) -> Bool {
  noun.is_leftover or (noun.extent.is_of_rest() and clause.is_topical)
}

// After 半分を切り, 残りは冷凍する leaves the half that was cut. Returns the batch that's the rest.
fn Cook.split_off_rest(edit self, source: Source, clause: Clause) -> Int? {
  if source.referent.mention.extent != :portion(:rest) { return none }
  if not clause.objects.is_empty() { return @add_batch(source) }
  @batches.in_hand.last_where(at => @batches.all[at].item == source.referent.item())
}

fn Cook.whole_key(self, source: Source) -> WholeKey { (@site.quote, @items_of(source)[0]) }

fn Cook.may_store_whole(self, source: Source) -> Bool {
  @storing.allowed is not some(allowed) or allowed.has(@whole_key(source))
}

fn Cook.record_whole(edit self, source: Source) {
  @storing.ends_by_storing = true
  @storing.wholes.push(Whole {
    key: @whole_key(source),
    items: @items_of(source),
    is_mixture: source.bowl() is not none,
    is_portion: not source.takes_all(),
  })
}

// The step has said to empty this pan, so what's cooked next mustn't take its mixture to the dish.
fn Cook.abandon_pan(edit self, source: Source, clause: Clause) {
  :whole(id) = source.origin else return
  is_tip =
    wants_leftover(source.referent.mention, clause) or verbs.is_possibility(clause.quote.text)
  if @kitchen.bowls[id].is_pan and not is_tip { @kitchen.abandon(id) }
}

// Puts these in the clause's container, if it has one, and returns what's then to be stored.
// Returns none if the container has something else in it that mustn't be.
fn Cook.pack_to_store(edit self, take sources: List<Source>, clause: Clause) -> List<Source>? {
  verb = clause.boxed_at else return sources
  if sources.is_empty() { return sources }
  packed = sources.flat_map(source => @items_of(source))
  boxed = @box(sources, clause.targets[clause.targets.size - 1], verb)

  // What was in the container already isn't a leftover.
  if not @is_left_over(boxed) and not @items_of(boxed).all(item => packed.has(item)) {
    if not @may_store_whole(boxed) { return none }
    @record_whole(boxed)
  }

  [boxed]
}

fn Cook.put_in_store(edit self, sources: [Source]) -> Int {
  id = @kitchen.add_bowl(@site)
  for source in sources { _ = @take(source, :bowl(id)) }
  @kitchen.store(id, @site)
  id
}

// A dish may be made ahead, and end in the fridge. These sources have just been stored in `id`.
fn Cook.is_made_ahead(self, id: Int, sources: [Source]) -> Bool {
  contents = @kitchen.contents(id)
  is_made = sources.any(source => {
    source.origin is :whole(from) and (contents.size > 1 or @kitchen.has_been_pan(from))
  })

  is_made and contents.any(item => {
    @kitchen.is_food(item) and @kitchen.items[item].stock.share_at(:bowl(id)).is_one()
  })
}

fn Cook.is_stored_leftover(self, id: Int) -> Bool {
  @kitchen.bowls[id].is_stored() and not @storing.made_ahead.has(id)
}

// The steps go back to the food that's under way, unless that's what has just been stored.
fn Cook.turn_from_store(edit self, clause: Clause) {
  is_focus_stored = clause.objects.is_empty() or not @focus.any(held => @remains(held.stuff))
  if not is_focus_stored { return }
  id = @kitchen.latest(id => @kitchen.has_solids(id) and not @is_stored_leftover(id))
    else @kitchen.bowls.size - 1
  @focus = refer_to_bowls(Mention.it(@site.quote), [id])
}

// After 野菜は保存する, working on one of them mustn't take the others along.
fn Cook.leaves_store(self, source: Source) -> Bool {
  source.origin is :pick(item, id)
    and @kitchen.bowls[id].is_stored()
    and @storing.wholes.last_where(whole => whole.items.has(item))?.is_mixture == false
}

// A recipe still ends by storing if it goes on with 一晩置く or 皮は捨てる.
fn Storing.record_clause(edit self, clause: Clause) {
  @has_just_stored = clause.action == :store
  match clause.action {
    :store | :discard => {}
    :prepare | :divide | :drain | :set_aside => {
      if not clause.objects.is_empty() or verbs.is_thawing(clause.verb) { @ends_by_storing = false }
    }
    :put | :add | :top | :mix | :beat | :cook | :make | :serve => {
      @ends_by_storing = false
      @wholes_before_cooking = @wholes.size
    }
  }
}

// After the last step, it's known whether anything is left where an early tip found it.
fn Cook.settle_tips(edit self) {
  for tip in copy @storing.tips {
    @site = tip.site
    sources = tip.sources.filter(source => @can_store(source) and @is_left_over(source))
    if not sources.is_empty() { _ = @put_in_store(sources) }
  }
}

// If a recipe serves nothing and ends with all that it has made in store, those are its products. A
// food that's as it was bought only counts if nothing has been made.
fn Cook.settle_products(edit self) {
  if not @storing.ends_by_storing { return }
  is_any_served = range_of(@kitchen.bowls.size)
    .any(id => @kitchen.bowls[id].is_served and not @kitchen.is_empty(id))
  if is_any_served or @kitchen.leftovers().any(leftover => leftover.place != :unused) { return }

  closing = @storing.wholes[@storing.wholes_before_cooking..]
  is_any_made = closing.any(whole => @is_made(whole))
  for whole in closing {
    if @is_made(whole) or not is_any_made { @storing.products.extend(whole.items) }
  }
}

fn Cook.is_made(self, whole: Whole) -> Bool {
  whole.is_mixture or whole.items.any(item => @kitchen.items[item].preparation is not none)
}

// Returns what a second pass may store whole, if this one has left a food in store that the recipe
// makes no use of. Otherwise there's no need for a second pass, and it returns none.
fn Cook.wholes_for_second_pass(self) -> Set<WholeKey>? {
  wholes = @storing.wholes
  var idle = Set.of(wholes.flat_map(whole => whole.items))
  idle.retain(item => not @storing.products.has(item) and not @is_entry_used(item))

  // After a portion is stored, what's unused has a note of its own.
  forgotten = wholes.filter(whole => {
    whole.items.any(item => idle.has(item) and not (whole.is_portion and @kitchen.is_unused(item)))
  })

  if forgotten.is_empty() { return none }
  Set.of(wholes.map(whole => whole.key)).difference(Set.of(forgotten.map(whole => whole.key)))
}

fn Cook.is_entry_used(self, item: Int) -> Bool {
  @parts_of_entry(item).any(part => @is_used_besides_storing(part))
}

// A later 残りの玉ねぎは冷凍する doesn't mean that the onion in hand is wanted later.
fn without_stored_leftovers(dictionary: Dictionary, sentence: [Token]) -> List<Token> {
  if not sentence.any(token => descriptions.stores(token.word)) { return sentence }
  parsed = clauses.parse(descriptions.without_descriptions(sentence).tokens) catch _ {
    return sentence
  }

  stored = with_packing_joined(dictionary, parsed)
    .filter(clause => clause.action == :store)
    .flat_map(clause => clause.objects.filter(noun => noun.extent.is_of_rest()))
  places = Set.of(stored.map(noun => noun.quote.position()))
  sentence.filter(token => not places.has(token.quote.position()))
}
