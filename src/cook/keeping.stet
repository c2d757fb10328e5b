// Storing something that no step has taken from. That's only sound if the recipe uses some of it
// in the end, or if it's what the recipe makes.
part of cook

// The verb that stores, and the first item of what it stores.
type KeepingKey = (Quote, Int)

data Keeping {
  key: KeepingKey,
  items: List<Int>,
  is_mixture: Bool,
  is_portion: Bool,
  is_dish: Bool = false,
}

// Returns what a clause stores of something that isn't a leftover, or none if it's only a tip.
fn Cook.kept(edit self, source: Source, clause: Clause) -> Source? {
  items = @items_of(source)
  key = (@site.quote, items[0])
  wants_rest = wants_leftover(source.referent.mention, clause)
  if @sound_keepings is some(sound) and not sound.has(key) {
    // Its pan is free again, so what's cooked next mustn't take it to the dish.
    if source.origin is :whole(id)
        and @kitchen.bowls[id].is_pan
        and not (wants_rest or verbs.is_possibility(clause.quote.text)) {
      @kitchen.abandon(id)
    }

    return none
  }

  var kept = copy source
  if wants_rest { kept.referent.batch = try @spare_batch(source, clause) }
  @ends_by_storing = true
  @keepings.push(Keeping {
    key,
    items,
    is_mixture: kept.bowl() is not none,
    is_portion: not kept.takes_all(),
  })

  kept
}

// After 野菜は保存する, working on one of them mustn't take the others along.
fn Cook.leaves_store(self, source: Source) -> Bool {
  source.origin is :pick(item, id)
    and @kitchen.bowls[id].is_stored()
    and @keepings.last_where(keeping => keeping.items.has(item))?.is_mixture == false
}

// A recipe still ends by storing if it goes on with 一晩置く or 皮は捨てる.
fn Cook.record_ending(edit self, clause: Clause) {
  match clause.action {
    :store | :discard => {}
    :prepare | :divide | :drain | :set_aside => {
      if not clause.objects.is_empty() or verbs.is_thawing(clause.verb) { @ends_by_storing = false }
    }
    :put | :add | :top | :mix | :beat | :cook | :make | :serve => {
      @ends_by_storing = false
      @keepings_before_cooking = @keepings.size
    }
  }
}

// If a recipe serves nothing and ends with all that it has made in store, that's its dish. A food
// that's as it was bought only counts if nothing has been made.
fn Cook.settle_keepings(edit self) {
  if not @ends_by_storing { return }
  is_any_served = range_of(@kitchen.bowls.size)
    .any(id => @kitchen.bowls[id].is_served and not @kitchen.is_empty(id))
  if is_any_served or @kitchen.leftovers().any(leftover => leftover.place != :unused) { return }

  closing = range_of(@keepings.size).filter(at => at >= @keepings_before_cooking)
  made = closing.filter(at => {
    @keepings[at].is_mixture
      or @keepings[at].items.any(item => @kitchen.items[item].preparation is not none)
  })

  for at in if made.is_empty() { closing } else { made } { @keepings[at].is_dish = true }
}

// If any keeping has left a food in store that the recipe has made no use of, returns the others.
fn Cook.keepings_besides_forgotten(self) -> Set<KeepingKey>? {
  in_dish = Set.of(@keepings.filter(keeping => keeping.is_dish).flat_map(keeping => keeping.items))
  var idle = Set.of(@keepings.flat_map(keeping => keeping.items))
  idle.retain(item => not in_dish.has(item) and not @is_entry_used(item))

  // After a portion is stored, what's unused has a note of its own.
  forgotten = @keepings.filter(keeping => {
    keeping.items.any(
      item => idle.has(item) and not (keeping.is_portion and @kitchen.is_unused(item))
    )
  })

  if forgotten.is_empty() { return none }
  Set.of(@keepings.map(keeping => keeping.key))
    .difference(Set.of(forgotten.map(keeping => keeping.key)))
}

// The mixture that an item went into may have been stored since.
fn Cook.has_been_added(self, item: Int) -> Bool {
  @is_used_besides_storing(item)
    or (not @kitchen.is_untouched(item)
      and @keepings.any(keeping => keeping.is_mixture and keeping.items.has(item)))
}

fn Cook.is_entry_used(self, item: Int) -> Bool {
  @parts_of_entry(item).any(part => @is_used_besides_storing(part))
}

fn Cook.is_used_besides_storing(self, item: Int) -> Bool {
  @kitchen.items[item].stock.places().any(place => match place {
    :unused => false
    :discarded => true
    :bowl(id) => not @kitchen.bowls[id].is_stored()
      or @kitchen.bowls[id].is_served
      or @kitchen.bowls[id].is_spent
  })
}
