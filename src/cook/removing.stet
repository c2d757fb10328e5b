// Setting things aside, draining them and throwing them away.
part of cook

type Asides {
  byproducts: Map<Text, Int> = Map(),  // the item that stands for each one that was kept
  kept_back: Set<Int> = Set(),         // the bowls that unused food has been set aside in
}

fn Cook.set_aside(edit self, clause: Clause) {
  var referents = if clause.objects.is_empty() { copy @focus } else { List<Referent>() }
  for noun in foods_among(clause.objects) {
    if noun.thing is :byproduct(name) and @tracked_byproduct(noun, name).is_empty() {
      id = @reserve(noun, name)

      // 種を取り出す and 皮を残して切る needn't mean that the scrap is wanted later.
      is_kept = clause.is_in_advance or verbs.is_keeping(clause.verb)
      if not is_kept and not @dictionary.liquids.has(name) { @kitchen.doubt(id) }
    } else {
      referents.append(@members_in_pan(noun, clause) else @resolve(noun, :set_aside))
    }
  }

  // Each noun gets a bowl of its own, since they may come back at different times.
  var focus = List<Referent>()
  for sources in @locate(referents, none).chunks_by(source => source.referent.mention.quote) {
    focus.append(@put_by(sources))
  }

  if not focus.is_empty() { @focus = focus }
}

// Sets aside what one noun names, and returns what the sentence goes on about.
fn Cook.put_by(edit self, sources: [Source]) -> List<Referent> {
  var focus = List<Referent>(), aside: Int? = none
  it = Mention.it(@site.quote)
  for found in sources {
    source = @singled_out(found)
    if source.bowl() is some(id) and @kitchen.bowls[id].is_served { continue }
    if source.origin is :mixed_in(_, _) | :discarded(_) { continue }
    if source.origin is :whole(id) and source.takes_all() {
      @take_out(id, leaves_liquid: source.referent.item() is not none)
      focus.push(Referent { stuff: :bowl(id), mention: it })
      continue
    }

    id = aside else @kitchen.add_bowl(@site)
    aside = id
    _ = @take(source, :bowl(id))
    @kitchen.set_aside(id)
    if source.origin is :unused(_) { @asides.kept_back.add(id) }

    // ねぎを少し残して加える adds the rest.
    goes_on = source.origin is :unused(item) and @kitchen.is_unused(item)
    focus.push_unique(Referent {
      stuff: if goes_on { source.referent.stuff } else { :bowl(id) },
      mention: it,
    })
  }

  focus
}

// A step that takes a food out by its name can do so, even from a stirred pan.
fn Cook.singled_out(self, source: Source) -> Source {
  item = source.referent.item() else return source
  id = source.bowl() else return source
  is_apart = @kitchen.kind(item) == :steeped
    or (@kitchen.is_solid(item) and source.origin is :mixed_in(_, _))
    or @leaves_coating(item, id)
  if is_apart { Source { ..source, origin: :pick(item, id) } } else { source }
}

// Sets a mixture aside, and takes it out of its vessel if it's cooking or soaking there.
fn Cook.take_out(edit self, id: Int, leaves_liquid: Bool) {
  if @kitchen.is_empty(id) { return }
  before = @kitchen.bowls[id]
  @kitchen.touch(id, @site)
  @kitchen.set_aside(id)
  is_soaking = before.vessel is not none and not before.is_stirred and leaves_liquid
  if @kitchen.has_solids(id) and (before.is_pan or is_soaking) {
    @kitchen.leave_vessel(id, leaves_liquid, @site)
  }
}

// Starts to track something that isn't in the list, such as ゆで汁, because a step says to keep it.
// Returns the bowl that it's in.
fn Cook.reserve(edit self, noun: Mention, name: Text) -> Int {
  item = @kitchen.add_item(Ingredient {
    quote: noun.quote,
    name,
    spelling: name,
    kind: :seasoning,
    amount: Amount { is_to_taste: true },
  })

  @asides.byproducts[name] = item
  id = @kitchen.add_bowl(@site)
  @kitchen.move(item, :unused, :bowl(id), fraction.of(1), @site)
  @kitchen.set_aside(id)
  id
}

fn Cook.tracked_byproduct(self, noun: Mention, name: Text) -> List<Referent> {
  listed = lookup.unknown_names_with(@dictionary, @listed, line.normalize(noun.quote.text))
  if listed.first() is some(item) and @dictionary.liquids.has(name) {
    return refer_to_items(noun, [item])
  }

  // Nobody knows how much was kept, so any use of it is all of it.
  refer_to_items(Mention { ..noun, extent: :to_taste }, [
    @asides.byproducts.get(name) else return [],
  ])
}

// `action` is none if the noun is a target.
fn Cook.resolve_byproduct(edit self, noun: Mention, name: Text, action: Action?) -> List<Referent> {
  tracked = @tracked_byproduct(noun, name)
  if not tracked.is_empty() { return tracked }

  // Peeling a carrot prepares the carrot, and adding a lemon's zest uses the lemon.
  owners = if noun.owner is some(owner) {
    @entries_by_name(owner).first_items(1) + []
  } else {
    List<Int>()
  }

  if action == :prepare or owners.any(item => @kitchen.is_unused(item)) {
    return refer_to_items(loosened(noun, action != :prepare), owners)
  }

  if not @dictionary.liquids.has(name) { return [] }
  id = if action is some(:put | :add | :top | :serve) {
    @juices()
  } else {
    @juices() else @workplace()
  }

  refer_to_bowls(Mention { ..noun, extent: :to_taste }, [id else return []])
}

// Returns the pan or the marinade that a food was last taken out of, if no other has gone in.
fn Cook.juices(self) -> Int? {
  @kitchen.latest(
    id => @kitchen.bowls[id].has_juices and @kitchen.is_in_use(id) and not @kitchen.has_solids(id)
  )
}

// Follows both draining and discarding, since 湯を捨てる drains and 油を拭き取る discards.
fn Cook.dispose(edit self, clause: Clause) {
  if clause.objects.is_empty() { @dispose_of(copy @focus, clause) }
  for noun in clause.objects.filter(noun => noun.is_contents or not noun.thing.is_container()) {
    items = @entries_by_name(noun.thing)
    unused = items.filter(item => @kitchen.is_unused(item))

    // It may have meant what's unused after all.
    if clause.action == :discard and noun.extent == :unsaid {
      for item in unused.filter(item => not @kitchen.holders(item).is_empty()) {
        @kitchen.mark_inexact(item)
      }
    }

    // 残りの水 is the rest of the listed water, if a step has taken some.
    is_rest = noun.extent.is_of_rest() and unused.any(item => not @kitchen.holders(item).is_empty())
    if noun.thing is :byproduct(name) {
      @dispose_of_byproduct(noun, name, clause)
    } else if @is_staple(noun) and not is_rest {
      @pour_off()
    } else if not @is_own_fat(noun, items) {
      // 油を捨てる means the oil that's in the pan, and not any that's still to be used.
      @dispose_of(@resolve(Mention { ..noun, is_earlier: true }, clause.action), clause)
    }
  }
}

// Whether a word such as 油 means what has come out of the food, since any that's listed is for
// later.
fn Cook.is_own_fat(self, noun: Mention, listed: [Int]) -> Bool {
  noun.thing is :family(_)
    and (listed.is_empty()
      or (takes_all(noun)
        and listed.all(item => @kitchen.is_untouched(item))
        and @is_named_later(listed)))
}

fn Cook.dispose_of_byproduct(edit self, noun: Mention, name: Text, clause: Clause) {
  tracked = @tracked_byproduct(noun, name)
  if not tracked.is_empty() {
    return @dispose_of(tracked, Clause { ..clause, action: :discard })
  }

  if noun.owner is some(thing) and thing is :food(_) | :family(_) | :group(_) | :step(_) {
    @pick_up(@resolve(Mention { thing, quote: noun.quote }, :prepare), clause)
    if @focus_bowl() is none { return }
  }

  if not @dictionary.liquids.has(name) { return }

  leftovers = @divided_liquid(noun)
  if leftovers.is_empty() { @pour_off() } else { @dispose_of(leftovers, clause) }
}

// 残った漬け汁 is what's left of the seasonings that were last divided.
fn Cook.divided_liquid(self, noun: Mention) -> List<Referent> {
  if noun.extent != :portion(:rest) { return [] }
  @divided
    .filter(part => @remains(part.stuff) and not @has_solids([part]))
    .map(part => Referent { ..part, mention: noun })
}

fn Cook.pour_off(edit self) {
  if @liquid_in_hand() is some(id) { @kitchen.move_liquid(id, :discarded, @site) }
}

// Returns the mixture in hand, or the pan that it was just taken out of, unless that's served.
fn Cook.liquid_in_hand(self) -> Int? {
  // 肉は水気を拭く is about the meat, but a sentence that starts with 湯を捨てる is about the pan.
  fallback = if @sentence.previous is none { @workplace() } else { none }
  held = @focus_bowl() else fallback else return none
  is_taken_out = @kitchen.bowls[held].is_set_aside or @kitchen.bowls[held].is_served
  id = if is_taken_out and @juices() is some(pan) and pan > held { pan } else { held }
  if @kitchen.bowls[id].is_served { none } else { id }
}

fn Cook.dispose_of(edit self, referents: [Referent], clause: Clause) {
  var drained = List<Referent>()
  for source in @locate(referents, none) {
    item = source.referent.item()
    is_food = @has_solids([source.referent])
    match source.origin {
      :discarded(_) => {}
      :unused(_) if clause.action == :drain => drained.push(source.referent)
      :unused(_) => _ = @take(source, :discarded)
      :whole(id) if @names_dip(source) => for other in @kitchen.contents(id) {
        if not @is_dipped(other) {
          @kitchen.move(other, :bowl(id), :discarded, fraction.of(1), @site)
        }
      }
      :whole(id) | :pick(_, id) | :mixed_in(_, id) => if clause.action == :drain and is_food {
        @drain(id)
        drained.push(source.referent)
      } else if item is some(named) and (is_food or source.origin is not :whole(_)) {
        _ = @take(Source { ..source, origin: :pick(named, id) }, :discarded)
      } else {
        _ = @take(source, :discarded)
      }
    }
  }

  @pick_up(drained, clause)
}

// The food comes off the heat, and waits for a later step.
fn Cook.drain(edit self, id: Int) {
  @kitchen.move_liquid(id, :discarded, @site)
  @kitchen.take_off_heat(id)
  @kitchen.set_aside(id)
}
