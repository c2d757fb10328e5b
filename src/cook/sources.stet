// Finds where the things that a step names are, and moves them.
part of cook

type Origin =
  | unused(item: Int)
  | whole(bowl: Int)                // a mixture, which may go by the name of what's in it
  | pick(item: Int, bowl: Int)      // a food that can be taken out from among others
  | mixed_in(item: Int, bowl: Int)  // it can't be had separately any more
  | discarded(item: Int)

data Source { origin: Origin, referent: Referent }

fn Source.bowl(self) -> Int? {
  match @origin {
    :whole(bowl) | :pick(_, bowl) | :mixed_in(_, bowl) => bowl
    :unused(_) | :discarded(_) => none
  }
}

fn Source.is_same(self, other: Source) -> Bool {
  @origin == other.origin and @referent.batch == other.referent.batch
}

fn Source.takes_all(self) -> Bool { takes_all(@referent.mention) and @referent.batch is none }

fn Referent.item(self) -> Int? {
  if @stuff is :item(item) { item } else { none }
}

spec fn are_bowls(referents: [Referent]) -> Bool {
  every referent in referents { referent.stuff is :bowl(_) and referent.batch is none }
}

// Whether this referent, and no other, names an item. None of them may name a batch.
spec fn is_only_referent(referents: [Referent], at: Int, item: Int) -> Bool {
  0 <= at < referents.size
    and not referents[at].mention.is_earlier
    and every other in 0..referents.size {
      referents[other].batch is none and (referents[other].stuff == :item(item)) == (other == at)
    }
}

spec fn asks_once(sources: [Source], item: Int, extent: Extent) -> Bool {
  any at in 0..sources.size {
    is_only_source(sources, at, item) and identical(sources[at].referent.mention.extent, extent)
  }
}

// If something is in several bowls, this takes any other in preference to `avoided`.
fn Cook.locate(self, referents: [Referent], avoided: Int?) -> List<Source> {
  // An unused ingredient that's named once is asked for once, with the portion that it's named
  // with.
  claim every item in 0..@kitchen.items.size {
    every at in 0..referents.size {
      if is_only_referent(referents, at, item) and @kitchen.has(item, :unused) {
        asks_once(result, item, referents[at].mention.extent)
      }
    }
  }

  claim if are_bowls(referents) {
    every source in result { source.origin is :whole(_) }
  }

  claim every source in result {
    any referent in referents { identical(source.referent.mention, referent.mention) }
  }

  named = Set.of(referents.filter_map(referent => referent.item()))
  var sources = List<Source>()
  for next, referent in referents {
    invariant if are_bowls(referents) {
      every source in sources { source.origin is :whole(_) }
    }

    invariant every item in 0..@kitchen.items.size {
      every at in 0..referents.size {
        if is_only_referent(referents, at, item) and @kitchen.has(item, :unused) {
          if at < next {
            asks_once(sources, item, referents[at].mention.extent)
          } else {
            every source in sources { source.origin != :unused(item) }
          }
        }
      }
    }

    batch = referent.batch.map(at => @batches.all[at])
    if batch is some(waiting) and @is_waiting(waiting) {
      origin: Origin = if waiting.place is :bowl(id) { :whole(id) } else { :unused(waiting.item) }
      sources.push(Source { origin, referent })
      continue
    }

    origin = match referent.stuff {
      :bowl(bowl) => Origin.whole(bowl)
      :item(item) => @origin_of(item, referent.mention, named, avoided, batch)
    }

    // Several names may stand for one mixture, which moves only once.
    source = Source { origin, referent: Referent { ..referent, batch: none } }
    if origin is not :whole(_) or not sources.any(earlier => earlier.is_same(source)) {
      sources.push(source)
    }
  }

  sources
}

// A food's name means the part that isn't stored, unless the wording asks for that part.
fn Cook.holders_meant(self, item: Int, noun: Mention, avoided: Int?) -> List<Int> {
  holders = @kitchen.holders(item)
  stored = holders.filter(id => @kitchen.bowls[id].is_stored())
  if stored.is_empty() { return holders }
  others = holders.filter(id => not @kitchen.bowls[id].is_stored())
  means_stored = others.is_empty()
    or noun.treatment?.action == :store
    or ((noun.extent.is_of_rest() or noun.treatment?.action == :set_aside)
      and others.all(id => id == avoided or @kitchen.bowls[id].is_served))
  if means_stored { stored } else { others }
}

// `used` is the batch that the noun names, if that has been taken. Another batch can't stand in.
fn Cook.origin_of(
  self,
  item: Int,
  noun: Mention,
  named: Set<Int>,
  avoided: Int?,
  used: Batch?,
) -> Origin {
  means_earlier = noun.is_earlier and noun.extent == :unsaid
  is_unused = @kitchen.is_unused(item) and used is none
  if is_unused and not means_earlier { return :unused(item) }
  holder = @holders_meant(item, noun, avoided)
    .filter(id => used?.place != :bowl(id))
    .max_by(
      id => (
        used?.destination == :bowl(id),
        id != avoided,
        @goes_by(id, noun, named),
        @kitchen.bowls[id].turn,
      )
    )
  if is_unused and (holder is none or holder == avoided) { return :unused(item) }
  id = holder else return :discarded(item)
  bowl = @kitchen.bowls[id]
  if @is_lifted_out(item, id, named) {
    :pick(item, id)
  } else if @goes_by(id, noun, named) {
    :whole(id)
  } else if @kitchen.is_solid(item) and not bowl.is_stirred and not bowl.is_served {
    :pick(item, id)
  } else {
    :mixed_in(item, id)
  }
}

// Whether naming these items names the whole mixture. 鶏肉 names salted chicken, but 塩 doesn't.
fn Cook.goes_by(self, id: Int, noun: Mention, named: Set<Int>) -> Bool {
  bowl = @kitchen.bowls[id]
  contents = @kitchen.contents(id)
  var foods = contents.filter(item => @kitchen.is_food(item))
  if foods.any(item => named.has(item) and @is_dipped(item)) {
    foods.retain(item => @kitchen.items[item].dip != :coating)
  }

  if foods.first() is some(first) {
    is_namesake = bowl.is_stirred and named.has(first) and not @kitchen.items[first].is_carried
    return is_namesake or foods.all(item => named.has(item))
  }

  // Oil that's left in a pan isn't what a later 油 means, but it's what 残った油 means.
  if bowl.is_spent and not noun.is_earlier and noun.extent != :portion(:rest) { return false }
  contents.all(item => named.has(item) or @kitchen.kind(item) == :staple)
}

// Whether a step says to add its objects, so that it's a mistake if they're there already.
type Intent = addition | arrangement

// Whether this source, and no other, asks for what's unused of an item, and not for a batch of it.
spec fn is_only_source(sources: [Source], at: Int, item: Int) -> Bool {
  0 <= at < sources.size
    and sources[at].referent.batch is none
    and every other in 0..sources.size { (sources[other].origin == :unused(item)) == (other == at) }
}

fn Cook.transfer(edit self, sources: [Source], target: Place, intent: Intent) {
  // Each unused ingredient gives exactly its portion, unless the clause names it twice.
  claim @kitchen.items.size == old @kitchen.items.size
  claim every item in 0..@kitchen.items.size {
    every at in 0..sources.size {
      if is_only_source(sources, at, item) {
        has_given(
          @kitchen.items[item].stock,
          (old @kitchen).items[item].stock,
          sources[at].referent.mention.extent,
        )
      }
    }
  }

  // No other is drawn on.
  claim every item in 0..@kitchen.items.size {
    if every source in sources { source.origin != :unused(item) } {
      @kitchen.items[item].stock.keeps_unused((old @kitchen).items[item].stock)
    }
  }

  var repeated = List<Source>(), moved = List<Quote>()
  named = indexes_where(sources.size, at => not is_whatever_is_left(sources[at]))
  for at, source in sources {
    invariant @kitchen.items.size == old @kitchen.items.size
    invariant every item in 0..@kitchen.items.size {
      every done in 0..at {
        if is_only_source(sources, done, item) {
          has_given(
            @kitchen.items[item].stock,
            (old @kitchen).items[item].stock,
            sources[done].referent.mention.extent,
          )
        }
      }
    }

    invariant every item in 0..@kitchen.items.size {
      if every done in 0..at { sources[done].origin != :unused(item) } {
        @kitchen.items[item].stock.keeps_unused((old @kitchen).items[item].stock)
      }
    }

    // In 残りの材料とひき肉, the meat goes by its own name.
    if is_whatever_is_left(source)
        and named.any(next => next > at and sources[next].is_same(source)) {
      continue
    }

    is_there = source.bowl() is some(id) and target == :bowl(id)
    if is_there and intent == :arrangement { continue }
    if is_there or source.origin is :mixed_in(_, _) | :discarded(_) {
      repeated.push(source)
    } else {
      // A food that's named from among others may be picked out, or may stand for them all, or may
      // be a second helping.
      if source.origin is :pick(item, id) {
        @kitchen.doubt(id)
        is_waiting = @kitchen.bowls[id].is_set_aside or @kitchen.is_in_dip(item, id)
        if intent == :addition and not is_waiting and not @is_free(source) {
          @report_repeat([source], target)
        }
      }

      if @take(source, target) {
        moved.push(source.referent.mention.quote)
      } else if not is_whatever_is_left(source) {
        repeated.push(source)
      }
    }
  }

  // 残りの★ asks only for the members that remain, and ① for what isn't there already.
  repeated.retain(source => {
    noun = source.referent.mention
    is_partial = noun.extent.is_of_rest()
      or noun.thing is :step(_)
      or (noun.thing is :family(_) and noun.owner is some(:step(_)))
    is_understood = (noun.thing == :it and noun.extent == :unsaid) or noun.means_all_ingredients()
    not @is_free(source) and not is_understood and not (is_partial and moved.has(noun.quote))
  })

  for chunk in repeated.chunks_by(source => source.referent.mention.quote) {
    @report_repeat(chunk, target)
  }

  if sources.any(source => @is_named_as_family(source.referent)) {
    @excuses.has_added_family = true
  }

  if target is :bowl(id) { @kitchen.touch(id, @site) }
}

fn is_whatever_is_left(source: Source) -> Bool {
  source.referent.mention.thing is :everything | :seasonings
}

// Whether there's no set amount of this, so that it can't run out.
fn Cook.is_free(self, source: Source) -> Bool {
  if source.referent.mention.extent == :to_taste { return true }
  item = source.referent.item() else return false
  @kitchen.kind(item) == :staple or @kitchen.items[item].ingredient.amount.is_to_taste
}

fn Cook.items_of(self, source: Source) -> List<Int> {
  match source.origin {
    :whole(id) => @kitchen.contents(id)
    :unused(item) | :pick(item, _) | :mixed_in(item, _) | :discarded(item) => [item]
  }
}

// Returns false if it asks for what's left, and an earlier noun of the clause has left nothing.
fn Cook.take(edit self, source: Source, target: Place) -> Bool {
  claim @kitchen.items.size == old @kitchen.items.size
  claim every item in 0..@kitchen.items.size {
    if source.origin != :unused(item) {
      @kitchen.items[item].stock.keeps_unused((old @kitchen).items[item].stock)
    }
  }

  claim if source.origin is :unused(item) and source.referent.batch is none {
    has_given(
      @kitchen.items[item].stock,
      (old @kitchen).items[item].stock,
      source.referent.mention.extent,
    )
  }

  noun = source.referent.mention
  batch = source.referent.batch
  left = match source.origin {
    _ if batch is some(at) => @left_of_batch(at)
    :whole(id) => @listed_share(source.referent, id) else @kitchen.bowls[id].left
    // 油の半分を捨てる throws away half of what's in the pan, however much that is.
    :pick(_, _) if target == :discarded => fraction.of(1)
    :pick(item, id) => @kitchen.items[item].stock.share_at(:bowl(id))
    :unused(item) => @kitchen.items[item].stock.share_at(:unused)
    :mixed_in(_, _) | :discarded(_) => panic("there's nothing to take")
  }

  // In 残りのバナナとつぶしたバナナ, the first noun has taken both.
  if batch is not none and left.is_zero() { return true }
  reading = if batch is some(at) {
    @read_batch_extent(source.referent, at)
  } else {
    @read_extent(source.referent, left)
  }

  taking = reading.portion.take_from(left)
  items = @items_of(source)
  asked = share_asked(reading.portion, left)
  if taking.is_short and asked.is_zero() and not items.is_empty() {
    if source.origin is :unused(item) and batch is none {
      proof nothing_gives_nothing(@kitchen.items[item].stock, noun.extent)
    }

    return false
  }

  // This ties the part that's taken to the wording, and `part_gives_portion` does the rest.
  spec was_left = left
  prove batch is not none or is_part(taking.part, was_left, noun.extent)
  if taking.is_short and not items.is_empty() and not @is_free(source) {
    @report_shortage(source, items, asked, left)
  }

  @mark_taken(source, items, reading)
  taken = if batch is some(at) { @draw_batch(at, taking.part, target) } else { taking.part }
  @move_part(source, items, target, taken)
  if source.origin is :unused(item) and batch is none {
    proof part_gives_portion(
      @kitchen.items[item].stock,
      (old @kitchen).items[item].stock,
      noun.extent,
      was_left,
      taken,
    )
  }

  true
}

// Returns how much of its listed amount a bowl has of what's named, if that's what the noun's
// portion is of. 取っておいた砂糖の半量 is of what was kept, unless that's a half.
fn Cook.listed_share(self, referent: Referent, id: Int) -> Fraction? {
  noun = referent.mention
  there = @kitchen.items[try referent.item()].stock.share_at(:bowl(id))
  is_of_listed = match noun.extent {
    :measure(_) => true
    :portion(:of_whole(share)) => @holds_only(id, @entries_by_name(noun.thing))
      and (share == there or (not noun.is_earlier and noun.treatment is none))
    else => false
  }

  if is_of_listed { there } else { none }
}

// Records what the wording leaves unsure about these items, and which go along with a food.
fn Cook.mark_taken(edit self, source: Source, items: [Int], reading: Reading) {
  claim @kitchen.items.size == old @kitchen.items.size
  claim every item in 0..@kitchen.items.size {
    identical(@kitchen.items[item].stock, (old @kitchen).items[item].stock)
  }

  is_named_for_food =
    source.origin is :whole(_) and source.referent.item() is some(name) and @kitchen.is_solid(name)
  is_named_for_dipped = source.referent.item() is some(name) and @is_dipped(name)
  for item in items {
    is_coating = is_named_for_dipped and @kitchen.items[item].dip == :coating
    is_carried = is_named_for_food and (is_coating or not @kitchen.is_solid(item))
    if source.referent.mention.is_loose or reading.is_loose { @kitchen.loosen(item) }
    if reading.is_inexact { @kitchen.mark_inexact(item) }
    if is_carried { @kitchen.mark_carried(item) }
  }
}

// Moves this part of a source, which has these items in it.
fn Cook.move_part(edit self, source: Source, items: [Int], target: Place, part: Fraction) {
  claim @kitchen.items.size == old @kitchen.items.size
  claim every item in 0..@kitchen.items.size {
    if source.origin == :unused(item) {
      @kitchen.items[item].stock.is_moved((old @kitchen).items[item].stock, :unused, target, part)
    } else {
      @kitchen.items[item].stock.keeps_unused((old @kitchen).items[item].stock)
    }
  }

  match source.origin {
    :whole(id) => {
      // A later step may show that 全ての材料 didn't mean this mixture.
      if source.referent.mention.means_all_ingredients() { @loosen_contents(id) }
      @kitchen.pour(id, target, part, @site)

      // The rest of a group that has been mixed is in its bowl.
      for edit rest in @divided {
        if not part.is_one() and rest.item() is some(item) and items.has(item) {
          rest.stuff = :bowl(id)
        }
      }
    }
    :pick(item, id) => @kitchen.pick(item, id, target, part, @site)
    :unused(item) => @kitchen.move(item, :unused, target, part, @site)
    :mixed_in(_, _) | :discarded(_) => panic("there's nothing to move")
  }
}

// Returns how much of the whole a portion asks for, when `left` of it remains.
fn share_asked(portion: Portion, left: Fraction) -> Fraction {
  // A fraction of the rest is nothing only if either is, and is too much if it's more than 1.
  claim if portion is :of_rest(share) {
    (result.top() == 0) == (share.top() == 0 or left.top() == 0)
      and (result.top() == 0 or share.top() <= share.bottom() or is_more(result, left))
  }

  claim if portion is :of_whole(share) { identical(result, share) }
  claim if portion == :rest { identical(result, left) }

  match portion {
    :of_whole(share) => share
    :of_rest(share) => share.times(left)
    :rest => left
  }
}

data Reading { portion: Portion, is_inexact: Bool = false, is_loose: Bool = false }

// Works out what portion the wording asks for, when `left` of the whole remains.
fn Cook.read_extent(self, referent: Referent, left: Fraction) -> Reading {
  half = fraction.of(1, 2)
  some_of_it = Reading { portion: :of_rest(half), is_inexact: true }
  ingredient = referent.item().map(item => @kitchen.items[item].ingredient)
  match referent.mention.extent {
    :unsaid => Reading { portion: :rest }
    :to_taste => Reading { portion: :rest, is_loose: true }
    :remaining(share) if share == left => Reading { portion: :rest, is_loose: true }
    :remaining(share) => Reading { portion: :of_rest(share), is_inexact: share != half }
    :portion(portion) => {
      // If the list has 玉ねぎ 1/2個, a step's 玉ねぎ1/2 may be all of it.
      is_restated = portion is :of_whole(share)
        and not share.is_one()
        and ingredient is some(listed)
        and listed.amount.has_size(share)
      Reading { portion, is_inexact: is_restated }
    }
    :measure(measure) => {
      if referent.mention.thing is :group(_) { return some_of_it }
      whole = ingredient?.amount.measure_in(measure.base) else return some_of_it
      Reading { portion: :of_whole(measure.size.over(whole.size)) }
    }
    :a_little => {
      is_pinch =
        ingredient is some(listed) and listed.kind != :food and listed.amount.measures.is_empty()
      if is_pinch { Reading { portion: :rest, is_loose: true } } else { some_of_it }
    }
  }
}

// A listed 少々 may stretch to a second use, but that doesn't excuse the others in its group.
fn Cook.is_unsure_of(self, items: [Int]) -> Bool {
  items.any(item => @kitchen.items[item].is_loose or @kitchen.items[item].is_inexact)
    or items.all(item => @kitchen.items[item].ingredient.amount.is_a_little)
}

fn Cook.report_shortage(edit self, source: Source, items: [Int], asked: Fraction, left: Fraction) {
  proved require is_more(asked, left)
  claim @findings.last()?.quote == source.referent.mention.quote

  noun = source.referent.mention

  // The members of a group that are short by the same amount share a note.
  var all = copy items
  if @findings.last() is some(last)
      and last.quote == noun.quote
      and last.message == @shortage(last.items, asked, left) {
    all = last.items + all
    _ = @findings.pop()
  }

  @findings.push(Finding {
    kind: :used_twice,
    quote: noun.quote,
    message: @shortage(all, asked, left),
    is_guess: noun.is_loose or @is_unsure_of(all) or source.origin is :pick(_, _),
    items: all,
  })
}

spec fn is_more(asked: Fraction, left: Fraction) -> Bool {
  asked.top() * left.bottom() > left.top() * asked.bottom()
}

// This is the only note that says what a step takes.
fn Cook.shortage(self, items: [Int], asked: Fraction, left: Fraction) -> Text {
  // It never says that a step takes 0, or that a step is short of something that's there.
  proved require asked.top() > 0 and is_more(asked, left)

  limit = if left.is_one() {
    "which is more than there is"
  } else if left.is_zero() {
    "but none is left"
  } else {
    "but only {left} is left"
  }

  "this takes {asked} of {@kitchen.names(items)}, {limit}"
}

// The sources all come from one noun.
fn Cook.report_repeat(edit self, sources: [Source], target: Place) {
  claim every finding in @findings[old @findings.size..] {
    finding.quote == sources[0].referent.mention.quote
  }

  noun = sources[0].referent.mention
  items = sources.flat_map(source => {
    if noun.thing is :food(_) and source.referent.item() is some(item) {
      [item]
    } else {
      @items_of(source)
    }
  })

  step = items.filter_map(item => @kitchen.items[item].last_use?.step).max() else return
  names = @kitchen.names(items)
  subject = if noun.thing is :food(_) { noun.quote.text } else { "{noun.quote.text} ({names})" }
  is_picked = sources[0].origin is :pick(_, id) and target != :bowl(id)
  is_in_pan =
    noun.is_leftover and is_sauce(noun) and items.all(item => @kitchen.has_been_in_pan(item))
  may_be_left = is_in_pan
    or (noun.extent == :portion(:rest) and items.any(item => @kitchen.items[item].is_carried))
  @findings.push(Finding {
    kind: :used_twice,
    quote: noun.quote,
    message: "{subject} is used again, but none is left after step {step}",
    items,
    is_guess: noun.is_loose or may_be_left or is_picked or @is_unsure_of(items),
  })
}
