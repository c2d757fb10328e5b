// Portions of a food that are prepared differently, as in 半分をつぶし、残りは輪切りにする. They
// stay where the food is, and a later step can ask for one by how it was prepared.
part of cook

// Its shares are fractions of the item's listed amount.
data Batch {
  item: Int,
  place: Place,
  treatments: List<Treatment>,
  share: Fraction,
  left: Fraction,
  is_inexact: Bool,
  destination: Place? = none,  // where some of it was last taken to
}

type Batches {
  all: List<Batch> = [],
  in_hand: List<Int> = [],  // the positions of those that are being prepared
}

fn Batch.was(self, verb: Str) -> Bool { @treatments.any(treatment => treatment.verb == verb) }

fn Cook.batches_where(self, is_wanted: fn(Batch) -> Bool) -> List<Int> {
  indexes_where(@batches.all.size, at => is_wanted(@batches.all[at]))
}

// A step may have taken some of a batch by the food's bare name.
fn Cook.left_of_batch(self, at: Int) -> Fraction {
  batch = @batches.all[at]
  there = @kitchen.items[batch.item].stock.share_at(batch.place)
  if batch.left.exceeds(there) { there } else { batch.left }
}

fn Cook.is_waiting(self, batch: Batch) -> Bool {
  not batch.left.is_zero() and @kitchen.items[batch.item].stock.is_at(batch.place)
}

// Records which portions a clause prepares, and returns what the sentence goes on about.
fn Cook.prepare_batches(edit self, referents: [Referent], treatment: Treatment) -> List<Referent> {
  // In 残りは皮をむいて刻む, the last verb is about the same portion as the first.
  var prepared = copy referents
  if not referents.is_empty() or @sentence.previous != :prepare { @batches.in_hand = [] }
  for edit referent in prepared {
    if referent.batch is some(at) {
      if takes_all(referent.mention) { @batches.in_hand.push(at) }
    } else if @add_batch(@locate([referent], none)[0]) is some(at) {
      @batches.in_hand.push(at)

      // 残りは刻んで鍋に入れる puts it all in, unless a later step asks for the other portion.
      if not takes_all(referent.mention) or @is_other_batch_asked_for(at) {
        referent.batch = at
        referent.mention.extent = :unsaid
      }
    }
  }

  for at in @batches.in_hand { @batches.all[at].treatments.push_unique(treatment) }
  prepared
}

// Returns none if what's prepared is simply all of the food.
fn Cook.add_batch(edit self, source: Source) -> Int? {
  (item, place) = match source.origin {
    :unused(item) => (item, Place.unused)
    :whole(id) => {
      food = @kitchen.contents(id).first_where(item => @kitchen.is_solid(item))
      (try (source.referent.item() else food), Place.bowl(id))
    }
    else => return none
  }

  others = @batches_where(batch => batch.item == item and batch.place == place)
  if source.referent.mention.extent == :unsaid { @batches.in_hand.extend(others) }

  // Here "the rest" is what no other batch has.
  there = @kitchen.items[item].stock.share_at(place)
  var free = there
  for at in others { free = without(free, @batches.all[at].left) }
  if free.is_zero() { return none }

  // A fraction of a mixture isn't one of the listed amount.
  free_of_whole = if place is :bowl(id) {
    @kitchen.bowls[id].left.times(free.over(there))
  } else {
    free
  }

  reading = @read_extent(source.referent, free_of_whole)
  share = free.times(reading.portion.take_from(free_of_whole).part)
  if share.is_zero() or (others.is_empty() and share == there) { return none }
  is_inexact = reading.is_inexact or others.any(at => @batches.all[at].is_inexact)
  @batches.all.push(Batch { item, place, treatments: [], share, left: share, is_inexact })
  @batches.all.size - 1
}

// Returns what's left of an amount after this share, or all that there is, has been taken.
fn without(amount: Fraction, share: Fraction) -> Fraction {
  amount.times(Portion.of_whole(share).take_from(amount).part.complement())
}

fn Cook.is_other_batch_asked_for(self, at: Int) -> Bool {
  others =
    @batches.all[..at].filter(batch => batch.item == @batches.all[at].item and @is_waiting(batch))
  @later_tokens().any(token => {
    token.word is :known(:verb(verb))
      and verb.form is :past | :kept | :stem
      and others.any(batch => batch.was(verb.word))
  })
}

// Narrows つぶしたバナナ to the batch that was mashed, if exactly one was.
fn Cook.narrowed(self, take referent: Referent) -> Referent {
  claim if (old referent).mention.treatment is none { identical(result, old referent) }

  treatment = referent.mention.treatment else return referent
  all = @batches_where(batch => match referent.stuff {
    :item(item) => batch.item == item
    :bowl(id) => batch.place == :bowl(id)
  })

  // Another verb may mean one of them, as 刻んだ may mean みじん切り.
  var named = all.filter(at => @batches.all[at].was(treatment.verb))
  if named.is_empty()
      and treatment.action == :prepare
      and all.count(at => @is_waiting(@batches.all[at])) > 1 {
    return Referent { ..referent, mention: loosened(referent.mention, true) }
  }

  // 薄く切った and 細かく切った share their verb.
  if named.size > 1 {
    named.retain(at => @batches.all[at].treatments.has(treatment))
  }

  [at] = named else return referent

  // If the list has 玉ねぎ 1/2個, the 玉ねぎ1/2 that was chopped may be all of it.
  if all.size == 1 and @batches.all[at].is_inexact { return referent }
  Referent { ..referent, stuff: :item(@batches.all[at].item), batch: at }
}

fn Cook.batches_named(self, noun: Mention) -> List<Int> {
  if noun.treatment is none { return [] }
  refer_to_items(noun, @entries_by_name(noun.thing))
    .filter_map(referent => @narrowed(referent).batch)
}

// 輪切りのバナナ以外の材料 still has the banana's other batches in it.
fn Cook.batches_besides(self, excepted: Mention, noun: Mention) -> List<Referent> {
  left_out = @batches_named(excepted)
  items = left_out.map(at => @batches.all[at].item)
  @batches_where(batch => items.has(batch.item) and @is_waiting(batch))
    .filter(at => not left_out.has(at))
    .map(at => Referent { stuff: :item(@batches.all[at].item), mention: noun, batch: at })
}

// A batch may go by its preparation alone, so this turns 輪切りを and バナナの輪切りを into
// 輪切りのバナナを, and つぶしたもの into つぶしたバナナ.
fn Cook.with_batches_named(self, tokens: [Token]) -> List<Token> {
  var named = List<Token>()
  for at, token in tokens {
    if token.word == :it
        and tokens.get(at - 1)?.word is some(:known(:verb(verb)))
        and verb.form is :past | :kept
        and @items_that_were(verb.word).last() is some(item) {
      named.push(@token_for(item, token))
      continue
    }

    named.push(token)
    :known(:verb(verb)) = token.word else continue
    is_noun = verb.form == :stem
      and tokens.get(at + 1)?.word is some(:particle(:object | :topic | :also | :along_with))
    if not is_noun { continue }
    items = @items_that_were(verb.word)
    var food = @token_for(items.last() else continue, token)
    if tokens.get(at - 1)?.word == :particle(:of)
        and tokens.get(at - 2) is some(owner)
        and mention.thing_of(owner.word) is some(thing) {
      if not @entries_by_name(thing).any(item => items.has(item)) { continue }
      food = owner
      named.remove_range(named.size - 3, named.size - 1)
    }

    named.extend([Token { ..token, word: :particle(:of) }, food])
  }

  named
}

fn Cook.items_that_were(self, verb: Str) -> List<Int> {
  @batches.all.filter_map(batch => if batch.was(verb) { batch.item } else { none })
}

fn Cook.token_for(self, item: Int, written: Token) -> Token {
  Token { ..written, word: :known(:food(@kitchen.items[item].ingredient.name)) }
}

// Like `read_extent`, but a fraction is of the batch. The result is still of the listed amount.
fn Cook.read_batch_extent(self, referent: Referent, at: Int) -> Reading {
  batch = @batches.all[at]
  left = @left_of_batch(at)
  var reading = @read_extent(referent, left.over(batch.share))
  if referent.mention.extent is :portion(:of_whole(share)) {
    reading.portion = :of_whole(share.times(batch.share))
  } else if referent.mention.extent == :remaining(left) {
    reading.portion = :rest
  }

  if batch.is_inexact { reading.is_inexact = true }
  reading
}

// Takes this part of what's left of a batch, and returns what part that is of all that's there.
fn Cook.draw_batch(edit self, at: Int, part: Fraction, target: Place) -> Fraction {
  left = @left_of_batch(at)
  edit batch = @batches.all[at]
  batch.left = left.times(part.complement())
  batch.destination = target
  left.times(part).over(@kitchen.items[batch.item].stock.share_at(batch.place))
}
