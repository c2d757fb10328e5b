// What each noun in a step refers to, at that point in the recipe.
part of cook

type Stuff =
  | item(Int)  // an ingredient, wherever it is
  | bowl(Int)  // a mixture

data Referent { stuff: Stuff, mention: Mention, batch: Int? = none }

// Whether the noun is just a group, with any portion, and no step has given its name to a mixture.
spec fn Cook.is_plain_group(self, noun: Mention) -> Bool {
  noun.thing is :group(label)
    and noun.except.is_empty()
    and noun.treatment is none
    and not noun.is_unlisted
    and not noun.is_earlier
    and every bowl in @kitchen.bowls { bowl.name != label }
}

spec fn Cook.is_member(self, item: Int, noun: Mention) -> Bool {
  0 <= item < @listed.size and noun.thing is :group(label) and @listed[item].groups.has(label)
}

// Whether these are the group's members, each once, and all with the noun's portion.
spec fn Cook.are_members(self, referents: [Referent], noun: Mention) -> Bool {
  (every referent in referents {
    identical(referent.mention, noun)
      and referent.batch is none
      and referent.stuff is :item(item)
      and @is_member(item, noun)
  })
    and every item in 0..@listed.size {
      if @is_member(item, noun) {
        any at in 0..referents.size { is_only_referent(referents, at, item) }
      }
    }
}

// `action` is what's done to the nouns, or none if they're its targets.
fn Cook.resolve_all(edit self, mentions: [Mention], action: Action?) -> List<Referent> {
  claim if mentions.is_empty() { result.is_empty() and identical(self, old self) }
  claim if mentions is [noun] and (old self).is_plain_group(noun) {
    (old self).are_members(result, noun)
      and identical(@kitchen, old @kitchen)
      and identical(@focus, old @focus)
  }

  var referents = List<Referent>(), divided = List<Referent>()
  nouns = @joined_with_water(mentions)
  for at, noun in nouns {
    invariant if at == 0 { referents.is_empty() and identical(self, old self) }

    named = @resolve(noun, action)

    // After 砂糖と酒を半量加える, 残り is the rest of both.
    if noun.extent.divides() and not named.is_empty() {
      divided.append(if @is_runaway(named) { without_repeats(named) } else { named })
      @divided = divided
    }

    referents.append(named)
  }

  referents
}

fn Cook.resolve(edit self, noun: Mention, action: Action?) -> List<Referent> {
  claim if (old self).is_plain_group(noun) {
    (old self).are_members(result, noun)
      and identical(@kitchen, old @kitchen)
      and identical(@focus, old @focus)
  }

  if noun.is_unlisted { return [] }
  var referents = match noun.thing {
    :food(name) | :family(name) => @resolve_food(noun, name, action)
    :group(label) => @resolve_group(noun, label)
    :unused_of(label) => @resolve_unused(noun, label)
    :everything if noun.means_all_ingredients() => @resolve_all_ingredients(noun, action)
    :everything | :seasonings => @resolve_everything(noun, action)
    :it => @resolve_it(noun, action)
    :here => refer_to_bowls(noun, [@workplace() else return []])
    :vessel(name) | :dish(name) => refer_to_bowls(noun, [@find_vessel(name) else return []])
    :step(number) => @resolve_step(noun, number)
    :mixture(name) => @resolve_mixture(noun, name, action)
    :pan_sauce(pan, has_food) => @resolve_pan_sauce(noun, pan, has_food, action)
    :described(nouns) => @resolve_described(nouns, noun.quote)
    :byproduct(name) => @resolve_byproduct(noun, name, action)
  }

  spec named = referents
  for other in noun.except {
    invariant if (old self).is_plain_group(noun) {
      identical(referents, named)
        and identical(@kitchen, old @kitchen)
        and identical(@focus, old @focus)
    }

    excepted = @entries_excepted(other)

    // In 砂糖と塩以外の★, sugar that isn't a ★ is meant as well, and not left out.
    if noun.thing is :group(_)
        and not @entries_by_name(noun.thing).any(item => excepted.has(item)) {
      referents.append(@resolve(other, action))
      continue
    }

    referents.retain(referent => not (referent.stuff is :item(item) and excepted.has(item)))
    if noun.thing == :everything { referents.append(@batches_besides(other, noun)) }
  }

  for edit referent in referents { referent = @narrowed(referent) }
  if noun.extent.divides() and not referents.is_empty() { @divided = referents }

  referents
}

// Whether there are more of these than if each word of the steps had named everything there is.
fn Cook.is_runaway(self, referents: [Referent]) -> Bool {
  referents.size
    > @survey.tokens.size * (@kitchen.items.size + @kitchen.bowls.size + @batches.all.size)
}

// A thing may be named twice, as in それとそれ, and what それ means mustn't double each time.
fn without_repeats(referents: [Referent]) -> List<Referent> {
  var kept = List<Referent>(), seen = Set<(Stuff, Int?)>()
  for referent in referents {
    if not seen.has((referent.stuff, referent.batch)) { kept.push(referent) }
    seen.add((referent.stuff, referent.batch))
  }

  kept
}

fn refer_to_items(noun: Mention, items: [Int]) -> List<Referent> {
  items.map(item => Referent { stuff: :item(item), mention: noun })
}

fn refer_to_bowls(noun: Mention, bowls: [Int]) -> List<Referent> {
  bowls.map(bowl => Referent { stuff: :bowl(bowl), mention: noun })
}

fn loosened(noun: Mention, is_loose: Bool) -> Mention {
  Mention { ..noun, is_loose: noun.is_loose or is_loose }
}

// Whether this is a word such as 野菜, and not a general name such as 油.
fn Cook.is_family(self, noun: Mention) -> Bool {
  noun.thing is :family(name) and @dictionary.families[name].is_collective
}

fn Cook.is_staple(self, noun: Mention) -> Bool {
  noun.thing is :food(name) and @dictionary.kinds.get(name) == :staple
}

fn is_sauce(noun: Mention) -> Bool { noun.thing is :group(_) | :mixture(_) }

fn takes_all(noun: Mention) -> Bool { noun.extent is :unsaid | :portion(:rest) }

fn foods_among(nouns: [Mention]) -> List<Mention> {
  nouns.filter(noun => not noun.thing.is_container())
}

fn Cook.resolve_food(edit self, noun: Mention, name: Str, action: Action?) -> List<Referent> {
  found = lookup.candidates(@dictionary, @listed, name, line.normalize(noun.quote.text))

  // This reports the name in 【ソース】の砂糖, if the list doesn't have it.
  if noun.owner is some(:group(label)) and not marks.is_mark(label) {
    _ = @members(label, noun.quote)
  }

  var items = @owned_by(noun, found.items)
  if @is_staple(noun) {
    // Water for boiling isn't the water that a group needs.
    if noun.owner is none {
      items.retain(item => not @listed[item].groups.any(label => @survey.used_groups.has(label)))
    }

    if not items.any(item => @kitchen.is_unused(item)) { return @resolve_water(noun, action) }
  }

  if items.is_empty() {
    message =
      "{noun.quote.text} isn't in the ingredient list: is it missing, or listed by another name?"
    wordings = @wordings_of([noun.quote])
    @gaps.push(Gap { kind: :not_listed, quote: noun.quote, message, wordings })
    return []
  }

  unused = items.filter(item => @kitchen.is_unused(item))
  if @resolve_earlier(noun, found) is some(earlier) { return earlier }
  if not found.means_one {
    return refer_to_items(
      loosened(noun, found.is_loose),
      if unused.is_empty() { items } else { unused },
    )
  }

  if @resolve_dissolved(noun, items) is some(dissolved) { return [dissolved] }

  // An entry that's taken out of a group by its bare name may be meant for that group instead.
  item = @entry_with_amount(noun, unused) else unused.first() else items[0]
  is_borrowed = noun.owner is none and @listed[item].groups != @listed[items[0]].groups
  is_loose = is_borrowed or (found.is_loose and item != items[0])
  refer_to_items(loosened(@with_stated_amount(noun, item), is_loose), [item])
}

// Of the entries with one name, 砂糖50g means the first that's listed as 50g and is untouched.
fn Cook.entry_with_amount(self, noun: Mention, unused: [Int]) -> Int? {
  first = try unused.first()
  extent = @with_stated_amount(noun, first).extent

  // 鶏もも肉 and 鶏むね肉 are aliases, but a step that names one doesn't mean the other.
  spelling = line.normalize(noun.quote.text)
  is_cut = @kitchen.is_solid(first) and @listed[first].spelling == spelling
  unused.first_where(item => {
    entry = @listed[item]
    entry.name == @listed[first].name
      and (not is_cut or entry.spelling == spelling)
      and @kitchen.is_untouched(item)
      and is_listed_amount(extent, entry.amount)
  })
}

fn is_listed_amount(extent: Extent, amount: Amount) -> Bool {
  match extent {
    :measure(measure) => amount.measure_in(measure.base) == measure
    :portion(:of_whole(share)) => amount.shares.has(share)
    :a_little => amount.is_a_little
    :to_taste => amount.is_to_taste
    else => false
  }
}

// 残りの砂糖大さじ1 takes a spoonful, if it's known that the rest is some other amount.
fn Cook.with_stated_amount(self, take noun: Mention, item: Int) -> Mention {
  stated = noun.stated else return noun
  tracked = @kitchen.items[item]
  whole = tracked.ingredient.amount.measure_in(stated.base) else return noun
  is_known = @kitchen.is_unused(item) and not tracked.is_inexact
  if not is_known or stated.size.over(whole.size) == tracked.stock.share_at(:unused) { return noun }
  Mention { ..noun, extent: :measure(stated) }
}

// Water that isn't listed isn't tracked, but 湯に入れる means the pan that it's boiling in.
fn Cook.resolve_water(self, noun: Mention, action: Action?) -> List<Referent> {
  id = @workplace() else return []
  is_place = action is none or (action == :cook and noun.is_earlier)
  is_ready = (@kitchen.bowls[id].is_pan or noun.is_earlier) and not @kitchen.has_solids(id)
  if is_place and is_ready { refer_to_bowls(Mention { ..noun, extent: :unsaid }, [id]) } else { [] }
}

fn Cook.resolve_group(edit self, noun: Mention, label: Text) -> List<Referent> {
  claim identical(@kitchen, old @kitchen) and identical(@focus, old @focus)
  claim if noun.thing == :group(label) and (old self).is_plain_group(noun) {
    (old self).are_members(result, noun)
  }

  if @bowl_named(label) is some(id) { return @refer_to_mixture(noun, id) }
  refer_to_items(noun, @members(label, noun.quote))
}

// Returns a group's members, and reports a group that has none.
fn Cook.members(edit self, label: Text, quote: Quote) -> List<Int> {
  claim if result.is_empty() {
    any finding in @findings { finding.quote == quote }
  } else {
    identical(@findings, old @findings)
  }

  members = lookup.members(@listed, label)
  if members.is_empty() and not @findings.any(finding => finding.quote == quote) {
    defined = @survey.labels.keys()
    hint = if defined.is_empty() { "" } else { " (the list has {defined.join("、")})" }
    message = "no ingredient is marked {label}{hint}"
    @findings.push(Finding { kind: :undefined_group, quote, message })
  }

  members
}

// 残りの材料 means whatever hasn't been used yet. If that's nothing, it means all that has.
fn Cook.resolve_everything(self, noun: Mention, action: Action?) -> List<Referent> {
  items = @entries_by_name(noun.thing).filter(item => action != :prepare or @kitchen.is_solid(item))
  unused = items.filter(item => @kitchen.is_unused(item))
  refer_to_items(loosened(noun, true), if unused.is_empty() { items } else { unused })
}

// 全ての材料 means all that would be left over if the recipe stopped here. It goes in the order of
// the list, since a mixture is named after its first food.
fn Cook.resolve_all_ingredients(edit self, noun: Mention, action: Action?) -> List<Referent> {
  var excepted = Set<Int>(), settled_bowls = Set<Int>()
  for other in noun.except {
    excepted.extend(@entries_excepted(other))
    if other.thing is not :step(_) | :mixture(_) { continue }
    for made in @resolve(other, :add) {
      match made.stuff {
        :item(item) => excepted.add(item)
        :bowl(id) => settled_bowls.add(id)
      }
    }
  }

  var referents = List<Referent>()
  for leftover in @kitchen.leftovers() {
    if leftover.place is :bowl(id) {
      if not settled_bowls.has(id) { referents.append(@mixture_except(noun, id, excepted)) }
      settled_bowls.add(id)
    } else if not excepted.has(leftover.item) {
      referents.append(refer_to_items(loosened(noun, true), [leftover.item]))
    }
  }

  // Only foods are cut or drained.
  if action is some(:prepare | :drain) { referents.retain(referent => @has_solids([referent])) }
  referents
}

// Returns what 以外 leaves of a mixture: all of it, the foods that can be picked out, or nothing.
fn Cook.mixture_except(self, noun: Mention, id: Int, excepted: Set<Int>) -> List<Referent> {
  if @goes_by(id, noun, excepted) { return [] }
  contents = @kitchen.contents(id)
  solids = contents.filter(item => @kitchen.is_solid(item))
  if solids.any(item => excepted.has(item)) and not @kitchen.bowls[id].is_stirred {
    others = solids.filter(item => not excepted.has(item))
    return refer_to_items(Mention { ..noun, is_earlier: true, is_loose: true }, others)
  }

  // A sauce that has all of the ★ in it is what the step leaves out.
  is_left_out =
    solids.is_empty() and contents.any(item => excepted.has(item) and not @kitchen.is_unused(item))
  if is_left_out { [] } else { refer_to_bowls(noun, [id]) }
}

// Resolves それ, or a portion that doesn't say what it's a portion of.
fn Cook.resolve_it(edit self, noun: Mention, action: Action?) -> List<Referent> {
  goes_on = noun.extent != :unsaid
    and action is some(:add | :top | :store)
    and @divided.any(referent => @remains(referent.stuff))
  is_rest = noun.extent.is_of_rest()
  referents = if is_rest or goes_on { @divided } else { @focus }
  if referents.is_empty() {
    @gaps.push(Gap { quote: noun.quote, message: "what does {noun.quote.text} refer to?" })
  }

  referents.map(referent => {
    extent = if noun.extent == :unsaid { referent.mention.extent } else { noun.extent }
    Referent {
      ..referent,
      mention: Mention { ..loosened(noun, referent.mention.is_loose), extent },
      // In 半分をつぶし、半分を刻む, the second half is of the whole too.
      batch: if is_rest or goes_on or noun.extent == :unsaid { referent.batch } else { none },
    }
  })
}

fn Cook.remains(self, stuff: Stuff) -> Bool {
  match stuff {
    :item(item) => @kitchen.is_unused(item)
    :bowl(bowl) => not @kitchen.is_empty(bowl)
  }
}

fn Cook.has_solids(self, referents: [Referent]) -> Bool {
  referents.any(referent => match referent.stuff {
    :item(item) => @kitchen.is_solid(item)
    :bowl(id) => @kitchen.has_solids(id)
  })
}
