// Brackets after a name that only say which is meant, as in 砂糖(A) or 野菜(玉ねぎ、にんじん).
part of cook

// What each such name has in its brackets, unless that only says the name again.
type Brackets { by_name: Map<Quote, List<Mention>> = Map() }

fn Brackets.clause(self, written: Clause) -> Clause {
  Clause {
    ..written,
    objects: @nouns(written.objects),
    targets: @nouns(written.targets),
    means: @nouns(written.means),
    spared: @nouns(written.spared),
  }
}

// Returns what these nouns mean with their brackets.
fn Brackets.nouns(self, written: [Mention]) -> List<Mention> {
  written.flat_map(bare => {
    noun = Mention { ..bare, except: @nouns(bare.except) }
    inside = @by_name.get(noun.quote) else return [noun]
    inside.map(which => narrowed_to(noun, which))
  })
}

fn narrowed_to(noun: Mention, which: Mention) -> Mention {
  if which.thing is :group(_) | :step(_) { return mention.qualify(which, noun) else noun }
  Mention {
    ..noun,
    thing: which.thing,
    quote: which.quote,
    extent: noun.extent.then(which.extent),
    owner: which.owner
      else if noun.thing is :group(_) | :step(_) { some(noun.thing) } else { noun.owner },
    listed_under: noun.thing,
    treatment: which.treatment else noun.treatment,
    is_unlisted: which.is_unlisted or noun.is_unlisted,
  }
}

// What brackets say of the name before them.
type Gloss =
  | other  // they're a noun of their own, or no noun at all
  | same   // they only say it again
  | which  // they choose among what it may mean

// Goes from right to left, so that 野菜(玉ねぎ(①)) has its inner brackets read first.
fn Cook.without_brackets(self, sentence: [Token]) -> (List<Token>, Brackets) {
  var later = List<Token>(), brackets = Brackets {}
  for at, written in reverse sentence {
    var token = copy written
    if later.last()?.bracket_end is some(end) and name_before(sentence[..=at]) is some(name) {
      line_number = later[later.size - 1].quote.line
      after =
        later.find_last_where(next => next.quote.line != line_number or next.quote.column > end)
      start = (after else -1) + 1
      inside = nouns_in(later[start..].reversed()).map(nouns => brackets.nouns(nouns))
      if inside is some(nouns) {
        gloss = @gloss(name, nouns, later[start].quote)
        if gloss == :which { brackets.by_name[name.quote] = nouns }

        // Unlike a bare 調味料, this one can be what まで describes.
        if gloss == :which and name.thing == :seasonings { token.word = :everything(:unused) }
        if gloss != :other { later.truncate(start) }
      }
    }

    later.push(token)
  }

  later.reverse()
  (later, brackets)
}

fn nouns_in(tokens: [Token]) -> List<Mention>? {
  // ①で切ったもの is just ①.
  is_result = tokens is [step, particle, .., last]
    and step.word is :step(_)
    and particle.word == :particle(:means)
    and last.word == :it
    and tokens[2..tokens.size - 1].all(token => token.word is :known(:verb(_) | :filler))
  clauses.parse_nouns(if is_result { tokens[..1] } else { tokens })
}

// Returns the noun that these tokens end with, which is the ★ of ★の調味料.
fn name_before(tokens: [Token]) -> Mention? {
  var name = tokens[tokens.size - 1]
  if name.word is :everything(_) | :seasonings {
    owner = tokens.last_items(3)
      .last_where(token => token.quote != name.quote and token.word != :particle(:of))
    if name.word == :everything(:all) or owner?.word == :all { return none }
    is_owned = tokens.get(tokens.size - 2)?.word is some(:particle(:of) | :group(_))
    if is_owned and owner is some(token) and mention.thing_of(token.word) is not none {
      name = token
    }
  }

  Mention { thing: try mention.thing_of(name.word), quote: name.quote }
}

// `last` is the last word in the brackets.
fn Cook.gloss(self, name: Mention, inside: [Mention], last: Quote) -> Gloss {
  if inside.all(which => which.thing is :food(_) | :family(_)) {
    @gloss_by_foods(name, inside, last)
  } else if inside.all(which => which.thing is :group(_)) {
    @gloss_by_groups(name, inside, last)
  } else if inside.all(which => which.thing is :step(_)) and name.thing is not :step(_) {
    is_meant = inside.all(which => @overlaps(name, which)) or @is_unknown_mixture(name)
    if is_meant { :which } else { :other }
  } else {
    :other
  }
}

// The brackets of a family or a group may have a food that the dictionary or the list leaves out.
fn Cook.gloss_by_foods(self, name: Mention, foods: [Mention], last: Quote) -> Gloss {
  shared = foods.count(food => @overlaps(name, food))
  if shared == 0 { return :other }
  if name.thing is :everything | :seasonings or @is_family(name) { return :which }
  if name.thing is :food(_) | :family(_) {
    is_kind = shared == foods.size and not foods.any(food => @is_family(food))
    return if is_kind { :which } else { :other }
  }

  if shared < foods.size or @means_only(name, foods, last) { :which } else { :same }
}

fn Cook.gloss_by_groups(self, name: Mention, groups: [Mention], last: Quote) -> Gloss {
  // In (A)酒(B)塩, each mark is of the food after it.
  later = @tokens_after(last)
  if later.first() is some(next)
      and next.quote.line == last.line
      and next.word is :known(:food(food)) {
    marked = groups.flat_map(group => @entries_by_name(group.thing))
    if @entries_by_name(:food(food)).any(item => marked.has(item)) { return :other }
  }

  match name.thing {
    :food(_) | :family(_) => {
      is_marked =
        groups.all(group => @overlaps(name, group) and not @entries_by_name(group.thing).is_empty())
      if is_marked { :which } else { :other }
    }
    :mixture(_) if @is_unknown_mixture(name) => if is_being_made(later) { :other } else { :which }
    // ★(タレ) may only say what the cook calls it.
    :mixture(_) | :group(_) | :step(_) => {
      is_same = groups.all(group => @overlaps(name, group) or @is_unknown_mixture(group))
      if is_same { :same } else { :other }
    }
    else => :other
  }
}

fn Cook.overlaps(self, name: Mention, which: Mention) -> Bool {
  named = Set.of(@items_making_up(name))
  @items_making_up(which).any(item => named.has(item))
}

// Whether ★(酒、塩) or ①(玉ねぎ) means just those foods. A group is still all of its members,
// unless the wording shows that the others go in at another time.
fn Cook.means_only(self, name: Mention, inside: [Mention], last: Quote) -> Bool {
  named = @items_making_up(name)
  listed = inside.flat_map(which => @items_making_up(which))
  others = named.filter(item => not listed.has(item))
  if name.thing is :mixture(_)
      or named.any(item => listed.has(item) and not @kitchen.is_unused(item)) {
    return false
  }

  inside.any(which => which.extent != :unsaid)
    or (name.thing is :step(_) and not others.is_empty())
    or others.any(item => not @kitchen.is_untouched(item))
    or @is_named_in(@tokens_after(last), others)
}

fn Cook.is_unknown_mixture(self, noun: Mention) -> Bool {
  noun.thing is :mixture(name) | :group(name)
    and not marks.is_mark(name)
    and @items_making_up(noun).is_empty()
}

fn is_being_made(later: [Token]) -> Bool {
  later.get(1)?.word is some(:known(:verb(verb))) and verb.action == :make
}
