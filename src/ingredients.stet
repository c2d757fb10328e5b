// Reads a submission's list of ingredients, and works out which groups each one is in.
import ./dictionary { Dictionary, FoodKind }
import ./fraction { Fraction }
import ./line { Line, Quote, text_of }
import ./marks
import ./quantity { Found, Measure }

pub data Ingredient {
  quote: Quote,
  name: Text,      // the dictionary's main name for it, or else the name that's listed
  spelling: Text,  // the name that's listed
  kind: FoodKind,
  groups: List<Text> = [],
  whole: Text? = none,  // the listed food that it's a part of
  amount: Amount = Amount {},
  may_be_remark: Bool = false,  // only its place beside an amount says that it's a food
}

pub data Amount {
  measures: List<Measure> = [],  // there may be several, as in 1個(200g)
  shares: List<Fraction> = [],   // fractions with no unit, as in 玉ねぎ 半分
  is_to_taste: Bool = false,
  is_a_little: Bool = false,
}

// One line of the list, taken apart.
data Row {
  labels: List<Text>,
  start: Int,  // where its names are
  end: Int,
  ends_with_name: Bool,
  has_amount: Bool,
  is_amount_first: Bool,
  amount: Amount,
}

pub fn read_list(dictionary: Dictionary, written: [Line]) -> List<Ingredient> {
  lines = written
    .filter(source => not is_aside(dictionary, source))
    .flat_map(source => split_entries(dictionary, source))
  var rows = lines.map(source => read_row(dictionary, source.chars))

  // The mark of A 酒 大さじ1、塩 少々 is on both.
  for index in 1..rows.size {
    if lines[index].number == lines[index - 1].number and rows[index].labels.is_empty() {
      rows[index].labels = rows[index - 1].labels
    }
  }

  headings = find_headings(dictionary, lines, rows)
  var ingredients = List<Ingredient>(), heading = List<Text>()
  for index, source in lines {
    if is_blank(source) {
      // A blank line ends a group, unless it comes straight after the heading.
      if ingredients.last() is some(last) and heading.all(label => last.groups.has(label)) {
        heading = []
      }

      continue
    }

    if is_only_amount(dictionary, source.chars) {
      if edit ingredients.last() is some(last) and last.amount == Amount {} {
        last.amount = read_amount(dictionary, source.chars)
      }

      continue
    }

    row = rows[index]
    if headings.has(index) {
      heading = copy row.labels
      for label in group_labels(dictionary, source.text(row.start, row.end)) {
        heading.push_unique(label)
      }

      continue
    }

    var groups = copy heading
    for label in row.labels { groups.push_unique(label) }
    is_later = lines.get(index - 1)?.number == source.number
    is_guessed = row.is_amount_first
      or (is_later and not names_food(dictionary, source.chars, row.start, row.end))
    first_word_end = name_end(dictionary, source.chars, row.start)
    for (start, end) in split_names(dictionary, source.chars, row.start, row.end) {
      is_known = dictionary.words.get(source.text(start, end)) is some(:food(_) | :family(_))
      ingredients.push(Ingredient {
        ..identify(dictionary, source, start, end, row.amount),
        groups,
        may_be_remark: not is_known and (is_guessed or start > first_word_end),
      })
    }
  }

  ingredients
}

fn is_blank(source: Line) -> Bool { source.chars.all(c => c == ' ') }

// Whether a line is just a rule, or a remark such as ※牛肉でもOK.
fn is_aside(dictionary: Dictionary, source: Line) -> Bool {
  if source.chars.has('~') and source.chars.all(c => c is '~' | ' ') { return true }
  row = read_row(dictionary, source.chars)
  if names_food(dictionary, source.chars, row.start, row.end) { return false }
  name = source.text(row.start, row.end)
  is_footnote = row.labels.any(label => label is "※" | "*")
  (name.ends_with("。") and not row.has_amount)
    or (is_footnote and (name.ends_with("は") or ["を", "でも"].any(word => name.contains(word))))
}

fn is_separator(c: Char) -> Bool { c is ' ' | '、' | '・' | '/' }

// Splits 豚肉 200g、ねぎ 1本 before each later name that has its own amount. After a 、 that may be
// any name, but after just an amount it has to be a food that the dictionary has.
fn split_entries(dictionary: Dictionary, source: Line) -> List<Line> {
  chars = source.chars
  outside = line.outside_brackets(chars)
  first = read_row(dictionary, chars)
  var entries = List<Line>(), from = 0, at = first.end, follows_amount = first.is_amount_first
  var read_to = at  // the names of A、B、C are looked at only once
  while at < chars.size {
    amount = amount_end(dictionary, chars, at)
    if at >= read_to and not is_separator(outside[at]) and is_separator(chars[at - 1]) {
      follows_comma = outside[..at].last_where(c => c != ' ') == '、'
      if follows_comma or (follows_amount and amount is none) {
        start = skip_padding(chars, marks.read_mark(chars, at)?.end else at)
        end = names_end(dictionary, chars, start)
        is_entry = may_name_food(dictionary, chars, start, end)
          and (follows_comma or names_food(dictionary, chars, start, end))
          and is_amount_next(dictionary, chars, end)
          and (amount is not some(after) or chars.get(after) is some(c) and not is_separator(c))
        if is_entry {
          entries.push(source.stretch(from, at))
          from = at
        }

        if follows_comma { read_to = amount else end }
      }
    }

    follows_amount = amount is not none or (follows_amount and is_separator(outside[at]))
    at = amount else (at + 1)
  }

  entries + [source.stretch(from, chars.size)]
}

// Returns where a quantity or a word such as 少々 ends, if one starts here.
fn amount_end(dictionary: Dictionary, chars: [Char], at: Int) -> Int? {
  quantity.read_quantity(dictionary, chars, at)?.end else read_portion_word(dictionary, chars, at)
}

// A line may hold just the number of servings, or the amount for the line above it.
fn is_only_amount(dictionary: Dictionary, chars: [Char]) -> Bool {
  start = chars.find_where(c => c is not ' ' | '(') else return false
  if quantity.read_quantity(dictionary, chars, start) is some(found) {
    if chars.last_where(c => c is not ' ' | ')') is some('分' | '前') { return true }
    row = read_row(dictionary, chars)
    return found.value is not :number(_)
      and not (row.is_amount_first and may_name_food(dictionary, chars, row.start, row.end))
      and not has_name(dictionary, line.outside_brackets(chars)[found.end..])
  }

  read_portion_word(dictionary, chars, start) is some(end)
    and skip_padding(chars, end) == chars.size
}

// Whether what follows a line's first quantity has a name in it, as in 6枚切り食パン or 大さじ1
// 砂糖.
fn has_name(dictionary: Dictionary, rest: [Char]) -> Bool {
  start = skip_padding(rest, 0)
  if start == rest.size or amount_end(dictionary, rest, start) is not none { return false }
  end = name_end(dictionary, rest, start)
  if dictionary.words.has(text_of(rest[start..end])) {
    return names_food(dictionary, rest, start, end)
  }

  for at in max(start, end - dictionary.longest_word)..end {
    if names_food(dictionary, rest, at, end) { return true }
  }

  is_amount_next(dictionary, rest, end)
}

// Whether an amount of food is the next thing after a name that ends here.
fn is_amount_next(dictionary: Dictionary, chars: [Char], end: Int) -> Bool {
  var at = skip_padding(chars, end)
  while read_label(chars, at) is some(label) { at = skip_padding(chars, label.end) }
  if chars.get(at) is some('各' | '約') { at = skip_padding(chars, at + 1) }
  read_portion_word(dictionary, chars, at) is not none
    or quantity.read_quantity(dictionary, chars, at)?.value
      is some(:measure(_) | :rough | :share(_))
}

// Returns the positions of the lines that give their marks and their name to the lines below them.
fn find_headings(dictionary: Dictionary, lines: [Line], rows: [Row]) -> Set<Int> {
  // A mark that's ever beside an amount marks ingredients, and not headings.
  var member_marks = Set<Text>()
  for index, row in rows {
    is_wrapped = lines.get(index + 1) is some(next) and is_only_amount(dictionary, next.chars)
    if row.has_amount or is_wrapped { member_marks.extend(row.labels.filter(marks.is_mark)) }
  }

  var headings = Set<Int>(), is_above_ingredient = false
  for index, source in reverse lines {
    if is_blank(source) or is_only_amount(dictionary, source.chars) {
      is_above_ingredient = false
      continue
    }

    row = rows[index]
    has_next = lines.get(index + 1) is some(next) and not is_blank(next)
    is_marked_heading = is_above_ingredient
      and row.labels.any(marks.is_mark)
      and not row.labels.any(label => member_marks.has(label))
      and not names_food(dictionary, source.chars, row.start, row.end)
    if row.start == row.end
        or (has_next and is_title(dictionary, source, row))
        or is_marked_heading {
      headings.add(index)
    }

    is_above_ingredient = not headings.has(index)
  }

  headings
}

// Whether a line such as タレ or 飾り用 is a heading by its wording, with a mark or without.
fn is_title(dictionary: Dictionary, source: Line, row: Row) -> Bool {
  name = source.text(row.start, row.end)
  is_title_name = name.ends_with("用")
    or name.ends_with("材料")
    or name == "調味料"
    or dictionary.words.get(name) is some(:mixture(_))
    or (source.chars.last() == ':' and dictionary.food_named(name) is none)
  is_title_name
    and not row.is_amount_first
    and (row.ends_with_name or (not row.has_amount and name is "材料" | "調味料"))
}

// A general name such as 油 is a food, but a family such as 粉類 may well be a heading.
fn names_food(dictionary: Dictionary, chars: [Char], from: Int, to: Int) -> Bool {
  split_names(dictionary, chars, from, to).any(((start, end)) => {
    match dictionary.words.get(text_of(chars[start..end])) {
      some(:food(_)) => true
      some(:family(name)) => not dictionary.families[name].is_collective
      else => false
    }
  })
}

// Like `names_food`, but a word that the dictionary lacks counts too, unless it's plainly no food.
fn may_name_food(dictionary: Dictionary, chars: [Char], from: Int, to: Int) -> Bool {
  split_names(dictionary, chars, from, to).any(((start, end)) => {
    name = text_of(chars[start..end])
    match dictionary.words.get(name) {
      some(:food(_) | :family(_) | :mixture(_)) => true
      some(:byproduct(main_name)) => dictionary.liquids.has(main_name)
      some(_) => false
      none => {
        is_amount = amount_end(dictionary, chars, start) is some(after) and after >= end
        not (is_amount or dictionary.units.has(name) or is_remark(name))
          and read_label(chars, start) is none
      }
    }
  })
}

fn is_remark(name: Str) -> Bool {
  name is "約" | "各" | "弱" | "強" | "程" | "程度" | "ほど" | "位" | "くらい" | "ぐらい" | "前後"
      | "ずつ" | "山盛り" | "すりきり" | "すり切り" | "~" | "+" | "×"
    or ["用", "分", "。"].any(ending => name.ends_with(ending))
    or name.contains("を")
}

// Returns what steps may call a group whose heading is ★タレ, 調味料A or タレの材料.
fn group_labels(dictionary: Dictionary, heading: Str) -> List<Text> {
  chars = heading.trim_suffix("の材料").char_list()
  var labels = List<Text>(), start = 0
  if marks.read_mark(chars, 0) is some(mark) {
    labels.push(mark.value)
    start = skip_padding(chars, mark.end)
  } else if marks.read_mark(chars, chars.size - 1) is some(mark) {
    labels.push(mark.value)
  }

  // A group that's named after a mixture goes by that mixture's aliases too.
  name = text_of(chars[start..])
  if dictionary.words.get(name) is some(:mixture(main_name)) {
    labels.push(main_name)
  } else if name is not "" | "材料" {
    labels.push(name)
  }

  labels
}

fn read_row(dictionary: Dictionary, chars: [Char]) -> Row {
  var labels = List<Text>(), start = skip_padding(chars, 0)
  while read_label(chars, start) is some(label) {
    for name in group_labels(dictionary, label.value) { labels.push_unique(name) }
    start = skip_padding(chars, label.end)
  }

  // お好みで may come before the name.
  var is_optional = false, is_amount_first = false
  if read_portion_word(dictionary, chars, start) is some(end) and end < chars.size {
    is_amount_first = chars[end] == ' ' and not text_of(chars[start..end]).contains("好み")
    start = skip_padding(chars, end)
    is_optional = true
  }

  // So may the amount, as in 大さじ1 砂糖.
  var leading = List<Char>()
  if quantity.read_quantity(dictionary, chars, start) is some(found)
      and found.value is :measure(_) | :rough | :share(_)
      and is_apart_from_name(dictionary, chars, found.end) {
    leading = chars[start..found.end] + [' ']
    is_amount_first = true
    start = skip_padding(chars, found.end)
  }

  end = names_end(dictionary, chars, start)
  given = leading + chars[end..]

  for mark in marks_after_name(dictionary, chars, end) { labels.push_unique(mark) }

  Row {
    labels,
    start,
    end,
    ends_with_name: skip_padding(chars, end) == chars.size,
    has_amount: is_optional or gives_amount(dictionary, given),
    is_amount_first,
    amount: read_amount(dictionary, given),
  }
}

// Whether an amount that ends here is no part of the name after it, as it is of 6枚切り食パン.
fn is_apart_from_name(dictionary: Dictionary, chars: [Char], at: Int) -> Bool {
  next = chars.get(at) else return false
  if next == ' ' { return true }
  end = name_end(dictionary, chars, at)
  (chars[at - 1].is_digit() or next is 'ァ'..='ヶ' or names_food(dictionary, chars, at, end))
    and may_name_food(dictionary, chars, at, end)
    and not is_amount_next(dictionary, chars, end)
}

// A mark may follow the name, as in しょうゆ★, or stand by itself further on, as in 酒 大さじ1 (A).
fn marks_after_name(dictionary: Dictionary, chars: [Char], end: Int) -> List<Text> {
  var found = List<Text>()
  outside = line.outside_brackets(chars)
  for at in end..chars.size {
    mark = marks.read_mark(chars, at) else continue
    is_bracketed = chars.get(at - 1) == '(' and chars.get(at + 1) == ')'
    is_alone = outside[at] != ' '
      and chars.get(at + 1) is none | some(' ')
      and not dictionary.units.has(mark.value)
    if at == end or is_bracketed or is_alone { found.push(mark.value) }
  }

  found
}

fn names_end(dictionary: Dictionary, chars: [Char], start: Int) -> Int {
  var end = name_end(dictionary, chars, start)
  while joined_name_end(dictionary, chars, start, end) is some(later) { end = later }
  end
}

// A name may start with a number, as 6枚切り食パン and 100%果汁 do.
fn name_end(dictionary: Dictionary, chars: [Char], start: Int) -> Int {
  var end = quantity.skip_digits(chars, start) else start
  while end < chars.size and not ends_name(dictionary, chars, start, end) { end += 1 }
  end
}

// Returns where the next name ends, if the names go on after a space, as in 塩 こしょう or 酒、
// みりん. The second word of 鶏肉 もも肉 or しょうゆ 薄口醤油 only says more about the first.
fn joined_name_end(dictionary: Dictionary, chars: [Char], start: Int, end: Int) -> Int? {
  (last_start, last_end) = try split_names(dictionary, chars, start, end).last()
  next = end + try chars[end..].find_where(c => c is not ' ' | '、' | '・')
  next_end = name_end(dictionary, chars, next)
  if next == end or not names_food(dictionary, chars, next, next_end) { return none }
  is_listed = chars[last_end..next].any(c => c != ' ')
  (first, second) = (chars[last_start..last_end], chars[next..next_end])
  are_seasonings = is_seasoning(dictionary, first) and is_seasoning(dictionary, second)
  is_kind_of = dictionary.food_named(text_of(first)) is some(general)
    and dictionary.food_named(text_of(second)) is some(exact)
    and exact.ends_with(general)
  if is_listed or (are_seasonings and not is_kind_of) { next_end } else { none }
}

// Whatever follows a name may be an amount in unknown words, unless it's a mark or a remark in
// brackets.
fn gives_amount(dictionary: Dictionary, chars: [Char]) -> Bool {
  var at = skip_padding(chars, 0)
  while read_label(chars, at) is some(label) {
    for inside in at..label.end {
      if read_portion_word(dictionary, chars, inside) is not none { return true }
      if quantity.read_quantity(dictionary, chars, inside) is some(found)
          and found.value != :other {
        return true
      }
    }

    at = skip_padding(chars, label.end)
  }

  at < chars.size
}

fn skip_padding(chars: [Char], from: Int) -> Int {
  var at = from
  while chars.get(at) is some(' ' | '・' | '•' | '-' | ':' | '.' | ')' | '─' | '=') { at += 1 }
  at
}

// Reads a mark, or any text in brackets.
fn read_label(chars: [Char], at: Int) -> Found<Text>? {
  if chars.get(at) != '(' { return marks.read_mark(chars, at) }
  size = try chars[at..].find(')')
  label = text_of(chars[at + 1..at + size])
  if label.is_blank() { none } else { Found { value: label.trim(), end: at + size + 1 } }
}

fn ends_name(dictionary: Dictionary, chars: [Char], start: Int, at: Int) -> Bool {
  if at == start { return false }
  chars[at] is ' ' | '(' | ':' | '.' | '各' | '約' | '0'..='9'
    or marks.is_symbol(chars[at])
    or (marks.read_mark(chars, at) is not none and may_take_letter(dictionary, chars[start..at]))
    or read_portion_word(dictionary, chars, at) is not none
    // 油揚げ1枚 and 鷹の爪1本 have no unit before the number, but 酒大さじ1 has.
    or (quantity.read_quantity(dictionary, chars, at) is not none
      and not is_inside_food(dictionary, chars, start, at))
}

// The A of 酒A or 調味料A is a mark, but the C of ビタミンC isn't.
fn may_take_letter(dictionary: Dictionary, name: [Char]) -> Bool {
  text = text_of(name)
  text is "材料" | "調味料" or dictionary.food_named(text) is not none
}

// Whether this position is inside a food's name, as 缶 is in トマト缶1個.
fn is_inside_food(dictionary: Dictionary, chars: [Char], start: Int, at: Int) -> Bool {
  for end in at + 1..=min(chars.size, start + dictionary.longest_word) {
    if dictionary.food_named(text_of(chars[start..end])) is not none { return true }
  }

  false
}

// Returns where a word such as 少々 ends, if one starts here.
fn read_portion_word(dictionary: Dictionary, chars: [Char], at: Int) -> Int? {
  for end in reverse at + 1..min(chars.size, at + dictionary.longest_word) + 1 {
    if dictionary.words.get(text_of(chars[at..end])) is some(:portion(_)) { return end }
  }

  none
}

fn read_amount(dictionary: Dictionary, chars: [Char]) -> Amount {
  var amount = Amount {}, at = 0
  while at < chars.size {
    if quantity.read_quantity(dictionary, chars, at) is some(found) {
      if found.value is :measure(measure) { amount.measures.push_unique(measure) }
      if found.value is :share(share) { amount.shares.push(share) }
      at = found.end
    } else if read_portion_word(dictionary, chars, at) is some(end) {
      word = dictionary.words[text_of(chars[at..end])]
      if word is :portion(:share(share)) { amount.shares.push(share) }
      if word == :portion(:to_taste) { amount.is_to_taste = true }
      if word == :portion(:a_little) { amount.is_a_little = true }
      at = end
    } else {
      at += 1
    }
  }

  amount
}

// Returns where each name is, in 酒・みりん or 塩こしょう.
fn split_names(dictionary: Dictionary, chars: [Char], start: Int, end: Int) -> List<(Int, Int)> {
  var names = List<(Int, Int)>(), from = start
  for at in start..=end {
    if at < end and chars[at] is not '・' | '、' | ' ' { continue }
    if seam(dictionary, chars[from..at]) is some(size) {
      names.extend([(from, from + size), (from + size, at)])
    } else if at > from {
      names.push((from, at))
    }

    from = at + 1
  }

  names
}

// If an unknown name is two seasonings that are written together, returns the size of the first.
fn seam(dictionary: Dictionary, name: [Char]) -> Int? {
  if dictionary.words.has(text_of(name)) { return none }
  for size in 1..min(name.size, dictionary.longest_word + 1) {
    if is_seasoning(dictionary, name[..size]) and is_seasoning(dictionary, name[size..]) {
      return size
    }
  }

  none
}

fn is_seasoning(dictionary: Dictionary, word: [Char]) -> Bool {
  dictionary.food_named(text_of(word)) is some(name) and dictionary.kinds[name] == :seasoning
}

fn identify(
  dictionary: Dictionary,
  source: Line,
  start: Int,
  end: Int,
  amount: Amount,
) -> Ingredient {
  quote = source.quote(start, end)
  spelling = source.text(start, end)
  if dictionary.food_named(spelling) is some(name) {
    return Ingredient { quote, name, spelling, kind: dictionary.kinds[name], amount }
  }

  if dictionary.words.get(spelling) is some(:family(name)) {
    kind = dictionary.kinds[dictionary.families[name].members[0]]
    return Ingredient { quote, name, spelling, kind, amount }
  }

  // A food that the dictionary lacks is a seasoning if it's measured like one.
  is_poured = amount.measures.any(measure => measure.base == "ML")
  Ingredient {
    quote,
    name: spelling,
    spelling,
    kind: if is_poured { :seasoning } else { :food },
    amount,
  }
}

// Whether the list gives this number, in any unit or none.
pub fn Amount.has_size(self, size: Fraction) -> Bool {
  @shares.has(size) or @measures.any(measure => measure.size == size)
}

// Returns the listed amount in this base unit, unless the list gives none or several.
pub fn Amount.measure_in(self, base: Str) -> Measure? {
  [measure] = @measures.filter(measure => measure.base == base) else return none
  measure
}

// If the steps use a part of a listed food, such as the yolk of an egg, this lists each part in its
// place, so that the other parts can't be forgotten.
pub fn separate_parts(
  dictionary: Dictionary,
  listed: [Ingredient],
  used: Set<Text>,
) -> List<Ingredient> {
  var separated = List<Ingredient>(), present = Set.of(listed.map(ingredient => ingredient.name))
  for ingredient in listed {
    parts = dictionary.parts.get(ingredient.name)
    if parts is some(names) and names.any(name => used.has(name) and not present.has(name)) {
      present.extend(names)
      for name in names {
        quote = ingredient.quote.reworded("{ingredient.quote.text}の{name}")
        separated.push(Ingredient {
          ..ingredient,
          quote,
          name,
          spelling: name,
          whole: ingredient.name,
        })
      }
    } else {
      separated.push(ingredient)
    }
  }

  separated
}
