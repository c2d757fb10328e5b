// Splits a submission into its ingredient list and its numbered steps.
import ./dictionary { Dictionary }
import ./ingredients { Ingredient }
import ./line { Line, text_of }
import ./marks
import ./quantity { Found }

pub data Recipe { ingredients: List<Ingredient>, steps: List<Step> }

// Preparations that come before the first numbered step are step 0.
pub data Step { number: Int, passages: List<Passage> }

// A line of a step, whose wording begins at `start`, after any number.
pub data Passage { source: Line, start: Int }

pub table Unreadable | message: Str {
  no_ingredients     | "there are no ingredients under a 材料 heading"
  no_steps           | "there are no steps under a 作り方 heading"
}

type Section = title | ingredients | steps | tips | story

table section_named(heading: Str) -> Section? {
  "材料"                 => :ingredients
  "作り方" or "作りかた" or "つくり方" or "手順" or "下準備" or "下ごしらえ" => :steps
  "コツ" or "ポイント" or "コツ・ポイント" or "メモ" => :tips
  "このレシピの生い立ち" => :story
  else                   => none
}

pub fn read(dictionary: Dictionary, text: Str) -> Recipe {
  var section = Section.title, listed = List<Line>(), steps = List<Step>()
  var may_restart = false  // no step has been numbered since the last 作り方 heading
  for source in line.split(text) {
    if read_heading(source.chars) is some(next) {
      if next == :tips and section == :steps and has_text_after_colon(source.chars) { continue }

      // Inside the list, 材料(A) is a group's heading.
      if next == :ingredients and section == :ingredients and is_group_heading(source.chars) {
        listed.push(source)
      }

      section = next
      may_restart = next == :steps
      continue
    }

    expected = (steps.last()?.number else 0) + 1
    var label = read_label(dictionary, source.chars, expected)

    is_restart = may_restart and label is none and expected > 1
    if is_restart { label = read_label(dictionary, source.chars, 1) }

    // A line with no number of its own may start by calling an earlier one 1.
    if (steps.last()?.number == 0 or is_restart)
        and label is some(found)
        and is_particle_at(dictionary, listed, source.chars, found.end) {
      label = none
    }

    if label is not none { may_restart = false }

    // Remarks may come between two steps.
    if section is :tips | :story and steps.size > 0 and label?.value == expected {
      section = :steps
    }

    match section {
      :ingredients => listed.push(source)
      :steps => add_line(edit steps, source, label)
      :title | :tips | :story => {}
    }
  }

  recipe = Recipe {
    ingredients: ingredients.read_list(dictionary, listed),
    steps: if steps.all(step => step.number == 0) { number_lines(steps) } else { steps },
  }

  if recipe.ingredients.is_empty() { fail Unreadable.no_ingredients }
  if recipe.steps.is_empty() { fail Unreadable.no_steps }
  recipe
}

// A heading may be decorated, and may say how many people it's for.
fn read_heading(chars: [Char]) -> Section? {
  start = try chars.find_where(c => not is_decoration(c))
  size = chars[start..].find_where(c => is_decoration(c) or c.is_digit()) else chars.size - start
  section = try section_named(text_of(chars[start..start + size]))
  rest = chars[start + size..]
  if section == :steps and not rest.all(is_decoration) { return none }
  if section == :ingredients and goes_on_as_sentence(rest) { return none }
  section
}

// ポイント:強火で is a tip in itself. The colon of 【ポイント】酒と水は1:1 isn't the heading's.
fn has_text_after_colon(chars: [Char]) -> Bool {
  colon = chars.find(':') else return false
  names = chars[..colon].split_where(c => is_decoration(c) or c.is_digit())
  names.filter(name => not name.is_empty()).size == 1 and not chars[colon..].all(is_decoration)
}

fn is_group_heading(chars: [Char]) -> Bool {
  marks.is_mark(text_of(chars).replace("材料", "").trim_chars(ascii_set("() :")))
}

// 材料(A)を加える is a step and 材料3つで簡単! is a title, but 材料 型ひとつ分 is a heading.
fn goes_on_as_sentence(rest: [Char]) -> Bool {
  wording = line.outside_brackets(rest)
  wording.has('を')
    or (wording.any(c => "でにとはもつ。!".contains("{c}"))
      and wording.last_where(c => not is_decoration(c)) != '分')
}

fn is_decoration(c: Char) -> Bool { c is ' ' | '(' | ')' | ':' | '=' | '-' or marks.is_symbol(c) }

fn add_line(edit steps: List<Step>, source: Line, label: Found<Int>?) {
  if label is some(found) {
    return steps.push(Step {
      number: found.value,
      passages: [Passage { source, start: found.end }],
    })
  }

  if source.chars.all(c => c == ' ') { return }
  if steps.is_empty() { steps.push(Step { number: 0, passages: [] }) }
  steps[steps.size - 1].passages.push(Passage { source, start: 0 })
}

// If no step has a number, each line is one.
fn number_lines(steps: [Step]) -> List<Step> {
  var numbered = List<Step>()
  for index, passage in steps.flat_map(step => step.passages) {
    numbered.push(Step { number: index + 1, passages: [passage] })
  }

  numbered
}

// Reads a step's number. A line can also start with an earlier step's, as in ①を加える, or with an
// amount, so a number that isn't the next one has to be set off clearly.
fn read_label(dictionary: Dictionary, chars: [Char], expected: Int) -> Found<Int>? {
  margin = try chars.find_where(c => c != ' ')
  start = ["(", "STEP ", "STEP", "手順"]
      .filter_map(word => quantity.skip(chars, margin, word))
      .first()
    else margin
  end = try quantity.skip_digits(chars, start)
  number = Int(try u32.of(try text_of(chars[start..end]).to_int()))
  delimiter = chars.get(end) else return Found { value: number, end }
  after = chars.get(end + 1)
  is_label = match delimiter {
    '.' | ':' => number == expected or after is not some('0'..='9')
    ')' => number == expected or after is none | some(' ' | '.')
    ' ' | '、' => number == expected
    else => {
      is_plain = quantity.read_quantity(dictionary, chars, start)?.end == end
      return if number == expected and is_plain { Found { value: number, end } } else { none }
    }
  }

  if is_label { Found { value: number, end: end + 1 } } else { none }
}

// Whether a particle is here, and not just the first letter of a word such as にんじん.
fn is_particle_at(dictionary: Dictionary, listed: [Line], chars: [Char], at: Int) -> Bool {
  is_particle = chars.get(at) is some('を' | 'に' | 'と' | 'の' | 'で' | 'は' | 'も' | 'へ')
    or quantity.skip(chars, at, "から") is not none
  if not is_particle { return false }

  // The list may have a food that the dictionary lacks, such as はんぺん.
  opening = text_of(chars[at..].first_items(3))
  if listed.any(source => text_of(source.chars).contains(opening)) { return false }
  for end in at + 2..=min(chars.size, at + dictionary.longest_word) {
    if dictionary.words.has(text_of(chars[at..end])) { return false }
  }

  true
}
