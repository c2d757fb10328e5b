// A sheet of the wordings that a run asks about, for an editor to fill in and give back as answers.
import printf
import ./answers
import ./check { Report }
import ./ingredients { Ingredient }
import ./line { Quote }

// A wording, at its first place in one submission.
data Blank { quote: Quote, suggestion: Text? }

// A submission's blanks go by their standard spelling, and are in the order of their places.
pub type Sheet { by_name: Map<Text, Map<Text, Blank>> = Map() }

pub fn Sheet.new() -> Sheet { Sheet {} }

pub fn Sheet.add(edit self, name: Str, report: Report) {
  edit blanks = @by_name.get_or_insert(name, Map())
  names = report.listed.map(ingredient => in_hiragana(ingredient.spelling))
  for asked in report.wordings.sorted_by(asked => asked.quote.position()) {
    quote = asked.quote.reworded(printable(asked.spelling))
    wording = line.normalize(quote.text)
    if blanks.has(wording) or quote.text.has('#') or quote.text.has('=') { continue }
    suggestion = suggest(report.listed, names, line.normalize(asked.quote.text))
    blanks[wording] = Blank { quote, suggestion }
  }
}

// A tab is read as a space and a direction mark as nothing, so U+FFFD would match neither.
fn printable(spelling: Str) -> Text {
  standard = spelling.char_list()
    .map(c => if c.is_unsafe_to_print() { line.normalize("{c}") } else { "{c}" })
  printf.replace_control_chars(standard.join(""))
}

// `names` has each ingredient's name in hiragana.
fn suggest(listed: [Ingredient], names: [List<Char>], wording: Str) -> Text? {
  wanted = in_hiragana(wording)
  var fitting: read Ingredient? = none
  for at, ingredient in listed {
    if not has_in_order(names[at], wanted) { continue }
    if fitting is not some(first) {
      fitting = ingredient
    } else if first.spelling != ingredient.spelling {
      return none
    }
  }

  fitting?.quote.text
}

fn in_hiragana(text: Str) -> List<Char> {
  text.char_list().map(c => {
    if c is not 'ァ'..='ヶ' | 'ヽ' | 'ヾ' { return c }
    Char.of(u32(Int(c) - Int('ァ') + Int('ぁ'))) else panic("each of these has its hiragana")
  })
}

fn has_in_order(name: [Char], wanted: [Char]) -> Bool {
  var found = 0
  for c in name {
    if wanted.get(found) == c { found += 1 }
  }

  found == wanted.size
}

// A wording that has no suggestion: how many submissions have it so, and the first of them.
data Tally { count: Int, name: Text, quote: Quote }

// Returns the lines to print. They quote submissions, which mustn't be able to control the editor's
// terminal, or to start another line.
pub fn Sheet.rows(self) -> List<Text> {
  var shared = Map<Text, Tally>()
  for name, blanks in @by_name {
    for wording, blank in blanks {
      if blank.suggestion is not none { continue }
      shared.get_or_insert(wording, Tally { count: 0, name, quote: blank.quote }).count += 1
    }
  }

  shared.retain((_, tally) => tally.count >= 2)
  var rows = shared.values().sorted_by(tally => -tally.count).map(tally => {
    "{tally.quote.text} = ? # {tally.count} submissions, first {tally.name}:{tally.quote.line}"
  })

  for name, blanks in @by_name {
    var own = List<Text>()
    for wording, blank in blanks {
      if blank.suggestion is none and shared.has(wording) { continue }
      answer = if blank.suggestion is some(suggestion) { "? {suggestion}" } else { "?" }
      own.push("{blank.quote.text} = {answer} # {name}:{blank.quote.line}")
    }

    if not own.is_empty() { rows.append(["[{answers.heading_for(name)}]"] + own) }
  }

  rows.map(row => printf.replace_control_chars(row))
}
