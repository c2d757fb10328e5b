// A line of a submission in one standard spelling, which remembers where each character came from.
import unicode

// A piece of a submission, as its author wrote it or an editor's answers reworded it. Lines and
// columns count characters from 1. Only `Line.quote` gives one a place, so no other module can make
// one up or shift it.
pub type Quote {
  pub readonly line: Int,
  pub readonly column: Int,  // in the line as it's read, which keeps an answer's words in order
  pub readonly written_column: Int,  // in the line as it was written, which is where notes point
  pub readonly text: Text,
}

// Returns its line and its column as the line is read, to sort quotes by or look them up by.
pub fn Quote.position(self) -> (Int, Int) { (@line, @column) }

pub fn Quote.precedes(self, other: Quote) -> Bool {
  claim result == (@line < other.line or (@line == other.line and @column < other.column))

  @position() < other.position()
}

pub fn Quote.reworded(self, take text: Text) -> Quote {
  claim result.line == @line and result.column == @column
  claim result.written_column == @written_column

  Quote { ..self, text }
}

pub type Line {
  pub readonly number: Int,
  pub readonly chars: List<Char>,
  original: List<Char>,
  origins: List<Int>,                  // for each of `chars`, where it starts in `original`
  written_columns: List<Int>? = none,  // for each of `original`, if the line has been reworded
  as_written: List<Char> = [],         // what such a line was before
}

pub fn Line.new(number: Int, text: Str) -> Line {
  claim result.number == number and result.original == text.char_list()
  claim result.written_columns is none

  var chars = List<Char>(), origins = List<Int>(), origin = 0
  for grapheme in unicode.graphemes(text) {
    follows_digit = chars.last() is some('0'..='9')
    for c in respell(grapheme, follows_digit).chars {
      if unicode.is_default_ignorable(c) { continue }
      chars.push(standard_char(c))
      origins.push(origin)
    }

    origin += grapheme.char_count()
  }

  Line { number, chars, original: text.char_list(), origins }
}

// Returns the standard spelling of a word, so that ｼｮｳｶﾞ matches ショウガ and ａ matches A.
pub fn normalize(text: Str) -> Text { text_of(Line.new(1, text).chars) }

pub fn text_of(chars: [Char]) -> Text {
  var text = ""
  for c in chars { text.push_char(c) }
  text
}

// Blanks out whatever is in brackets, and leaves the other characters where they are.
pub fn outside_brackets(chars: [Char]) -> List<Char> {
  var outside = List<Char>(), depth = 0
  for c in chars {
    if c == '(' { depth += 1 }
    outside.push(if depth > 0 { ' ' } else { c })
    if c == ')' and depth > 0 { depth -= 1 }
  }

  outside
}

// NFKC alone would turn ①2 into 12, and 1½ into 11/2.
fn respell(grapheme: Str, follows_digit: Bool) -> Text {
  if grapheme.char_list().first() is some(first) {
    if circled_number(first) is some(number) { return "({number})" }
  }

  plain = unicode.nfkc(grapheme).upper_ascii()
  if follows_digit and plain.size > grapheme.size and plain.contains("\u{2044}") {
    "と{plain}"
  } else {
    plain
  }
}

fn circled_number(c: Char) -> Int? {
  match c {
    '①'..='⑳' => Int(c) - Int('①') + 1
    '❶'..='❿' => Int(c) - Int('❶') + 1
    '➀'..='➉' => Int(c) - Int('➀') + 1
    else => none
  }
}

// Characters that look alike, and that authors use for each other.
fn standard_char(c: Char) -> Char {
  match c {
    '〇' | '◯' | '⚪' => '○'
    '⚫' => '●'
    '⭐' => '★'
    '\u{2044}' => '/'
    '〜' => '~'
    ',' => '、'
    '\t' => ' '
    '[' | '【' | '<' | '〈' | '《' | '〔' | '「' | '『' => '('
    ']' | '】' | '>' | '〉' | '》' | '〕' | '」' | '』' => ')'
    else => c
  }
}

pub fn Line.text(self, start: Int, end: Int) -> Text { text_of(@chars[start..end]) }

// Whether `chars` can be cut here without cutting a written character, as it can't inside ①.
pub fn Line.is_boundary(self, at: Int) -> Bool { @origins.get(at - 1) != @origins.get(at) }

// Returns a stretch of this line, whose quotes still have their places in the whole of it.
pub fn Line.stretch(self, start: Int, end: Int) -> Line {
  claim result.number == @number and result.origins == @origins[start..end]
  claim result.original.is_prefix_of(@original) and result.written_columns == @written_columns

  Line {
    number: @number,
    chars: @chars[start..end],
    original: @original[..@origins.get(end) else @original.size],
    origins: @origins[start..end],
    written_columns: @written_columns,
    as_written: @as_written,
  }
}

pub type Reading = wording(Text) | filler

// Says how to read a line's `chars[start..end]`.
pub data Replacement { start: Int, end: Int, reading: Reading }

// This one character is the standard spelling of any wording that's been made a filler. No line has
// a line break of its own, so it can't be part of any other word.
pub const filler = '\n'

spec fn Line.is_source_of(
  self,
  chars: [Char],
  columns: [Int],
  replacements: [Replacement],
) -> Bool {
  columns.size == chars.size and every at in 0..chars.size {
    @original.get(columns[at] - 1) == chars[at]
      or any replacement in replacements { @origins.get(replacement.start) == columns[at] - 1 }
  }
}

// Returns the line as it's read with these replacements, which are in order and don't overlap.
pub fn Line.reworded(self, replacements: [Replacement]) -> Line {
  require @written_columns is none
  claim result.number == @number

  // Each character is either the author's and has its own column, or has that of a replacement.
  claim result.written_columns is some(written)
    and @is_source_of(result.original, written, replacements)

  var original = List<Char>(), columns = List<Int>(), filler_columns = Set<Int>(), done = 0
  for replacement in replacements {
    invariant @is_source_of(original, columns, replacements)

    first = @origins[replacement.start]
    after = @origins.get(replacement.end) else @original.size
    for at in done..first {
      original.push(@original[at])
      columns.push(at + 1)
    }

    wording = match replacement.reading {
      :wording(text) => text.char_list()
      :filler => {
        filler_columns.add(first + 1)
        copy @original[first..after]
      }
    }

    for c in wording {
      original.push(c)
      columns.push(first + 1)
    }

    done = after
  }

  for at in done..@original.size {
    original.push(@original[at])
    columns.push(at + 1)
  }

  spelled = Line.new(@number, text_of(original))
  var chars = List<Char>(), origins = List<Int>()
  for at, origin in spelled.origins {
    is_filler = filler_columns.has(columns[origin])
    if is_filler and origins.last() is some(last) and columns[last] == columns[origin] { continue }
    chars.push(if is_filler { filler } else { spelled.chars[at] })
    origins.push(origin)
  }

  Line {
    number: @number,
    chars,
    original,
    origins,
    written_columns: columns,
    as_written: copy @original,
  }
}

// Returns what the author or an answer has for `chars[start..end]`.
pub fn Line.quote(self, start: Int, end: Int) -> Quote {
  require 0 <= start < end <= @chars.size
  claim result.line == @number and result.column == @origins[start] + 1
  claim result.written_column
    == if @written_columns is some(columns) { columns[result.column - 1] } else { result.column }

  // The line has the quote's text at the quote's column.
  claim any after in result.column - 1..=@original.size {
    result.text == text_of(@original[result.column - 1..after])
  }

  last = @origins[end - 1]
  after = @origins[end..].first_where(origin => origin > last) else @original.size
  first = @origins[start]
  Quote {
    line: @number,
    column: first + 1,
    written_column: if @written_columns is some(columns) { columns[first] } else { first + 1 },
    text: text_of(@original[first..after]),
  }
}

// Returns what the author wrote from the start of one of this line's quotes to the end of another.
// If they're both in one answer, it's what that answer has.
pub fn Line.spelling(self, first: Quote, last: Quote) -> Text {
  start = first.column - 1
  end = last.column - 1 + last.text.char_count()
  if @written_columns is some(columns) and columns[start] != columns[end - 1] {
    next = columns[end..].first_where(column => column > columns[end - 1]) else @as_written.size + 1
    return text_of(@as_written[columns[start] - 1..next - 1])
  }

  text_of(@original[start..end])
}

// Splits a text into lines, which may end with LF, CR LF or CR.
pub fn rows(text: Str) -> List<Text> {
  text.trim_prefix("\u{feff}").replace("\r\n", "\n").replace("\r", "\n").lines().map(row => "{row}")
}

pub fn split(text: Str) -> List<Line> {
  claim every index, line in result { line.number == index + 1 }

  var lines = List<Line>()
  for index, row in rows(text) { lines.push(Line.new(index + 1, row)) }

  lines
}

expect normalize("ｼｮｳｶﾞ　１００ｇ") == "ショウガ 100G"
expect normalize("①2【ａ】") == "(1)2(A)"
expect normalize("大さじ1½、½個") == "大さじ1と1/2、1/2個"
expect normalize("⭐\u{fe0f}〇") == "★○"

expect split("\u{feff}a\r\nb\rc\n").map(line => line.quote(0, 1)) == [
  Quote { line: 1, column: 1, written_column: 1, text: "a" },
  Quote { line: 2, column: 1, written_column: 1, text: "b" },
  Quote { line: 3, column: 1, written_column: 1, text: "c" },
]

test "a quote has the author's spelling and column" {
  line = Line.new(7, "①にｺﾞﾏを")
  expect line.text(4, 6) == "ゴマ"
  expect line.quote(4, 6) == Quote { line: 7, column: 3, written_column: 3, text: "ｺﾞﾏ" }
  expect line.quote(1, 2) == Quote { line: 7, column: 1, written_column: 1, text: "①" }
}

test "any quote is found at its column" (text: Text) {
  line = Line.new(1, text)
  for at in 0..line.chars.size {
    quote = line.quote(at, at + 1)
    expect text_of(text.char_list()[quote.column - 1..]).starts_with(quote.text)
  }
}

// Spellings whose standard form is shorter, longer or just different.
table Piece | written: Str | standard: Str {
  plain     | "塩"         | "塩"
  voiced    | "ｺﾞ"         | "ゴ"
  circled   | "⑫"          | "(12)"
  unit      | "㎖"         | "ML"
  emoji     | "⭐\u{fe0f}" | "★"
  invisible | "\u{200b}"   | ""
  astral    | "𩸽"         | "𩸽"
}

test "a piece's column counts the characters that the author wrote before it" (
  pieces: List<Piece>,
) {
  line = Line.new(1, pieces.map(piece => piece.written).join(""))
  var start = 0, column = 1
  for piece in pieces {
    end = start + piece.standard.char_count()
    if end > start {
      expect line.quote(start, end).column == column
      expect line.quote(start, end).text.replace("\u{200b}", "") == piece.written
    }

    start = end
    column += piece.written.char_count()
  }
}

test "a reworded line has its own order, and the columns that were written" {
  line = Line.new(7, "ﾀﾞﾚと㌔にｺﾞﾏ").reworded([
    Replacement { start: 0, end: 2, reading: :wording("①の半量") },
    Replacement { start: 3, end: 6, reading: :filler },
  ])
  expect text_of(line.chars) == "(1)の半量と{filler}ゴマ"
  expect line.quote(0, 3) == Quote { line: 7, column: 1, written_column: 1, text: "①" }
  expect line.quote(4, 7) == Quote { line: 7, column: 3, written_column: 1, text: "半量と" }
  expect line.quote(7, 8) == Quote { line: 7, column: 6, written_column: 5, text: "㌔に" }
  expect line.quote(8, 10) == Quote { line: 7, column: 8, written_column: 7, text: "ｺﾞﾏ" }
}
