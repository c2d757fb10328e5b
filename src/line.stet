// A line of a submission in one standard spelling, which remembers where each character came from.
import unicode

// A piece of a submission, as its author wrote it. Lines and columns count characters from 1.
// Only `Line.quote` gives one a place, so no other module can make one up or shift it.
pub type Quote { pub readonly line: Int, pub readonly column: Int, pub readonly text: Text }

pub fn Quote.reworded(self, take text: Text) -> Quote {
  claim result.line == @line and result.column == @column

  Quote { line: @line, column: @column, text }
}

pub type Line {
  pub readonly number: Int,
  pub readonly chars: List<Char>,
  original: List<Char>,
  origins: List<Int>,  // for each of `chars`, where it starts in `original`
}

pub fn Line.new(number: Int, text: Str) -> Line {
  claim result.number == number and result.original == text.char_list()

  var chars = List<Char>(), origins = List<Int>(), origin = 0
  for grapheme in unicode.graphemes(text) {
    follows_digit = chars.last() is some('0'..='9')
    for c in respell(grapheme, follows_digit).chars {
      if unicode.is_default_ignorable(c) { continue }
      chars.push(standard_char(c))
      origins.push(origin)
    }

    origin += grapheme.char_count()
  }

  Line { number, chars, original: text.char_list(), origins }
}

// Returns the standard spelling of a word, so that ｼｮｳｶﾞ matches ショウガ and ａ matches A.
pub fn normalize(text: Str) -> Text { text_of(Line.new(1, text).chars) }

pub fn text_of(chars: [Char]) -> Text {
  var text = ""
  for c in chars { text.push_char(c) }
  text
}

// Blanks out whatever is in brackets, and leaves the other characters where they are.
pub fn outside_brackets(chars: [Char]) -> List<Char> {
  var outside = List<Char>(), depth = 0
  for c in chars {
    if c == '(' { depth += 1 }
    outside.push(if depth > 0 { ' ' } else { c })
    if c == ')' and depth > 0 { depth -= 1 }
  }

  outside
}

// NFKC alone would turn ①2 into 12, and 1½ into 11/2.
fn respell(grapheme: Str, follows_digit: Bool) -> Text {
  if grapheme.char_list().first() is some(first) {
    if circled_number(first) is some(number) { return "({number})" }
  }

  plain = unicode.nfkc(grapheme).upper_ascii()
  if follows_digit and plain.size > grapheme.size and plain.contains("\u{2044}") {
    "と{plain}"
  } else {
    plain
  }
}

fn circled_number(c: Char) -> Int? {
  match c {
    '①'..='⑳' => Int(c) - Int('①') + 1
    '❶'..='❿' => Int(c) - Int('❶') + 1
    '➀'..='➉' => Int(c) - Int('➀') + 1
    else => none
  }
}

// Characters that look alike, and that authors use for each other.
fn standard_char(c: Char) -> Char {
  match c {
    '〇' | '◯' | '⚪' => '○'
    '⚫' => '●'
    '⭐' => '★'
    '\u{2044}' => '/'
    '〜' => '~'
    ',' => '、'
    '\t' => ' '
    '[' | '【' | '<' | '〈' | '《' | '〔' | '「' | '『' => '('
    ']' | '】' | '>' | '〉' | '》' | '〕' | '」' | '』' => ')'
    else => c
  }
}

pub fn Line.text(self, start: Int, end: Int) -> Text { text_of(@chars[start..end]) }

// Whether `chars` can be cut here without cutting a written character, as it can't inside ①.
pub fn Line.is_boundary(self, at: Int) -> Bool { @origins.get(at - 1) != @origins.get(at) }

// Returns a stretch of this line, whose quotes still have their places in the whole of it.
pub fn Line.stretch(self, start: Int, end: Int) -> Line {
  claim result.number == @number and result.origins == @origins[start..end]
  claim result.original.is_prefix_of(@original)

  Line {
    number: @number,
    chars: @chars[start..end],
    original: @original[..@origins.get(end) else @original.size],
    origins: @origins[start..end],
  }
}

// Returns what the author wrote for `chars[start..end]`.
pub fn Line.quote(self, start: Int, end: Int) -> Quote {
  require 0 <= start < end <= @chars.size
  claim result.line == @number and result.column == @origins[start] + 1

  // The author's line has the quote's text at the quote's column.
  claim any after in result.column - 1..=@original.size {
    result.text == text_of(@original[result.column - 1..after])
  }

  last = @origins[end - 1]
  after = @origins[end..].first_where(origin => origin > last) else @original.size
  first = @origins[start]
  Quote { line: @number, column: first + 1, text: text_of(@original[first..after]) }
}

// Splits a text into lines, which may end with LF, CR LF or CR.
pub fn rows(text: Str) -> List<Text> {
  text.trim_prefix("\u{feff}").replace("\r\n", "\n").replace("\r", "\n").lines().map(row => "{row}")
}

pub fn split(text: Str) -> List<Line> {
  claim every index, line in result { line.number == index + 1 }

  var lines = List<Line>()
  for index, row in rows(text) { lines.push(Line.new(index + 1, row)) }

  lines
}

expect normalize("ｼｮｳｶﾞ　１００ｇ") == "ショウガ 100G"
expect normalize("①2【ａ】") == "(1)2(A)"
expect normalize("大さじ1½、½個") == "大さじ1と1/2、1/2個"
expect normalize("⭐\u{fe0f}〇") == "★○"

expect split("\u{feff}a\r\nb\rc\n").map(line => line.quote(0, 1)) == [
  Quote { line: 1, column: 1, text: "a" },
  Quote { line: 2, column: 1, text: "b" },
  Quote { line: 3, column: 1, text: "c" },
]

test "a quote has the author's spelling and column" {
  line = Line.new(7, "①にｺﾞﾏを")
  expect line.text(4, 6) == "ゴマ"
  expect line.quote(4, 6) == Quote { line: 7, column: 3, text: "ｺﾞﾏ" }
  expect line.quote(1, 2) == Quote { line: 7, column: 1, text: "①" }
}

test "any quote is found at its column" (text: Text) {
  line = Line.new(1, text)
  for at in 0..line.chars.size {
    quote = line.quote(at, at + 1)
    expect text_of(text.char_list()[quote.column - 1..]).starts_with(quote.text)
  }
}

// Spellings whose standard form is shorter, longer or just different.
table Piece | written: Str | standard: Str {
  plain     | "塩"         | "塩"
  voiced    | "ｺﾞ"         | "ゴ"
  circled   | "⑫"          | "(12)"
  unit      | "㎖"         | "ML"
  emoji     | "⭐\u{fe0f}" | "★"
  invisible | "\u{200b}"   | ""
  astral    | "𩸽"         | "𩸽"
}

test "a piece's column counts the characters that the author wrote before it" (
  pieces: List<Piece>,
) {
  line = Line.new(1, pieces.map(piece => piece.written).join(""))
  var start = 0, column = 1
  for piece in pieces {
    end = start + piece.standard.char_count()
    if end > start {
      expect line.quote(start, end).column == column
      expect line.quote(start, end).text.replace("\u{200b}", "") == piece.written
    }

    start = end
    column += piece.written.char_count()
  }
}
