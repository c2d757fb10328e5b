// The stars, shapes and letters that mark a group of ingredients.
import ./quantity { Found }

pub fn is_symbol(c: Char) -> Bool { "★☆●○◎◉◆◇■□▲△▼▽♦♢♥♡❤♠♣♪※*✿❀✳✴@#".contains("{c}") }

fn is_letter_at(chars: [Char], at: Int) -> Bool { chars.get(at) is some('A'..='Z') }

// Reads a symbol, or a letter that isn't part of a longer word.
pub fn read_mark(chars: [Char], at: Int) -> Found<Text>? {
  c = try chars.get(at)
  is_lone_letter =
    is_letter_at(chars, at) and not is_letter_at(chars, at - 1) and not is_letter_at(chars, at + 1)
  if is_symbol(c) or is_lone_letter { Found { value: "{c}", end: at + 1 } } else { none }
}

// Whether a group's label is a mark, and not a name such as タレ.
pub fn is_mark(label: Text) -> Bool { read_mark(label.char_list(), 0)?.value == label }

expect read_mark("★塩".char_list(), 0) == Found { value: "★", end: 1 }
expect read_mark("A塩".char_list(), 0) == Found { value: "A", end: 1 }
expect read_mark("EXV".char_list(), each(0..4)) is none
