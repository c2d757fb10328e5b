// The ways to write 余ったら, "if any is left over". A dictionary has no such word.

// 残った may be said of anything that stays behind, so only the others have a stem that says
// "left over" whatever comes after it.
table Spelling | text: Str    | stem: Str? {
  amattara     | "余ったら"   | "余っ"
  amareba      | "余れば"     | "余れ"
  in_kana      | "あまったら" | "あまっ"
  nokottara    | "残ったら"   | none
  nokoreba     | "残れば"     | none
}

pub fn is_condition(text: Str) -> Bool { Spelling.all.any(spelling => spelling.text == text) }

// This is true of longer wordings too, such as 余ってしまったら.
pub fn starts_with_stem(text: Str) -> Bool {
  Spelling.all.any(spelling => spelling.stem is some(stem) and text.starts_with(stem))
}

// Whether a word such as 余った is only the start of a condition, given the character after it.
pub fn runs_on(word: Str, next: Char?) -> Bool {
  next == 'ら' and starts_with_stem(word) and is_condition("{word}ら")
}

expect is_condition("残ったら") and not starts_with_stem("残ったら")
expect starts_with_stem("余ってしまったら") and not is_condition("余ってしまったら")
expect runs_on("余った", 'ら') and runs_on("あまった", 'ら')
expect not runs_on("余った", 'タ') and not runs_on("残った", 'ら')
