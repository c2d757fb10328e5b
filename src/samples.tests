// What the other tests share.
import ./dictionary as dictionaries { Dictionary }

pub const dictionary_file: [u8] = embed "../dictionary.txt"

pub fn dictionary() -> Dictionary {
  text = dictionary_file.utf8() else panic("dictionary.txt is UTF-8")
  dictionaries.parse(text) catch e { panic("dictionary.txt:{e.line_number}: {e.message}") }
}
