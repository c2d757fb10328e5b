// Finds where a phrase that only says when or how far starts, as 色が変わったら does, and what it
// leads to. Both conditions.stet and descriptions.stet go by this.
import ./line { Quote }
import ./surplus
import ./verbs { Verb }
import ./words { Token, Word }

pub fn names_food(word: Word) -> Bool {
  word is :known(:food(_) | :family(_) | :mixture(_)) | :group(_) | :step(_) | :everything(_)
}

pub fn is_condition(word: Word) -> Bool {
  word is :when | :does(:condition) or (word is :known(:verb(verb)) and verb.form == :condition)
}

// Whether this starts a condition such as 余ったら, which may come before a verb that discards.
pub fn starts_surplus(token: Token) -> Bool {
  token.word == :unknown and surplus.starts_with_stem(token.quote.text)
}

// If these tokens end with a description, returns where it starts.
pub fn description_start(tokens: [Token]) -> Size? {
  last = try tokens.last()
  is_action = last.word is :known(:verb(verb)) and verb.form == :condition
  if not is_condition(last.word) and last.word != :until { return none }

  var start: Size = tokens.size - 1
  while start > 0 and not is_boundary(tokens, start - 1) { start -= 1 }
  stretch = tokens[start..]
  if stretch.find_last_where(token => token.word == :particle(:subject)) is some(at) {
    is_plain =
      is_subject_phrase(stretch[..at]) and not stretch[at..].any(token => names_food(token.word))
    return if is_plain { start } else { none }
  }

  // With no が, this may be an instruction in words that we don't know, as in 砂糖をぶち込んだら.
  if is_action or stretch.any(token => names_food(token.word)) { return none }
  follows_particle = start > 0 and tokens[start - 1].word is :particle(_)
  if is_condition(last.word) and follows_particle and not starts_surplus(stretch[0]) {
    none
  } else {
    start
  }
}

// Whether the foods before a が are only being described, as in 肉の色 or 肉に火.
fn is_subject_phrase(tokens: [Token]) -> Bool {
  first = tokens.find_where(token => names_food(token.word)) else return true
  for at in first + 1..tokens.size {
    word = tokens[at].word
    if word is :known(:verb(verb)) and verb.form != :stem { return false }
    if word == :unknown and names_food(tokens[at - 1].word) { return false }
  }

  true
}

// Whether this token ends a phrase that belongs to an instruction.
pub fn is_boundary(tokens: [Token], at: Int) -> Bool {
  before = tokens.get(at - 1)?.word else Word.stop
  after = tokens[at + 1].word
  match tokens[at].word {
    :comma | :surplus | :particle(:object) => true
    :particle(:topic) => before != :unknown and before != :stop
    :particle(:means) => before is :known(_) | :group(_) | :step(_)
    :particle(:target) => before is :known(:vessel(_) | :dish(_))
    :does(_) => names_food(before)
    // ミリン加えて moves something, though we don't know what.
    :known(:verb(verb)) if is_unknown_moved(tokens, at, verb) => true
    // A verb may be a piece of an unknown word, as 煮 is of 煮えたら.
    :known(:verb(verb)) => after != :until
      and before is not :unknown | :particle(:subject)
      and (verb.form != :stem or before is not :stop | :comma)
    else => false
  }
}

// An unknown word that ends in hiragana may be the start of the verb, as in 変わりかけて.
fn is_unknown_moved(tokens: [Token], at: Int, verb: Verb) -> Bool {
  tokens.get(at - 1) is some(before)
    and before.word == :unknown
    and before.quote.text.char_list().last() is not some('ぁ'..='ん')
    and verb.form == :plain
    and verb.action is :put | :add | :top | :mix | :set_aside
    and tokens[at + 1].word != :until
}

// Returns the verb that まで leads to, if it cooks. 混ぜながら and 蓋をして only say how.
pub fn cooking_verb(rest: [Token]) -> Quote? {
  for token in rest {
    :known(:verb(verb)) = token.word else continue
    if verb.action == :cook and verb.form != :negative { return token.quote }
    if not (token.quote.text.ends_with("ながら") or verb.word.ends_with("をする")) { break }
  }

  none
}
