// Leaves out wording that only says when or how far to do something, such as 肉の色が変わったら or
// しんなりするまで. It moves no food, so it doesn't matter whether the dictionary has its words.
import ./verbs { Verb }
import ./words { Token, Word }

pub fn without_descriptions(sentence: [Token]) -> List<Token> {
  var kept = List<Token>()
  for at, token in sentence {
    kept.push(token)
    start = description_start(kept) else continue
    subject = kept[start..].find_last_where(word => word.word == :particle(:subject))

    surplus = kept[start..].first_where(word => is_surplus(word)).map(word => copy word)

    // In アクが出たら取り除く, the description says what's thrown away.
    if subject is some(size)
        and size > 0
        and throws_away(sentence[at + 1..], kept[start + size - 1].word) {
      kept.truncate(start + size + 1)
      kept[start + size].word = :particle(:object)
    } else {
      kept.truncate(start)
    }

    // 余ったら捨てる says that it's only the rest.
    if surplus is some(word) and throws_away(sentence[at + 1..], word.word) {
      kept.push(Token { ..word, word: :known(:portion(:rest)) })
    }
  }

  kept
}

fn is_surplus(token: Token) -> Bool {
  token.word == :unknown
    and ["余っ", "余れ", "あまっ"].any(stem => token.quote.text.starts_with(stem))
}

fn throws_away(rest: [Token], subject: Word) -> Bool {
  // A scrap may be taken out first, as in アクが出たら取って捨てる.
  is_scrap = subject is :known(:byproduct(_))
  next = rest.first_where(token => match token.word {
    :comma | :known(:filler) => false
    :known(:verb(verb)) => not (is_scrap and verb.action is :prepare | :set_aside)
    else => true
  }) else return false

  :known(:verb(verb)) = next.word else return false
  verb.action == :discard or (verb.action == :drain and subject is :known(_))
}

// If these tokens end with a description, returns where it starts.
fn description_start(tokens: [Token]) -> Size? {
  last = try tokens.last()
  is_action = last.word is :known(:verb(verb)) and verb.form == :condition
  is_condition = is_action or last.word is :when | :does(:condition)
  if not is_condition and last.word != :until { return none }

  var start: Size = tokens.size - 1
  while start > 0 and not is_boundary(tokens, start - 1) { start -= 1 }
  stretch = tokens[start..]
  if stretch.find_last_where(token => token.word == :particle(:subject)) is some(at) {
    is_plain =
      is_subject_phrase(stretch[..at]) and not stretch[at..].any(token => names_food(token.word))
    return if is_plain { start } else { none }
  }

  // With no が, this may be an instruction in words that we don't know, as in 砂糖をぶち込んだら.
  if is_action or stretch.any(token => names_food(token.word)) { return none }
  follows_particle = start > 0 and tokens[start - 1].word is :particle(_)
  if is_condition and follows_particle and not is_surplus(stretch[0]) { none } else { start }
}

// Whether the foods before a が are only being described, as in 肉の色 or 肉に火.
fn is_subject_phrase(tokens: [Token]) -> Bool {
  first = tokens.find_where(token => names_food(token.word)) else return true
  for at in first + 1..tokens.size {
    word = tokens[at].word
    if word is :known(:verb(verb)) and verb.form != :stem { return false }
    if word == :unknown and names_food(tokens[at - 1].word) { return false }
  }

  true
}

// Whether this token ends a phrase that belongs to an instruction.
fn is_boundary(tokens: [Token], at: Int) -> Bool {
  before = tokens.get(at - 1)?.word else Word.stop
  after = tokens[at + 1].word
  match tokens[at].word {
    :comma | :particle(:object) => true
    :particle(:topic) => before != :unknown and before != :stop
    :particle(:means) => before is :known(_) | :group(_) | :step(_)
    :particle(:target) => before is :known(:vessel(_) | :dish(_))
    :does(_) => names_food(before)
    // ミリン加えて moves something, though we don't know what.
    :known(:verb(verb)) if is_unknown_moved(tokens, at, verb) => true
    // A verb may be a piece of an unknown word, as 煮 is of 煮えたら.
    :known(:verb(verb)) => after != :until
      and before is not :unknown | :particle(:subject)
      and (verb.form != :stem or before is not :stop | :comma)
    else => false
  }
}

// An unknown word that ends in hiragana may be the start of the verb, as in 変わりかけて.
fn is_unknown_moved(tokens: [Token], at: Int, verb: Verb) -> Bool {
  tokens.get(at - 1) is some(before)
    and before.word == :unknown
    and before.quote.text.char_list().last() is not some('ぁ'..='ん')
    and verb.form == :plain
    and verb.action is :put | :add | :top | :mix | :set_aside
    and tokens[at + 1].word != :until
}

fn names_food(word: Word) -> Bool {
  word is :known(:food(_) | :family(_) | :mixture(_)) | :group(_) | :step(_) | :everything(_)
}
