// Leaves out wording that only says when or how far to do something, such as 肉の色が変わったら or
// しんなりするまで. Only the foods that it names can matter, so the dictionary needn't have the
// rest.
import ./conditions
import ./line { Quote }
import ./mention { Extent, Mention }
import ./verbs { Verb }
import ./words { Token, Word }

// The 玉ねぎ and the 炒める of 玉ねぎが透き通るまで炒める.
pub data Described { noun: Mention, verb: Quote }

pub data Instructions { tokens: List<Token>, described: List<Described> }

pub fn without_descriptions(written: [Token]) -> Instructions {
  sentence = conditions.with_unknown_verbs_ended(written)
  var kept = List<Token>(), described = List<Described>()
  last_store = sentence.find_last_where(token => stores(token.word)) else 0
  for at, token in sentence {
    kept.push(token)
    if at < last_store and ends_with_surplus(kept) {
      mark_surplus(edit kept)
      continue
    }

    start = description_start(kept) else continue
    subject = kept[start..].find_last_where(word => word.word == :particle(:subject))
    if subject is some(size)
        and line.normalize(token.quote.text) == "まで"
        and cooking_verb(sentence[at + 1..]) is some(verb) {
      for noun in described_foods(kept, start, start + size) {
        described.push(Described { noun, verb })
      }
    }

    surplus = kept[start..].first_where(word => is_surplus(word)).map(word => copy word)

    // In アクが出たら取り除く, the description says what's thrown away.
    if subject is some(size)
        and size > 0
        and throws_away(sentence[at + 1..], kept[start + size - 1].word) {
      kept.truncate(start + size + 1)
      kept[start + size].word = :particle(:object)
    } else if at < last_store
        and subject is some(size)
        and is_leftover_to_store(kept[start..start + size], sentence[at..]) {
      kept.truncate(start + size + 1)
      kept[start + size].word = :particle(:topic)
    } else {
      kept.truncate(start)
    }

    // 余ったら捨てる says that it's only the rest.
    if surplus is some(word) and throws_away(sentence[at + 1..], word.word) {
      kept.push(Token { ..word, word: :known(:portion(:rest)) })
    }
  }

  Instructions { tokens: kept, described }
}

// Returns the verb that まで leads to, if it cooks. 混ぜながら and 蓋をして only say how.
pub fn cooking_verb(rest: [Token]) -> Quote? {
  for token in rest {
    :known(:verb(verb)) = token.word else continue
    if verb.action == :cook and verb.form != :negative { return token.quote }
    if not (token.quote.text.ends_with("ながら") or verb.word.ends_with("をする")) { break }
  }

  none
}

// Returns the foods of a description that starts at `start`, and has its が at `end`.
fn described_foods(tokens: [Token], start: Int, end: Int) -> List<Mention> {
  // The 玉ねぎ of 玉ねぎ、にんじんが is described too.
  var first = start
  while first >= 2 and tokens[first - 1].word == :comma and names_food(tokens[first - 2].word) {
    first -= 2
  }

  var nouns = List<Mention>()
  for at in first..end {
    token = tokens[at]
    after = if tokens[at + 1].word == :particle(:of) { at + 2 } else { at + 1 }
    is_owner = after > at + 1 and names_food(tokens[after].word)

    // The 油 of 油が出るまで comes out of another food.
    is_given_off = at + 1 == end and tokens[end + 1].quote.text.starts_with("出")
    if not names_food(token.word) or is_owner or is_given_off { continue }
    has_prefix = at >= first + 2 and tokens[at - 1].word == :particle(:of)
    prefix = if has_prefix { tokens[at - 2].word } else { Word.stop }
    nouns.push(Mention {
      thing: mention.thing_of(token.word) else panic("a food is a thing"),
      quote: token.quote,
      extent: mention.extent_of(prefix)
        else mention.extent_of(tokens[after].word)
        else Extent.unsaid,
      owner: mention.thing_of(prefix),
    })
  }

  nouns
}

pub fn stores(word: Word) -> Bool {
  word is :known(:verb(verb))
    and verb.action == :store
    and verb.form is not :past | :kept | :negative
}

// Whether a condition's subject is what's stored, as in 残りのタレが冷めたら保存する.
fn is_leftover_to_store(subject: [Token], rest: [Token]) -> Bool {
  rest[0].word != :until
    and subject.any(token => token.word == :known(:portion(:rest)))
    and subject.all(token => token.word != :unknown and token.word != :known(:filler))
    and rest.first_where(token => stores(token.word) or names_food(token.word)) is some(next)
    and stores(next.word)
}

fn last_two(tokens: [Token]) -> Text {
  tokens.last_items(2).map(token => token.quote.text).join("")
}

// Each of these is read as two words, such as 余っ and たら, or 残った and ら.
fn ends_with_surplus(tokens: [Token]) -> Bool {
  tokens.size >= 2
    and last_two(tokens) is "余ったら" | "余れば" | "あまったら" | "残ったら" | "残れば"
}

// In タレが余ったら保存する, the description says what's stored, and that it's only the rest.
fn mark_surplus(edit tokens: List<Token>) {
  surplus = Token { ..tokens[tokens.size - 2], word: :surplus }
  tokens.truncate(tokens.size - 2)

  // This leaves out 少し and もし, which is read as も and し.
  if tokens.last()?.word == :known(:portion(:a_little)) { _ = tokens.pop() }
  if last_two(tokens) == "もし" { tokens.truncate(tokens.size - 2) }
  if tokens.last()?.word == :particle(:subject) { tokens[tokens.size - 1].word = :particle(:topic) }
  tokens.push(surplus)
}

fn is_surplus(token: Token) -> Bool {
  token.word == :unknown
    and ["余っ", "余れ", "あまっ"].any(stem => token.quote.text.starts_with(stem))
}

fn throws_away(rest: [Token], subject: Word) -> Bool {
  // A scrap may be taken out first, as in アクが出たら取って捨てる.
  is_scrap = subject is :known(:byproduct(_))
  next = rest.first_where(token => match token.word {
    :comma | :known(:filler) => false
    :known(:verb(verb)) => not (is_scrap and verb.action is :prepare | :set_aside)
    else => true
  }) else return false

  :known(:verb(verb)) = next.word else return false
  verb.action == :discard or (verb.action == :drain and subject is :known(_))
}

pub fn is_condition(word: Word) -> Bool {
  word is :when | :does(:condition) or (word is :known(:verb(verb)) and verb.form == :condition)
}

// If these tokens end with a description, returns where it starts.
pub fn description_start(tokens: [Token]) -> Size? {
  last = try tokens.last()
  is_action = last.word is :known(:verb(verb)) and verb.form == :condition
  if not is_condition(last.word) and last.word != :until { return none }

  var start: Size = tokens.size - 1
  while start > 0 and not is_boundary(tokens, start - 1) { start -= 1 }
  stretch = tokens[start..]
  if stretch.find_last_where(token => token.word == :particle(:subject)) is some(at) {
    is_plain =
      is_subject_phrase(stretch[..at]) and not stretch[at..].any(token => names_food(token.word))
    return if is_plain { start } else { none }
  }

  // With no が, this may be an instruction in words that we don't know, as in 砂糖をぶち込んだら.
  if is_action or stretch.any(token => names_food(token.word)) { return none }
  follows_particle = start > 0 and tokens[start - 1].word is :particle(_)
  if is_condition(last.word) and follows_particle and not is_surplus(stretch[0]) {
    none
  } else {
    start
  }
}

// Whether the foods before a が are only being described, as in 肉の色 or 肉に火.
fn is_subject_phrase(tokens: [Token]) -> Bool {
  first = tokens.find_where(token => names_food(token.word)) else return true
  for at in first + 1..tokens.size {
    word = tokens[at].word
    if word is :known(:verb(verb)) and verb.form != :stem { return false }
    if word == :unknown and names_food(tokens[at - 1].word) { return false }
  }

  true
}

// Whether this token ends a phrase that belongs to an instruction.
pub fn is_boundary(tokens: [Token], at: Int) -> Bool {
  before = tokens.get(at - 1)?.word else Word.stop
  after = tokens[at + 1].word
  match tokens[at].word {
    :comma | :surplus | :particle(:object) => true
    :particle(:topic) => before != :unknown and before != :stop
    :particle(:means) => before is :known(_) | :group(_) | :step(_)
    :particle(:target) => before is :known(:vessel(_) | :dish(_))
    :does(_) => names_food(before)
    // ミリン加えて moves something, though we don't know what.
    :known(:verb(verb)) if is_unknown_moved(tokens, at, verb) => true
    // A verb may be a piece of an unknown word, as 煮 is of 煮えたら.
    :known(:verb(verb)) => after != :until
      and before is not :unknown | :particle(:subject)
      and (verb.form != :stem or before is not :stop | :comma)
    else => false
  }
}

// An unknown word that ends in hiragana may be the start of the verb, as in 変わりかけて.
fn is_unknown_moved(tokens: [Token], at: Int, verb: Verb) -> Bool {
  tokens.get(at - 1) is some(before)
    and before.word == :unknown
    and before.quote.text.char_list().last() is not some('ぁ'..='ん')
    and verb.form == :plain
    and verb.action is :put | :add | :top | :mix | :set_aside
    and tokens[at + 1].word != :until
}

pub fn names_food(word: Word) -> Bool {
  word is :known(:food(_) | :family(_) | :mixture(_)) | :group(_) | :step(_) | :everything(_)
}
