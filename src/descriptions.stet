// Leaves out wording that only says when or how far to do something, such as 肉の色が変わったら or
// しんなりするまで. Only the foods that it names can matter, so the dictionary needn't have the
// rest.
import ./conditions
import ./line { Quote }
import ./mention { Extent, Mention }
import ./phrases { cooking_verb, description_start, names_food, starts_surplus }
import ./surplus
import ./words { Token, Word }

// The 玉ねぎ and the 炒める of 玉ねぎが透き通るまで炒める.
pub data Described { noun: Mention, verb: Quote }

pub data Instructions { tokens: List<Token>, described: List<Described> }

pub fn without_descriptions(written: [Token]) -> Instructions {
  sentence = conditions.with_unknown_verbs_ended(written)
  var kept = List<Token>(), described = List<Described>()
  last_store = sentence.find_last_where(token => stores(token.word)) else 0
  for at, token in sentence {
    kept.push(token)
    if at < last_store and ends_with_surplus(kept) {
      mark_surplus(edit kept)
      continue
    }

    start = description_start(kept) else continue
    subject = kept[start..].find_last_where(word => word.word == :particle(:subject))
    if subject is some(size)
        and line.normalize(token.quote.text) == "まで"
        and cooking_verb(sentence[at + 1..]) is some(verb) {
      for noun in described_foods(kept, start, start + size) {
        described.push(Described { noun, verb })
      }
    }

    rest = kept[start..].first_where(word => starts_surplus(word)).map(word => copy word)

    // In アクが出たら取り除く, the description says what's thrown away.
    if subject is some(size)
        and size > 0
        and throws_away(sentence[at + 1..], kept[start + size - 1].word) {
      kept.truncate(start + size + 1)
      kept[start + size].word = :particle(:object)
    } else if at < last_store
        and subject is some(size)
        and is_leftover_to_store(kept[start..start + size], sentence[at..]) {
      kept.truncate(start + size + 1)
      kept[start + size].word = :particle(:topic)
    } else {
      kept.truncate(start)
    }

    // 余ったら捨てる says that it's only the rest.
    if rest is some(word) and throws_away(sentence[at + 1..], word.word) {
      kept.push(Token { ..word, word: :known(:portion(:rest)) })
    }
  }

  Instructions { tokens: kept, described }
}

// Returns the foods of a description that starts at `start`, and has its が at `end`.
fn described_foods(tokens: [Token], start: Int, end: Int) -> List<Mention> {
  // The 玉ねぎ of 玉ねぎ、にんじんが is described too.
  var first = start
  while first >= 2 and tokens[first - 1].word == :comma and names_food(tokens[first - 2].word) {
    first -= 2
  }

  var nouns = List<Mention>()
  for at in first..end {
    token = tokens[at]
    after = if tokens[at + 1].word == :particle(:of) { at + 2 } else { at + 1 }
    is_owner = after > at + 1 and names_food(tokens[after].word)

    // The 油 of 油が出るまで comes out of another food.
    is_given_off = at + 1 == end and tokens[end + 1].quote.text.starts_with("出")
    if not names_food(token.word) or is_owner or is_given_off { continue }
    has_prefix = at >= first + 2 and tokens[at - 1].word == :particle(:of)
    prefix = if has_prefix { tokens[at - 2].word } else { Word.stop }
    nouns.push(Mention {
      thing: mention.thing_of(token.word) else panic("a food is a thing"),
      quote: token.quote,
      extent: mention.extent_of(prefix)
        else mention.extent_of(tokens[after].word)
        else Extent.unsaid,
      owner: mention.thing_of(prefix),
    })
  }

  nouns
}

pub fn stores(word: Word) -> Bool {
  word is :known(:verb(verb))
    and verb.action == :store
    and verb.form is not :past | :kept | :negative
}

// Whether a condition's subject is what's stored, as in 残りのタレが冷めたら保存する.
fn is_leftover_to_store(subject: [Token], rest: [Token]) -> Bool {
  rest[0].word != :until
    and subject.any(token => token.word == :known(:portion(:rest)))
    and subject.all(token => token.word != :unknown and token.word != :known(:filler))
    and rest.first_where(token => stores(token.word) or names_food(token.word)) is some(next)
    and stores(next.word)
}

fn last_two(tokens: [Token]) -> Text {
  tokens.last_items(2).map(token => token.quote.text).join("")
}

// Each of these is read as two words, such as 余っ and たら, or 残った and ら.
fn ends_with_surplus(tokens: [Token]) -> Bool {
  tokens.size >= 2 and surplus.is_condition(last_two(tokens))
}

// In タレが余ったら保存する, the description says what's stored, and that it's only the rest.
fn mark_surplus(edit tokens: List<Token>) {
  marked = Token { ..tokens[tokens.size - 2], word: :surplus }
  tokens.truncate(tokens.size - 2)

  // This leaves out 少し and もし, which is read as も and し.
  if tokens.last()?.word == :known(:portion(:a_little)) { _ = tokens.pop() }
  if last_two(tokens) == "もし" { tokens.truncate(tokens.size - 2) }
  if tokens.last()?.word == :particle(:subject) { tokens[tokens.size - 1].word = :particle(:topic) }
  tokens.push(marked)
}

fn throws_away(rest: [Token], subject: Word) -> Bool {
  // A scrap may be taken out first, as in アクが出たら取って捨てる.
  is_scrap = subject is :known(:byproduct(_))
  next = rest.first_where(token => match token.word {
    :comma | :known(:filler) => false
    :known(:verb(verb)) => not (is_scrap and verb.action is :prepare | :set_aside)
    else => true
  }) else return false

  :known(:verb(verb)) = next.word else return false
  verb.action == :discard or (verb.action == :drain and subject is :known(_))
}
