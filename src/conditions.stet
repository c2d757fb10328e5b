// Finds where a condition starts if an unknown verb runs straight into it, as in
// 玉ねぎもソテーして火が通ったら. Otherwise the verb would be left out along with the condition.
import ./line
import ./mention
import ./phrases { cooking_verb, description_start, is_boundary, is_condition, names_food }
import ./words { Token, Word }

// Puts a 、 before each such condition.
pub fn with_unknown_verbs_ended(sentence: [Token]) -> List<Token> {
  var tokens = List<Token>()
  for at, token in sentence {
    tokens.push(token)
    if is_condition(token.word) or token.word == :until {
      end_unknown_verb(edit tokens, sentence[at + 1..])
    }
  }

  tokens
}

// These tokens may end with a description, and `rest` comes after them.
fn end_unknown_verb(edit tokens: List<Token>, rest: [Token]) {
  is_until = tokens[tokens.size - 1].word == :until
  start = after_open_object(tokens, is_until) else return
  subject = subject_particle(tokens[start..]) else return
  before = tokens[start..start + subject]

  // まで only loses a food that has も, and not even that if it leads to a verb that cooks.
  if is_until and (tokens[start - 1].word != :particle(:also) or cooking_verb(rest) is not none) {
    return
  }

  is_plain = not is_until and tokens[start].word != :comma
  other_end = if is_plain { unknown_end(before) } else { none }
  (at, size) = linking_form_end(before) else other_end else return

  // An unknown subject is in one token with the verb, as in いためて粘り.
  last = tokens[start + at]
  chars = last.quote.text.char_list()
  verb = Token { ..last, quote: last.quote.reworded(line.text_of(chars[..size])) }
  ending = [verb, Token { word: :comma, quote: last.quote }] + tokens[start + at + 1..]
  if size < chars.size and description_start(ending) is none { return }
  tokens.truncate(start + at)
  tokens.append(ending)
}

// Returns where the wording after a food's を or も starts, if no known verb, 、 or other condition
// has ended it.
fn after_open_object(tokens: [Token], is_until: Bool) -> Int? {
  for at in reverse 1..tokens.size - 1 {
    before = tokens[at - 1].word
    match tokens[at].word {
      :particle(:object | :also) if may_be_food(before) => return at + 1
      :comma if before is :particle(:object | :also) => {}
      :comma | :particle(:object) => return none
      :until if is_until => return none
      _ if not is_until and is_condition(tokens[at].word) => return none
      // A dictionary may have only the two halves of the 焼き色 in ソテーして焼き色がついたら.
      :known(:verb(verb)) if verb.form == :stem and before is :does(_) => {}
      :known(:verb(_)) | :does(_) if is_boundary(tokens, at) => return none
      else => {}
    }
  }

  none
}

fn may_be_food(word: Word) -> Bool {
  names_food(word) or word is :seasonings | :it or mention.extent_of(word) is not none
}

// Returns the が of a description's subject. An unknown verb may have one too, as 湯がく does.
fn subject_particle(tokens: [Token]) -> Int? {
  for at in 1..tokens.size {
    before = tokens[at - 1]
    is_known = before.word is :known(:filler | :byproduct(_))
      or (names_food(before.word) and before.quote.text != "湯")
    if is_known and tokens[at].word == :particle(:subject) { return at }
  }

  tokens.find_last_where(token => token.word == :particle(:subject))
}

// Finds the last unknown verb that ends in て, んで or し. Returns its last token, and how many
// characters of that it has. The tokens' last character is always the subject's.
fn linking_form_end(tokens: [Token]) -> (Int, Int)? {
  first = try tokens.find_where(token => token.word == :unknown)
  for at in reverse first..tokens.size {
    chars = tokens[at].quote.text.char_list()
    next = tokens.get(at + 1)?.quote.text else ""
    is_end = match tokens[at].word {
      // The し of 香ばしい isn't する.
      :does(:stem) => next == "と" or next.char_list().first() is not some('ぁ'..='ん')
      :does(form) => form != :past
      :known(:verb(verb)) => verb.form != :past and (verb.form != :stem or verb.action != :cook)
      :particle(:means) => ["ん", "い"].any(ending => tokens[at - 1].quote.text.ends_with(ending))
      else => false
    }

    if is_end and not next.is_empty() { return (at, chars.size) }
    if tokens[at].word != :unknown { continue }

    // The て of てり or とても ends nothing.
    size = (chars.find_last('て') else continue) + 1
    is_inside = (at == first and size == 1) or (size == chars.size and next is "" | "も")
    has_helper = line.text_of(chars[size..].first_items(2)) is "おき" | "いき"
    if not is_inside {
      return (at, if has_helper { size + 2 } else { size })
    }
  }

  none
}

// Like `linking_form_end`, for any unknown word that's straight before a known noun.
fn unknown_end(tokens: [Token]) -> (Int, Int)? {
  for at in reverse 1..tokens.size {
    if tokens[at - 1].word == :unknown
        and (tokens[at].word is :known(_) or names_food(tokens[at].word)) {
      return (at - 1, tokens[at - 1].quote.text.char_count())
    }
  }

  none
}
