// Asks about a sentence that can't be followed, and records how far the doubt reaches.
part of cook

fn Cook.ask_about(edit self, tokens: [Token], at: Int) {
  // It asks one question, at a word of the sentence, and neither moves nor finds anything.
  claim @gaps.size == old @gaps.size + 1 and is_at_token(@gaps[@gaps.size - 1].quote, tokens)
  claim identical(@kitchen, old @kitchen) and identical(@findings, old @findings)

  phrases = unknown_phrases(tokens)
  unknowns = phrases.map(phrase => joined(phrase))
  quote = unknowns.first() else tokens[at].quote
  message = if unknowns.is_empty() {
    "what does the sentence mean around {quote.text}?"
  } else {
    "what does {unknowns.map(word => word.text).join(" or ")} mean?"
  }

  // It may well have boiled something, though we don't know what.
  implied = tokens.flat_map(token => if token.word is :known(:verb(verb)) {
    implied_by(verb.word)
  } else {
    List<Implied>()
  })

  if not implied.is_empty() { @baths.push(Bath { implied, places: [] }) }

  things = tokens.filter_map(token => mention.thing_of(token.word))
  is_contained = not unknowns.is_empty()
    and not things.any(thing => thing is :everything | :seasonings)
    and range_of(tokens.size)
      .all(index => tokens[index].word != :unknown or is_unknown_verb(tokens, index))
  @gaps.push(Gap {
    quote,
    message,
    items: things.flat_map(thing => @items_moving_with(thing)),
    is_contained,
    wordings: phrases.flat_map(phrase => @wordings_of(phrase)),
  })
}

spec fn is_at_token(quote: Quote, tokens: [Token]) -> Bool {
  any token in tokens {
    token.quote.line == quote.line and token.quote.column == quote.column
  }
}

// Part of an unknown word may look like a known one, as 油 does in 正油, so this quotes all of the
// phrase that it's in.
fn unknown_phrases(tokens: [Token]) -> List<List<Quote>> {
  claim every phrase in result { not phrase.is_empty() and is_at_token(phrase[0], tokens) }

  var found = List<List<Quote>>(), start = 0
  for end in 0..=tokens.size {
    if end < tokens.size and not ends_phrase(tokens, end) { continue }
    phrase = tokens[start..end]
    if phrase.any(token => token.word == :unknown) { found.push(phrase.map(token => token.quote)) }

    start = end + 1
  }

  found
}

fn joined(phrase: [Quote]) -> Quote { phrase[0].reworded(phrase.map(word => word.text).join("")) }

// An answer can't match over a line break, so each of a phrase's lines has a wording of its own.
fn Cook.wordings_of(self, phrase: [Quote]) -> List<Wording> {
  phrase.sorted_by(word => word.position()).chunks_by(word => word.line).map(piece => Wording {
    quote: joined(piece),
    spelling: @survey.lines[piece[0].line].spelling(piece[0], piece[piece.size - 1]),
  })
}

fn ends_phrase(tokens: [Token], at: Int) -> Bool {
  match tokens[at].word {
    :comma | :surplus | :particle(:object) => true
    :particle(_) => tokens.get(at - 1)?.word != :unknown or tokens.get(at + 1)?.word != :unknown
    :known(:verb(verb)) => verb.form != :stem and tokens.get(at - 1)?.word != :unknown
    else => false
  }
}

// Whether this unknown word is all of the verb in a clause such as 肉をソテーする.
fn is_unknown_verb(tokens: [Token], at: Int) -> Bool {
  tokens.get(at - 2)?.word is some(:known(:food(_) | :family(_)) | :group(_) | :step(_))
    and tokens[at - 1].word == :particle(:object)
    and tokens.get(at + 1)?.word is none | some(:does(_))
}
