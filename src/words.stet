// Splits a step into sentences of words. Japanese has no spaces, so of all the ways to split a
// line, this takes the one that leaves the fewest characters unknown and has the fewest words.
import ./dictionary { Dictionary, Meaning }
import ./ingredients { Ingredient }
import ./line { Line, Quote, text_of }
import ./marks
import ./quantity { Found, Quantity }
import ./recipe { Passage, Step }
import ./surplus
import ./verbs { Form }

pub type Particle = object | topic | also | target | means | source | of | along_with | subject

// What a word such as 材料 takes besides what's unused.
pub type Reach =
  | unused  // nothing
  | bare    // the mixtures that are waiting, unless a verb describes it, as in 切った材料
  | all     // the mixtures that are waiting

pub type Word =
  | known(Meaning)
  | group(Text)
  | step(Int)
  | quantity(Quantity)
  | particle(Particle)
  | does(Form)  // する, which takes its meaning from the word before it
  | another
  | same
  | except
  | each
  | separately
  | all
  | everything(Reach)
  | seasonings
  | it
  | here
  | unlisted
  | through  // the ~ of A~C
  | until
  | when
  | surplus  // 余ったら, once it's known to lead to a verb that stores
  | comma
  | stop
  | space
  | unknown

pub data Token {
  word: Word,
  quote: Quote,
  bracket_end: Int? = none,  // if it's the first word in brackets, the column where they close
}

// Where a word is among its line's `chars`.
pub data Span { word: Word, start: Int, end: Int }

table grammar(text: Str) -> Word? {
  "を"                               => :particle(:object)
  "は"                               => :particle(:topic)
  "も"                               => :particle(:also)
  "に" or "へ"                       => :particle(:target)
  "で"                               => :particle(:means)
  "から"                             => :particle(:source)
  "の"                               => :particle(:of)
  "と" or "や" or "・" or "+" or "&" => :particle(:along_with)
  "が"                               => :particle(:subject)
  "別の" or "新しい"                 => :another
  "同じ" or "その" or "この"         => :same
  "以外"                             => :except
  "ずつ"                             => :each
  "それぞれ" or "別々に"             => :separately
  "すべて" or "全て" or "全部"       => :all
  "中身"                             => :everything(:unused)
  "材料"                             => :everything(:bare)
  "全材料"                           => :everything(:all)
  "調味料"                           => :seasonings
  "これ" or "それ" or "もの"         => :it
  "ここ" or "そこ"                   => :here
  "分量外"                           => :unlisted
  "まで" or "ように"                 => :until
  "たら" or "だら" or "れば"         => :when
  "、"                               => :comma
  "。" or "." or "!" or "?"          => :stop
  "~"                                => :through
  " " or "(" or ")" or "印" or "手順" or "です" => :space
  else                               => none
}

const longest_grammar = 4

// The words that one submission may use besides the dictionary's.
pub type Vocabulary {
  words: Map<Text, Word>,
  groups: Set<Text>,
  headings: Set<(Text, Text)>,  // the mark and the name of each heading such as ■甘酢
  longest_word: Int,
}

pub fn Vocabulary.new(dictionary: Dictionary, listed: [Ingredient]) -> Vocabulary {
  var words = Map<Text, Word>(), groups = Set<Text>(), headings = Set<(Text, Text)>()
  for (written, form) in verbs.conjugate("する") { words[written] = :does(form) }
  for ingredient in listed {
    for at, label in ingredient.groups {
      groups.add(label)
      var is_name = label.char_count() > 1
      if ingredient.groups.get(at - 1) is some(mark)
          and marks.is_mark(mark)
          and not marks.is_mark(label) {
        headings.add((mark, label))
        is_name = true
      }

      if is_name and not dictionary.kinds.has(label) { words[label] = :group(label) }
    }
  }

  for ingredient in listed {
    if not dictionary.kinds.has(ingredient.name) {
      words[ingredient.name] = :known(:food(ingredient.name))
    }
  }

  longest = words.keys().map(word => word.char_count()).max() else 0
  Vocabulary {
    words,
    groups,
    headings,
    longest_word: max(longest, max(dictionary.longest_word, longest_grammar)),
  }
}

fn Vocabulary.look_up(self, dictionary: Dictionary, text: Str) -> Word? {
  if @words.get(text) is some(word) { return word }
  if grammar(text) is some(word) { return word }
  meaning = try dictionary.words.get(text)
  if meaning is :mixture(name) and @groups.has(name) { :group(name) } else { :known(meaning) }
}

pub fn Vocabulary.sentences(self, dictionary: Dictionary, step: Step) -> List<List<Token>> {
  var sentences = List<List<Token>>(), sentence = List<Token>()
  for passage in step.passages {
    for token in @settle(dictionary, @split(dictionary, passage)) {
      if token.word == :stop { finish(edit sentences, edit sentence) } else { sentence.push(token) }
    }

    // A sentence goes on in the next line only if it's plainly unfinished.
    if sentence.last()?.word is not some(:comma | :particle(_)) {
      finish(edit sentences, edit sentence)
    }
  }

  finish(edit sentences, edit sentence)
  sentences
}

fn finish(edit sentences: List<List<Token>>, edit sentence: List<Token>) {
  if not sentence.is_empty() { sentences.push(replace(edit sentence, [])) }
}

// The best way to split the rest of a line: its first word, and what the whole of it costs.
data Choice { first: Found<Word>, unknowns: Int, words: Int }

fn Vocabulary.split(self, dictionary: Dictionary, passage: Passage) -> List<Token> {
  var tokens = List<Token>(), opened = List<Int>()
  for span in @spans(dictionary, passage) {
    quote = passage.source.quote(span.start, span.end)
    first = passage.source.chars[span.start]
    if span.word != :space {
      // (1) and (タレ) are one word each. So is ①, but its author wrote no brackets.
      is_bracketed = first == '(' and quote.text.char_count() > 1
      bracket_end = if is_bracketed { quote.column } else { none }
      tokens.push(Token { word: span.word, quote, bracket_end })
    } else if first == '(' {
      opened.push(tokens.size)
    } else if first == ')' and opened.pop() is some(at) and at < tokens.size {
      tokens[at].bracket_end = quote.column
    }
  }

  tokens
}

// Returns all of a passage's words, even its spaces and stops.
pub fn Vocabulary.spans(self, dictionary: Dictionary, passage: Passage) -> List<Span> {
  chars = passage.source.chars
  var best = List.filled(chars.size + 1, Choice {
    first: Found { value: :stop, end: 0 },
    unknowns: 0,
    words: 0,
  })

  for at in reverse passage.start..chars.size {
    choices = @words_at(dictionary, chars, at).map(first => Choice {
      first,
      unknowns: best[first.end].unknowns + if first.value == :unknown { 1 } else { 0 },
      words: best[first.end].words + 1,
    })

    best[at] = choices.min_by(choice => (choice.unknowns, choice.words, -choice.first.end))
      else panic("any character can be unknown")
  }

  var spans = List<Span>(), at = passage.start
  while at < chars.size {
    word = best[at].first.value
    var end = best[at].first.end
    while word == :unknown and best[end].first.value == :unknown { end += 1 }
    spans.push(Span { word, start: at, end })
    at = end
  }

  spans
}

// Whether `chars[start..end]` is only a part of a known word or unit. `chars` is one of `spans`, so
// a listed name could only be all of it, but 大さじ1 and (タレ) have more than the dictionary's
// word.
pub fn Vocabulary.is_inside_word(
  self,
  dictionary: Dictionary,
  chars: [Char],
  start: Int,
  end: Int,
) -> Bool {
  if end - start == chars.size { return false }
  if chars.size <= @longest_word and @look_up(dictionary, text_of(chars)) is not none {
    return true
  }

  for from in max(0, end - dictionary.longest_word)..=start {
    for to in end..=min(chars.size, from + dictionary.longest_word) {
      if from == start and to == end { continue }
      text = text_of(chars[from..to])
      if dictionary.words.has(text) or dictionary.units.has(text) { return true }
    }
  }

  false
}

// Returns every word that could start here.
fn Vocabulary.words_at(self, dictionary: Dictionary, chars: [Char], at: Int) -> List<Found<Word>> {
  if chars[at] == line.filler { return [Found { value: :known(:filler), end: at + 1 }] }

  var found = List<Found<Word>>(), text = ""
  for end in at + 1..=min(chars.size, at + @longest_word) {
    text.push_char(chars[end - 1])

    // A dictionary that stores has 余った for the rest, but 余ったら is still a condition.
    if dictionary.can_store and surplus.runs_on(text, chars.get(end)) { continue }

    if @look_up(dictionary, text) is some(word) { found.push(Found { value: word, end }) }
  }

  // A number is never split in two.
  if not (chars[at].is_digit() and chars.get(at - 1) is some('0'..='9')) {
    if quantity.read_quantity(dictionary, chars, at) is some(amount) {
      found.push(Found { value: :quantity(amount.value), end: amount.end })
    }
  }

  if marks.read_mark(chars, at) is some(mark) {
    found.push(Found { value: :group(mark.value), end: mark.end })
  }

  if @read_bracketed(dictionary, chars, at) is some(label) { found.push(label) }
  found.push(Found { value: :unknown, end: at + 1 })
  found
}

// Reads a step such as (1), or a group such as (タレ).
fn Vocabulary.read_bracketed(self, dictionary: Dictionary, chars: [Char], at: Int) -> Found<Word>? {
  if chars[at] != '(' { return none }
  size = try chars[at..].first_items(@longest_word + 2).find(')')
  inside = text_of(chars[at + 1..at + size])
  end = at + size + 1
  if inside.parse_digits(10) is not none { return Found { value: :step(try inside.to_int()), end } }
  if @look_up(dictionary, inside) is some(:known(:mixture(name))) {
    return Found { value: :group(name), end }
  }

  none
}

// Whether a symbol that the list doesn't have is decoration, though a group could stand before the
// next word. It may be a bullet, or one of the stars of ☆完成☆.
fn is_flourish(symbol: Str, tokens: [Token], at: Int) -> Bool {
  is_first = tokens.get(at - 1)?.word is none | some(:stop)
  match tokens.get(at + 1)?.word else Word.stop {
    :particle(_) | :except | :everything(_) | :seasonings => false
    _ if symbol is "♪" | "※" => true
    :known(:verb(verb)) =>
      verb.action == :serve or (is_first and verb.action is not :put | :add | :top)
    :known(:portion(_)) | :quantity(_) | :all =>
      is_first and tokens.get(at + 2)?.word != :particle(:object)
    else => false
  }
}

const longest_range = 99

// Returns what lies between the words on each side of a ~, which is nothing if it isn't a range.
fn words_between(first: Word, last: Word) -> List<Word> {
  match (first, last) {
    (:step(low) | :quantity(:number(low)), :step(high))
      if low < high and high - low <= longest_range =>
        List.filled_by(high - low - 1, index => Word.step(low + 1 + index))
    (:group(low), :group(high))
      if low.size == 1 and high.size == 1 and 'A' <= low[0] < high[0] <= 'Z' => List.filled_by(
        Int(high[0] - low[0]) - 1,
        index => Word.group("{Char(low[0] + 1 + u8(index))}"),
      )
    _ if is_listed_thing(first) and is_listed_thing(last) => [:unknown]
    else => []
  }
}

fn is_listed_thing(word: Word) -> Bool {
  word is :known(:food(_) | :family(_)) | :group(_) | :step(_) | :quantity(:number(_))
}

// Decides from the next word whether a number is a step, and whether a mark is just decoration.
fn Vocabulary.settle(self, dictionary: Dictionary, tokens: [Token]) -> List<Token> {
  var settled = List<Token>()
  for at, token in reverse tokens {
    if token.word == :through {
      first = tokens.get(at - 1)?.word else Word.stop
      between = words_between(first, settled.last()?.word else Word.stop)
      for word in reverse between { settled.push(Token { word, quote: token.quote }) }
      continue
    }

    // ■甘酢 and ■の甘酢 name their group only once.
    name_at = settled.size - if settled.last()?.word == :particle(:of) { 2 } else { 1 }
    if token.word is :group(mark)
        and settled.get(name_at)?.word is some(:group(name))
        and @headings.has((mark, name)) {
      settled.truncate(name_at + 1)
      continue
    }

    // So does 甘酢(■).
    if token.word is :group(name)
        and settled.last()?.word is some(:group(mark))
        and @headings.has((mark, name)) {
      _ = settled.pop()
    }

    next = settled.last()?.word else Word.stop
    is_noun = next is :particle(_) | :comma | :except | :group(_) | :step(_)
    word: Word = match token.word {
      :quantity(:number(number)) if is_noun => :step(number)
      :quantity(:number(_)) if next is :known(:verb(verb)) and verb.action == :divide =>
        :quantity(:other)
      :quantity(:number(_)) => :unknown
      // 仕上げに still means "to finish" if the list has 【仕上げ】.
      :group(label) if next == :particle(:target) and dictionary.words.get(label) == :filler =>
        :known(:filler)
      :group(label)
        if label.chars.all(marks.is_symbol)
          and not @groups.has(label)
          and is_flourish(label, tokens, at) => continue
      :group(label) if not is_noun and (next == :stop or not @groups.has(label)) => {
        if next is :everything(_)
            | :seasonings
            | :all
            | :quantity(:share(_) | :measure(_) | :rough)
            | :known(:verb(_) | :portion(_)) {
          token.word
        } else if label.chars.all(marks.is_symbol) {
          continue
        } else if label.char_count() == 1 {
          :unknown
        } else {
          token.word
        }
      }
      else => token.word
    }

    settled.push(Token { ..token, word })
  }

  settled.reverse()
  settled
}
