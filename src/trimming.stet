// A verb that discards only cuts a food if it takes just an edge of it: a place, as in
// にんじんは上下を切り落とす, or a length.
part of clauses

// What the parser knows of an edge that isn't part of a noun. One that is, as in にんじんの先, is
// marked by that noun's `is_edge`.
data Edge {
  is_named: Bool = false,   // the clause has a place or a length by itself, as in 先を or 1cm
  is_offcut: Bool = false,  // the verb before has cut off only an edge, which this one may discard
}

// Which of its objects a verb takes only an edge of.
type Trimmed = nothing | only(List<Mention>) | all

fn is_food(thing: Thing) -> Bool { thing is not :byproduct(_) and not thing.is_container() }

// A dictionary has 先 and 周り among fillers that are no part of a food, or are all of it.
fn is_place(token: Token) -> Bool {
  text = token.quote.text
  token.word == :known(:filler)
    and text is not "全体" | "丸ごと" | "だけ" | "最初" | "最後" | "次" | "途中" | "一度" | "仕上げ"
    and not ["火", "熱", "色", "香り", "用"].any(ending => text.ends_with(ending))
}

// If a dictionary measures food in cm, that's a portion for any other verb.
fn Parser.is_length(self, token: Token) -> Bool {
  :quantity(amount) = token.word else return false
  text = line.normalize(token.quote.text)
  ["CM", "MM", "センチ", "ミリ"].any(unit => text.contains(unit))
    and not text.contains("リットル")
    and (amount == :other or @next_verb()?.action == :discard)
}

fn Parser.next_verb(self) -> Verb? {
  for token in @tokens[@at..] {
    if token.word is :known(:verb(verb)) { return verb }
  }

  none
}

fn Parser.read_length(edit self) {
  @read_filler()
  @mark_edge()
}

// Returns the fillers that come just before this token, and the word before those.
fn Parser.fillers_before(self) -> ([Token], Word) {
  other = @tokens[..@at].find_last_where(token => token.word != :known(:filler))
    else return (@tokens[..@at], Word.stop)
  (@tokens[other + 1..@at], @tokens[other].word)
}

// The filler of にんじんなど follows its noun directly, and is no place.
fn Parser.follows_place(self) -> Bool {
  (fillers, before) = @fillers_before()
  fillers.any(is_place) and thing_of(before) is none and extent_of(before) is none
}

fn Parser.ends_place(self, particle: Particle) -> Bool {
  // The と of にんじんの先と joins nouns, but that of しっかりと doesn't.
  is_noun = particle is :object | :topic | :also or (particle == :along_with and @previous == :noun)
  if not is_noun or not @follows_place() { return false }

  // The が of 泡が出たら取り除く has been made an を, but may only say when.
  @tokens[@at].quote.text != "が" or (@next_verb() is some(verb) and verbs.is_cutting(verb.word))
}

// A filler with no particle says how, unless it's in 先だけ捨てる or 上下切り落とす.
fn Parser.follows_bare_place(self, verb: Verb) -> Bool {
  is_cut_off = verb.action == :discard and verbs.is_cutting(verb.word)
  @follows_place() and (is_cut_off or @tokens[@at - 1].quote.text == "だけ")
}

// In にんじんと大根の先, the place is on both.
fn Parser.mark_edge(edit self) {
  if @previous != :noun {
    @edge.is_named = true
    return
  }

  last = @phrase.size - 1
  for at, edit noun in @phrase {
    if at == last or noun.extent == :unsaid { noun.is_edge = true }
  }
}

fn Parser.trimmed(self, objects: [Mention]) -> Trimmed {
  // 先を1/3切り落とす discards that third.
  if @adverb?.extent.is_exact() == true { return :nothing }

  // In 先を切って捨てる, it's the tip that's thrown away.
  if objects.is_empty() {
    return if @edge.is_named or @edge.is_offcut { :all } else { :nothing }
  }

  edges = objects.filter(noun => is_food(noun.thing) and (@edge.is_named or noun.is_edge))
  if edges.is_empty() { :nothing } else if edges.size == objects.size { :all } else { :only(edges) }
}

// Has a verb that discards cut the foods that it only trims. If it takes other things too, those
// stay its objects, and the foods are cut in a clause of their own.
fn Parser.apply_trimming(edit self, edit clause: Clause) {
  trimmed = @trimmed(clause.objects)
  sources = replace(edit @sources, [])

  // 1cm幅に切る cuts all of it, and leaves no offcut.
  cuts_off = clause.action == :discard
    or (clause.action == :prepare and @ahead(-1) is not :particle(:target | :of))
  @edge = Edge { is_offcut: cuts_off and trimmed is :all }
  if clause.action != :discard { return }

  match trimmed {
    :nothing => {}
    :only(foods) => {
      @clauses.push(Clause {
        action: :prepare,
        quote: clause.quote,
        verb: clause.verb,
        objects: foods,
      })

      clause.objects.retain(noun => not foods.has(noun))
    }
    :all => {
      clause.action = :prepare
      clause.targets = []

      // にんじんの先から1cm切り落とす names its food with から.
      if clause.objects.is_empty() { clause.objects = sources.filter(noun => is_food(noun.thing)) }
    }
  }
}
