// Parses a sentence into clauses, each of which is one action and the things that it's done to.
part finishing
part trimming

import ./line { Quote }
import ./mention { Extent, Mention, Thing, Treatment, extent_of, thing_of }
import ./verbs { Action, Form, Verb }
import ./words { Particle, Token, Word }

pub data Clause {
  action: Action,
  quote: Quote,
  verb: Text = "",              // as the dictionary gives it
  manner: Text = "",            // the 薄く of 薄く切る
  place: Text = "",             // the filler of 冷蔵庫に入れる or ラップで包む
  objects: List<Mention> = [],  // with を or も
  targets: List<Mention> = [],  // with に
  means: List<Mention> = [],    // with で
  purposes: List<Text> = [],    // words that may say what the objects are for, as in 仕上げに
  spared: List<Mention> = [],   // the 肉 of 肉を切らずに塩をふる
  boxed_at: Quote? = none,      // the 入れて of 保存容器に入れて保存する, once that's one clause
  is_in_advance: Bool = false,  // 混ぜておく
  is_topical: Bool = false,     // it turns to something new, with は
  is_each: Bool = false,        // それぞれ, with no object
  is_relative: Bool = false,    // 油をひいた(フライパン), which an earlier step may have done
}

// The parser stopped at this token.
pub data Puzzling { at: Int }

// What came just before, which decides what a particle or a portion word belongs to.
type Previous = nothing | noun | filler | particle(Particle) | verb

// The words before a noun that say which one is meant.
data Prefix {
  extent: Extent = :unsaid,
  except: List<Mention> = [],
  treatment: Treatment? = none,
  left_in: Text? = none,
  is_leftover: Bool = false,
  is_another: Bool = false,
  is_earlier: Bool = false,
  is_all: Bool = false,
  relative: Clause? = none,
}

type Parser {
  tokens: List<Token>,
  at: Int = 0,
  previous: Previous = :nothing,
  prefix: Prefix = Prefix {},
  phrase: List<Mention> = [],  // nouns that are waiting for their particle
  is_possessive: Bool = false,  // the last of them is followed by の
  is_joined: Bool = false,  // or by と
  is_shared: Bool = false,  // the first of them has a fraction before it, which may be of them all
  topic: List<Mention> = [],
  has_second_topic: Bool = false,
  objects: List<Mention> = [],
  targets: List<Mention> = [],
  means: List<Mention> = [],
  purposes: List<Text> = [],
  spared: List<Mention> = [],   // the objects of a negative verb, which the next may go on about
  sources: List<Mention> = [],  // with から
  edge: Edge = Edge {},
  has_other_object: Bool = false,  // it's done to something that isn't food, as in ラップを敷く
  is_separate: Bool = false,  // it's done to each object by itself
  adverb: Mention? = none,  // a portion that comes after its particle, as in 砂糖を半量加える
  clauses: List<Clause> = [],
}

// The tokens must have had their descriptions left out.
pub fn parse(tokens: [Token]) -> List<Clause> {
  parser = read_tokens(tokens)
  unused = [
    parser.phrase,
    parser.topic,
    parser.objects,
    parser.spared,
    parser.targets,
    parser.means,
  ]
  if unused.any(mentions => not mentions.is_empty()) or parser.adverb is not none {
    fail Puzzling { at: tokens.size - 1 }
  }

  parser.clauses
}

// Returns the nouns of wording such as しょうゆ、みりん各大さじ1, or none if it has more than
// those.
pub fn parse_nouns(tokens: [Token]) -> List<Mention>? {
  if tokens.any(token => token.word is :particle(particle) and particle is not :of | :along_with) {
    return none
  }

  var parser = read_tokens(tokens) catch _ { return none }
  if parser.phrase.is_empty() or not parser.clauses.is_empty() { return none }
  if parser.adverb is some(adverb) {
    for edit noun in parser.phrase { noun.add_extent(adverb.extent, is_part: true) }
  }

  parser.phrase
}

fn read_tokens(tokens: [Token]) -> Parser {
  var parser = Parser { tokens }
  while parser.at < tokens.size {
    parser.read(tokens[parser.at])
    parser.at += 1
  }

  parser
}

fn Parser.read(edit self, token: Token) {
  is_bare = token.word == :everything(:bare) and @prefix.treatment is none
  if is_bare or token.word == :everything(:all) { @prefix.is_all = true }
  if @is_length(token) { return @read_length() }
  if thing_of(token.word) is some(thing) { return @read_noun(thing, token.quote) }
  if extent_of(token.word) is some(extent) { return @read_extent(extent, token.quote) }
  match token.word {
    :particle(particle) => @read_particle(particle)
    :known(:verb(verb)) => @read_verb(verb, token.quote)
    :does(form) => @read_suru(form, token.quote)
    :known(:filler) | :quantity(:other) => @read_filler()
    :another => @prefix.is_another = true
    :same => @prefix.is_earlier = true
    :except => @read_except(token.quote)
    :all => @read_all(token.quote)
    :surplus => @read_surplus(token.quote)
    :each => @read_filler()
    :separately => {
      @is_separate = true
      @read_filler()
    }
    :unlisted => if @phrase.is_empty() {
      fail Puzzling { at: @at }
    } else {
      @phrase[@phrase.size - 1].is_unlisted = true
    }
    :comma => {
      @previous = :nothing
      @is_possessive = false
    }
    else => fail Puzzling { at: @at }
  }
}

fn Parser.ahead(self, distance: Int) -> Word { @tokens.get(@at + distance)?.word else Word.stop }

// Returns the next word that's more than a filler or a portion, or a particle after one.
fn Parser.next_substantial(self) -> Word {
  var distance = 1
  while is_modifier(@ahead(distance)) {
    distance += if @ahead(distance + 1) is :particle(:of | :target) { 2 } else { 1 }
  }

  @ahead(distance)
}

fn is_modifier(word: Word) -> Bool {
  word is :known(:filler | :portion(_)) | :quantity(_) | :another | :same | :all
}

// Whether the clause has nothing to act on so far.
fn Parser.is_bare(self) -> Bool {
  @phrase.is_empty() and @objects.is_empty() and @topic.is_empty()
}

fn Parser.read_noun(edit self, thing: Thing, quote: Quote) {
  prefix = replace(edit @prefix, Prefix {})
  var noun = Mention {
    thing,
    quote,
    extent: prefix.extent,
    except: prefix.except,
    treatment: prefix.treatment,
    left_in: prefix.left_in,
    is_leftover: prefix.is_leftover,
    is_another: prefix.is_another,
    is_earlier: prefix.is_earlier,
    is_all: prefix.is_all,
    is_loose: @is_shared and prefix.extent == :unsaid,
  }

  if prefix.extent.is_fraction() { @is_shared = true }

  // 5cmの昆布 is all of the kombu.
  if is_food(thing) { @edge.is_named = false }

  // ★砂糖 means the same as ★の砂糖.
  follows_mark = @previous == :noun and @ahead(-1) is :group(_) and thing is :food(_) | :everything
  if @is_possessive or follows_mark {
    owner = @phrase.pop() else panic("の follows a noun")
    noun = mention.qualify(owner, noun) else fail Puzzling { at: @at }
  }

  // 材料A means the same as Aの材料.
  if @previous == :noun and thing is :group(_) and @ahead(-1) is :everything(_) | :seasonings {
    head = @phrase.pop() else panic("a noun came before")
    noun = mention.qualify(noun, head) else fail Puzzling { at: @at }
  }

  if prefix.relative is some(relative) {
    // ①で切った野菜 means the same vegetables as ①の野菜.
    if relative.objects is [step]
        and step.thing is :step(_)
        and noun.thing is :family(_)
        and noun.owner is none
        and noun.treatment?.action is some(:prepare | :cook | :drain | :set_aside) {
      noun.owner = step.thing
    }

    @clauses.push(Clause { ..relative, targets: [noun] })
    noun = Mention { ..noun, is_another: false, is_earlier: true }
  }

  @phrase.push(noun)
  @is_joined = false
  @previous = :noun
  @is_possessive = false
}

// A filler takes the next particle with it, as in 弱火で, unless that's a noun's, as in 肉の上に.
fn Parser.read_filler(edit self) {
  is_transparent =
    @is_possessive or (@previous == :noun and @ahead(1) is not :particle(:target | :means | :of))
  @previous = if is_transparent { :noun } else { :filler }
  @is_possessive = false
}

// 全て may stand alone, come before its noun, or follow it, as in 材料はボウルに全て入れる.
fn Parser.read_all(edit self, quote: Quote) {
  if @is_bare() and @ahead(1) is :particle(:object) | :known(:verb(_)) {
    @prefix.is_all = true
    return @read_noun(:everything, quote)
  }

  if @previous == :noun or @is_possessive {
    @phrase[@phrase.size - 1].is_all = true
  } else if @ahead(1) is :particle(:of) | :everything(_) {
    @prefix.is_all = true
  } else {
    for edit noun in @objects { noun.is_all = true }
    for edit noun in @topic { noun.is_all = true }
  }

  @read_filler()
}

fn Parser.read_except(edit self, quote: Quote) {
  if @previous != :noun { fail Puzzling { at: @at } }
  @prefix.except = replace(edit @phrase, []).map(noun => Mention {
    thing: noun.thing,
    quote: noun.quote,
    owner: noun.owner,
    treatment: noun.treatment,
  })

  @previous = :filler
  if @ahead(1) != :particle(:of) { @read_noun(:everything, quote) }
}

fn Parser.read_extent(edit self, extent: Extent, quote: Quote) {
  if @ahead(1) == :each {
    // 半量ずつ may use both halves in turn, or may be half of each thing and leave some.
    if extent.is_exact() {
      for edit noun in @objects { noun.is_loose = true }
      for edit noun in @topic { noun.is_loose = true }
      for edit noun in @phrase { noun.is_loose = true }
    }

    return @read_filler()
  }

  if @is_about_cutting() {
    @is_possessive = false
    @previous = :filler
  } else if @is_possessive or @previous == :noun {
    // In 塩と砂糖の半量, the half may be of both, and in 塩と砂糖各大さじ1 the spoonful is.
    is_of_each = @tokens[@at - 1].quote.text == "各"
    for edit noun in @phrase[..@phrase.size - 1] {
      if noun.extent != :unsaid { continue }
      if is_of_each { noun.extent = extent } else if extent.is_fraction() { noun.is_loose = true }
    }

    is_part = @is_possessive and thing_of(@ahead(-2)) is not none
    @phrase[@phrase.size - 1].add_extent(extent, is_part)
    @is_possessive = false
    @previous = :noun
  } else if @ahead(1) == :particle(:of) or (@is_before_noun() and not @follows_object()) {
    // The half of つぶした半分のバナナ is of the banana, and not of what was mashed.
    if extent.is_fraction() { @prefix.treatment = none }
    if extent == :portion(:rest) and verbs.is_state(quote.text) { @read_leftover() }
    @prefix.extent = @prefix.extent.then(extent)
    @previous = :filler
  } else if @ahead(1) is :particle(_) and @ahead(1) != :particle(:means) {
    @prefix.extent = @prefix.extent.then(extent)
    @read_noun(:it, quote)
  } else {
    whole = replace(edit @prefix.extent, :unsaid).then(extent)
    @adverb = Mention {
      ..Mention.it(quote),
      extent: (@adverb?.extent else Extent.unsaid).then(whole),
    }

    @previous = :filler
  }
}

// 残った is a verb, so a vessel with に before it may belong to it.
fn Parser.read_leftover(edit self) {
  @prefix.is_leftover = true
  if @previous == :particle(:target) and @targets.last()?.thing is some(:vessel(name)) {
    @prefix.left_in = name
  }
}

// タレは余ったら means 余ったタレは, and 余ったら by itself means 残りは.
fn Parser.read_surplus(edit self, quote: Quote) {
  if not @phrase.is_empty() { fail Puzzling { at: @at } }
  @topic.append(replace(edit @objects, []))
  for edit noun in @topic {
    noun = Mention { ..noun, extent: :portion(:rest), is_leftover: true }
  }

  if @topic.is_empty() {
    @adverb = Mention { ..Mention.it(quote), extent: :portion(:rest), is_leftover: true }
  }

  @previous = :nothing
}

fn Parser.follows_object(self) -> Bool { @previous is :particle(:object | :topic | :also) }

fn Parser.is_before_noun(self) -> Bool { thing_of(@next_substantial()) is not none }

// Whether this portion word says what to cut something into, as in 半分に切る or 4枚にする.
fn Parser.is_about_cutting(self) -> Bool {
  if @ahead(1) != :particle(:target) { return false }
  var distance = 2
  while @ahead(distance) is :known(:filler) { distance += 1 }
  match @ahead(distance) {
    :known(:verb(verb)) => verb.action is :prepare | :divide
    :does(_) => true
    else => false
  }
}

fn Parser.read_particle(edit self, particle: Particle) {
  if @ends_place(particle) { @mark_edge() }
  match @previous {
    :noun => {}
    :filler => {
      if particle == :object { @has_other_object = true }
      if particle == :target { @purposes.push(@tokens[@at - 1].quote.text) }
      return
    }
    // The second particle of には or にも adds nothing, and nor does that of 切っても.
    :particle(_) | :verb if particle is :topic | :also => return
    else => fail Puzzling { at: @at }
  }

  @previous = :particle(particle)
  match particle {
    :of => @is_possessive = true
    :along_with => @is_joined = true
    :object | :also => @objects.append(@finish_phrase())
    :topic => {
      @has_second_topic = not @topic.is_empty()
      @topic.append(@finish_phrase())
    }
    :target => @targets.append(@finish_phrase())
    :means => @means.append(@finish_phrase())
    // A food is taken from wherever it is.
    :source => @sources = @finish_phrase()
    :subject => fail Puzzling { at: @at }
  }
}

fn Parser.finish_phrase(edit self) -> List<Mention> {
  nouns = replace(edit @phrase, [])
  @is_possessive = false

  // In ボウルに卵、鍋に牛乳を入れる, the first verb is left out.
  if nouns.any(noun => noun.thing.is_container())
      and not nouns.all(noun => noun.thing.is_container()) {
    fail Puzzling { at: @at }
  }

  @is_shared = false
  nouns
}

fn Parser.read_suru(edit self, form: Form, quote: Quote) {
  // In ごまをトッピングする or トッピングにする, the second noun is part of the verb.
  has_food = not (@objects.is_empty() and @topic.is_empty())
    or @means.any(noun => not noun.thing.is_container())
  edit nouns = if @previous == :particle(:target) { @targets } else { @phrase }
  if has_food and nouns.last() is some(noun) and verbs.is_topping(noun.quote.text) {
    @purposes.push(noun.quote.text)
    _ = nouns.pop()
    @previous = :particle(:object)
  }

  // 塩こしょうをする seasons something, but 弱火にする moves nothing.
  action: Action = if @previous is :noun | :particle(:object) { :top } else { :prepare }
  @read_verb(Verb { word: "する", action, form }, quote)
}

fn Parser.read_verb(edit self, verb: Verb, quote: Quote) {
  if verb.form == :stem and @ahead(1) is :particle(_) {
    // It's a noun, as in みじん切りの玉ねぎ.
    if verb.action is not :prepare | :divide | :serve { fail Puzzling { at: @at } }
    if @ahead(1) == :particle(:of) { @prefix.treatment = @treatment(verb) }
    if verb.action == :prepare and @ends_portion_clause() { @finish_clause(verb, quote) }
    @previous = :filler
  } else if verb.form == :stem and @is_part_of_name(verb.action) {
    @prefix.treatment = @treatment(verb)
    @previous = :nothing
  } else if verb.form is :past | :kept and @is_before_noun() {
    @prefix.treatment = @treatment(verb)
    @read_relative(verb, quote)
  } else if verb.form == :negative {
    @read_negative(verb, quote)
  } else if verb.form == :potential and @is_before_noun() {
    // 保存できる容器 only describes the container.
    fail Puzzling { at: @at }
  } else {
    @finish_clause(verb, quote)
  }
}

fn Parser.treatment(self, verb: Verb) -> Treatment {
  before = @tokens.get(@at - if @ahead(-1) == :particle(:target) { 2 } else { 1 })
  manner = if before is some(token) and token.word == :known(:filler) {
    token.quote.text
  } else {
    ""
  }

  Treatment { action: verb.action, verb: verb.word, manner }
}

fn Parser.place(self) -> Text {
  var at = @at - 1
  while at > 0 and is_modifier(@tokens[at].word) { at -= 1 }
  is_place = at > 0
    and @tokens[at].word is :particle(:target | :means)
    and @tokens[at - 1].word == :known(:filler)
  if is_place { @tokens[at - 1].quote.text } else { "" }
}

// Whether する is left out here, as in 半分は輪切りに、残りはみじん切りにする.
fn Parser.ends_portion_clause(self) -> Bool {
  noun = @objects.last() else @topic.last() else return false
  noun.extent != :unsaid and @ahead(1) == :particle(:target) and @ahead(2) == :comma
}

// Whether this verb's stem is part of a food's name, as in 刻みねぎ or 水溶き片栗粉.
fn Parser.is_part_of_name(self, action: Action) -> Bool {
  action is :prepare | :beat | :cook
    and @ahead(1) is :known(:food(_) | :family(_))
    and @objects.is_empty()
    and @topic.is_empty()
    and (@previous is not :filler | :verb or action == :prepare)
}

// Reads a verb that describes the next noun. 塩をふった肉 says that the salt is on the meat, even
// if no step has put it there.
fn Parser.read_relative(edit self, verb: Verb, quote: Quote) {
  is_container = thing_of(@next_substantial()) is some(head) and head.is_container()
  combines = verb.action is :put | :add | :top | :mix | :beat
  var added = List<Mention>()
  if @previous == :particle(:means) {
    added = take_foods(edit @means)
  } else if @previous == :particle(:along_with) and combines {
    added = @finish_phrase()
  } else if @previous == :particle(:target) and verb.action is :put | :top {
    added = take_foods(edit @targets)
  } else if @previous is :particle(:object) | :filler and (is_container or combines) {
    added = replace(edit @objects, [])
  } else {
    @objects.retain(noun => noun.thing is not :byproduct(_))
  }

  if not added.is_empty() {
    action: Action = if is_container and verb.action == :cook { :cook } else { :top }
    @prefix.relative = Clause { action, quote, verb: verb.word, objects: added, is_relative: true }
  }

  if verb.form == :kept or verb.action is :set_aside | :store or is_container {
    @prefix.is_earlier = true
  }

  @previous = :nothing
}

// Leaves the containers, which belong to the main verb too.
fn take_foods(edit nouns: List<Mention>) -> List<Mention> {
  foods = nouns.filter(noun => not noun.thing.is_container())
  nouns.retain(noun => noun.thing.is_container())
  foods
}

fn Parser.read_negative(edit self, verb: Verb, quote: Quote) {
  match verb.action {
    :discard => return @finish_clause(Verb { ..verb, action: :set_aside }, quote)
    // 砂糖は入れずに leaves the sugar alone, but 肉は焼かずに鍋に入れる goes on about the meat.
    :put | :add | :top | :serve => {
      @phrase = []
      @topic = []
      @objects = []
      @targets = []
    }
    else => @spared.append(replace(edit @objects, []))
  }

  @edge.is_named = false
  @is_possessive = false
  @previous = :verb
}
