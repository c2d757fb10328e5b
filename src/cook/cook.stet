// Follows a recipe's steps as a cook would, moving the ingredients through the kitchen.
part actions
part batches
part baths
part bowls
part brackets
part combining
part dipping
part earlier
part entries
part excuses
part melting
part mixtures
part nouns
part packing
part portions
part purposes
part questions
part removing
part resting
part sauces
part seasoning
part sources
part storing
part survey
part until

import /src/clauses { Clause }
import /src/descriptions { Described }
import /src/dictionary { Dictionary }
import /src/fraction { Fraction }
import /src/ingredients { Amount, Ingredient }
import /src/kitchen { Kitchen, Site }
import /src/line { Line, Quote }
import /src/lookup
import /src/marks
import /src/mention { Extent, Mention, Thing, Treatment }
import /src/notes { Finding, Gap, Misuse, Wording }
import /src/portion { Portion }
import /src/recipe { Recipe }
import /src/stock { Place, Stock }
import /src/verbs { Action }
import /src/words { Token, Vocabulary }

// How the kitchen stands after the last step, and what was noticed on the way.
pub data Outcome { kitchen: Kitchen, findings: List<Misuse>, gaps: List<Gap> }

type Cook {
  // These are fixed for a recipe.
  dictionary: read Dictionary,
  listed: [Ingredient],
  survey: read Survey,

  // These make up the outcome.
  kitchen: Kitchen,
  findings: List<Misuse> = [],
  gaps: List<Gap> = [],

  // These say how far the steps have been followed.
  site: Site,  // the verb that's being followed
  step: CurrentStep = CurrentStep {},
  sentence: CurrentSentence = CurrentSentence {},

  // These are what a clause may leave unsaid. They last from one step to the next.
  focus: List<Referent> = [],    // what was last handled, which a verb with no object acts on
  in_hand: List<Referent> = [],  // the last focus that had solid food in it
  divided: List<Referent> = [],  // what 残り means when it's by itself
  last_added: Set<Int> = Set(),  // what was last put into a bowl that didn't have it

  // Each of these has the records of one part of this module.
  asides: Asides = Asides {},
  batches: Batches = Batches {},
  baths: List<Bath> = [],
  earlier: EarlierSteps = EarlierSteps {},
  excuses: Excuses = Excuses {},
  serving: Serving = Serving {},
  storing: Storing = Storing {},
}

type CurrentStep {
  start_turn: Int = 0,       // the kitchen's turn when it began
  is_at_start: Bool = true,  // none of its clauses has been followed
}

type CurrentSentence {
  first_new_bowl: Int = 0,   // how many bowls there were when it began
  previous: Action? = none,  // the action before this one
  has_topic: Bool = false,   // it has turned to something new, with は
  melted: Int? = none,       // the bowl that butter has just been melted in
}

pub fn follow(dictionary: Dictionary, recipe: Recipe) -> Outcome {
  // Only a clause serves anything, apart from the dish that's assumed after the last of them.
  claim never uses Kitchen.serve except [Cook.act, Cook.assume_dish]
  claim never uses Kitchen.unserve except [Cook.doubt_parked_plates]
  claim never uses Cook.assume_dish except [Cook.follow_steps]

  vocabulary = Vocabulary.new(dictionary, recipe.ingredients)
  steps = recipe.steps.map(
    step => (step.number, with_storing_joined(vocabulary.sentences(dictionary, step)))
  )
  listed = ingredients.separate_parts(dictionary, recipe.ingredients, foods_named_in(steps))
  survey = Survey.new(dictionary, recipe, listed, steps)
  site = Site { step: 0, quote: listed[0].quote }
  var cook = Cook { dictionary, listed, survey, kitchen: Kitchen.new(listed), site }
  cook.follow_steps(steps)

  // Only the end shows whether what's stored whole is forgotten. If it is, the steps are followed
  // again without storing it, so that it's noted where it was.
  if cook.wholes_for_second_pass() is some(allowed) {
    storing = Storing { allowed }
    cook = Cook { dictionary, listed, survey, kitchen: Kitchen.new(listed), site, storing }
    cook.follow_steps(steps)
  }

  Outcome { kitchen: cook.kitchen, findings: cook.findings, gaps: cook.gaps }
}

fn Cook.follow_steps(edit self, steps: [StepWords]) {
  claim Cook.assume_dish.calls.size <= 1
  claim before Cook.follow_sentence(_, _) { Cook.assume_dish never called }

  for (number, sentences) in steps {
    @begin_step(number)
    for sentence in sentences { @follow_sentence(sentence) }
    @end_step()
  }

  @settle_tips()
  @settle_baths()
  @excuse_never_added()
  @doubt_parked_plates()
  @settle_products()
  @assume_dish()
}

fn Cook.begin_step(edit self, number: Int) {
  @site.step = number
  @step = CurrentStep { start_turn: @kitchen.turns }
}

// If the last sentence ended by melting butter, this one may cook in it.
fn Cook.begin_sentence(edit self) {
  melted = if @sentence.previous == :beat { @sentence.melted } else { none }
  @sentence = CurrentSentence { first_new_bowl: @kitchen.bowls.size, melted }
}

// A sentence is followed as a whole or not at all.
fn Cook.follow_sentence(edit self, sentence: [Token]) {
  claim clauses.parse never failed
    or (Cook.ask_about called
      and identical(@kitchen, old @kitchen)
      and identical(@findings, old @findings))

  (outside, brackets) = @without_brackets(sentence)
  instructions = descriptions.without_descriptions(outside)
  described = instructions.described.flat_map(
    food => brackets.nouns([food.noun]).map(noun => Described { ..food, noun })
  )
  for food in described { @excuses.described.extend(@excused_by_until(food.noun)) }
  tokens = @with_batches_named(instructions.tokens)
  written = clauses.parse(tokens) catch puzzling {
    // The question is about the sentence as it's written, with all that's in its brackets.
    whole = @with_batches_named(descriptions.without_descriptions(sentence).tokens)
    at = whole.find(tokens[puzzling.at]) else return @ask_about(tokens, puzzling.at)
    return @ask_about(whole, at)
  }

  parsed = with_packing_joined(@dictionary, written.map(clause => brackets.clause(clause)))
  @begin_sentence()
  for clause in parsed { @follow_as_meant(clause, parsed, described) }

  // A mark has to be in the list even if nothing of it moves, as in ☆以外の材料.
  for token in tokens {
    if token.word is :group(label) and marks.is_mark(label) { _ = @members(label, token.quote) }
  }
}

// Rewrites a clause as what it means at this point in the recipe, and follows that. A method whose
// name starts with `with_` only returns a clause. One that starts with `apply_` changes the cook
// too.
fn Cook.follow_as_meant(edit self, written: Clause, sentence: [Clause], described: [Described]) {
  @site.quote = written.quote

  // What 下味をつけた豚肉 or ゆでたパスタ describes has happened before the clause's own verb.
  @season_described(written, sentence)
  @record_described_baths(written)

  // This is only for a clause that's written with no target, and the next two take targets away.
  var clause = @with_spared(written)

  // The タレ of フライパンに残ったタレに has to be found before it can be taken for a purpose.
  @apply_pan_sauce(edit clause)
  @apply_purposes(edit clause)

  // This goes by which entries the nouns mean, which a purpose may have changed.
  clause = @with_seasoning(clause, sentence)

  // A bath is found by where its food is before the clause moves it, and by the water that
  // `with_draining` leaves out.
  baths = @baths_poured_by(clause)
  @record_poured(baths, clause)
  if not baths.is_empty() { clause = @with_draining(clause) }

  // The foods of まで come last, so that the rewrites above only see the nouns that were written.
  if @as_resting(clause, sentence) is some(resting) {
    @follow_resting(resting)
  } else {
    @follow_clause(@with_described(clause, described))
  }

  @record_bath(clause, sentence)
}

fn Cook.follow_clause(edit self, clause: Clause) {
  if clause.is_topical { @sentence.has_topic = true }
  if clause.is_relative {
    objects = @added_by(clause)
    if objects.is_empty() { return }

    // It only describes a noun, so the sentence is still about what it was.
    focus = @focus
    is_aside = clause.targets.any(noun => @returned_entries(noun) is not none)
    @act(Clause { ..clause, objects })
    if is_aside and @focus_bowl() is some(id) { @kitchen.set_aside(id) }
    @focus = focus
    return
  }

  if clause.is_each { @take_up_other_parts() }
  @act(clause)
  @record_plate(clause)

  // A preparation that has a target is an addition, and has used its means already.
  if clause.action == :serve or (clause.action == :prepare and clause.targets.is_empty()) {
    @add_means(clause)
  }

  if clause.is_in_advance and clause.action != :store { @keep_for_later(clause) }
  if @has_solids(@focus) { @in_hand = @focus }
  @sentence.previous = clause.action
  @storing.record_clause(clause)
  @step.is_at_start = false
}

// In 肉を切らずに塩をふる, the salt goes on the meat, if that isn't in a bowl yet.
fn Cook.with_spared(self, take clause: Clause) -> Clause {
  if clause.action is not :add | :top | :mix or not clause.targets.is_empty() { return clause }
  targets = clause.spared.filter(noun => {
    @entries_by_name(noun.thing).any(item => @kitchen.is_solid(item) and @kitchen.is_unused(item))
  })

  Clause { ..clause, targets }
}

// In 味噌をだしでのばす and ポン酢でいただく, what's named with で goes on the food.
fn Cook.add_means(edit self, clause: Clause) {
  means = clause.means.filter(
    noun => noun.thing is :food(_) | :family(_) | :group(_) | :mixture(_) and not @is_staple(noun)
  )
  if means.is_empty() or @focus.is_empty() { return }
  food = Mention.it(clause.quote)
  @act(Clause { action: :top, quote: clause.quote, objects: means, targets: [food] })
}

// Returns what a verb that describes a noun still has to add to it. 1でつぶしたバナナ only says
// when a batch was prepared, and 水で溶いた片栗粉 may have its water already.
fn Cook.added_by(self, relative: Clause) -> List<Mention> {
  relative.objects.filter(noun => not relative.targets.any(target => {
    (noun.thing is :step(_) and not @batches_named(target).is_empty()) or @is_water_of(noun, target)
  }))
}

// Many recipes stop without serving anything. Their dish is the main mixture that they end with.
fn Cook.assume_dish(edit self) {
  // One bowl is assumed at most, and none if anything is served. It has food in it if any bowl has,
  // apart from a stored leftover, which is never the dish.
  claim Kitchen.serve.calls.size <= 1
  claim before Kitchen.serve(kitchen, dish) {
    not kitchen.is_stored(dish) or (old @storing.made_ahead).has(dish)
  }

  claim before Kitchen.serve(kitchen, dish) {
    every id in 0..kitchen.bowls.size {
      every item in 0..kitchen.items.size {
        if kitchen.has(item, :bowl(id)) {
          not kitchen.is_served(id)
            and (kitchen.has_food(dish)
              or not kitchen.has_food(id)
              or (kitchen.is_stored(id) and not (old @storing.made_ahead).has(id)))
        }
      }
    }
  }

  filled = range_of(@kitchen.bowls.size).filter(id => not @kitchen.is_empty(id))
  if filled.any(id => @kitchen.bowls[id].is_served) { return }
  candidates = filled.filter(id => not @is_stored_leftover(id))
  dish = candidates.max_by(id => {
    bowl = @kitchen.bowls[id]
    (
      @kitchen.holds_food(id),
      not bowl.is_spent,
      bowl.is_stored() or not bowl.is_set_aside,
      bowl.turn,
    )
  }) else return

  // Having a food counts for most in the ranking.
  prove every id in candidates { @kitchen.has_food(dish) or not @kitchen.has_food(id) }
  @kitchen.serve(dish)
}

fn range_of(size: Size) -> List<Int> { List.filled_by(size, index => index) }

fn indexes_where(size: Size, is_wanted: fn(Int) -> Bool) -> List<Int> {
  var found = List<Int>()
  for index in 0..size {
    if is_wanted(index) { found.push(index) }
  }

  found
}
