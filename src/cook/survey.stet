// What's gathered from the whole recipe before any step is followed, so that a cook can look ahead.
part of cook

// A step's number and its sentences.
type StepWords = (Int, List<List<Token>>)

type Survey {
  tokens: List<Token>,     // all of the steps, but for the leftovers that they store
  lines: Map<Int, Line>,   // their lines, by number
  labels: Set<Text>,       // every group that's in the list
  used_groups: Set<Text>,  // every mark that's in the steps
  used_steps: Set<Int>,    // every step that one refers to
}

fn Survey.new(
  dictionary: Dictionary,
  recipe: Recipe,
  listed: [Ingredient],
  steps: [StepWords],
) -> Survey {
  var tokens = List<Token>(), used_groups = Set<Text>(), used_steps = Set<Int>()
  for (_, sentences) in steps {
    for sentence in sentences {
      tokens.append(without_stored_leftovers(dictionary, sentence))
      for token in sentence {
        if token.word is :group(label) { used_groups.add(label) }
        if token.word is :step(number) { used_steps.add(number) }
      }
    }
  }

  passages = recipe.steps.flat_map(step => step.passages)
  Survey {
    tokens,
    lines: Map.of(passages, passage => (passage.source.number, passage.source)),
    labels: Set.of(listed.flat_map(ingredient => ingredient.groups)),
    used_groups,
    used_steps,
  }
}

fn foods_named_in(steps: [StepWords]) -> Set<Text> {
  var foods = Set<Text>()
  for (_, sentences) in steps {
    for sentence in sentences {
      for token in sentence {
        if token.word is :known(:food(name)) { foods.add(name) }
      }
    }
  }

  foods
}

// Returns the wording after the verb that's being followed.
fn Cook.later_tokens(self) -> [Token] { @tokens_after(@site.quote) }

fn Cook.tokens_after(self, quote: Quote) -> [Token] {
  @survey.tokens[@survey.tokens.partition_point(token => not quote.precedes(token.quote))..]
}

// Whether the wording after this verb has the name or the mark of any of these.
fn Cook.is_named_later(self, items: [Int]) -> Bool { @is_named_in(@later_tokens(), items) }

fn Cook.is_named_in(self, tokens: [Token], items: [Int]) -> Bool {
  names = Set.of(items.map(item => @kitchen.items[item].ingredient.name))
  labels = Set.of(items.flat_map(item => @kitchen.items[item].ingredient.groups))
  tokens.any(token => match token.word {
    :known(:food(name)) => names.has(name)
    :known(:family(name)) => @dictionary.families[name].members.any(food => names.has(food))
    :group(label) => labels.has(label)
    else => false
  })
}
