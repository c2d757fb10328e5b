// Puts an editor's answers into the sentences that got questions.
import ./answers { Answers }
import ./dictionary { Dictionary }
import ./line { Line, Quote, Replacement }
import ./recipe { Recipe, Step }
import ./words { Span, Vocabulary }

// What's needed to find the answered wordings in one submission.
type Finder {
  dictionary: read Dictionary,
  vocabulary: Vocabulary,
  answers: read Answers,
  heading: Text,
}

// The steps keep their numbers and their lines, even if an answer such as ② now starts a line.
pub fn reword(
  dictionary: Dictionary,
  written: Recipe,
  questions: [Quote],
  answered: Answers,
  name: Str,
) -> Recipe {
  vocabulary = Vocabulary.new(dictionary, written.ingredients)
  finder = Finder { dictionary, vocabulary, answers: answered, heading: answers.heading_for(name) }
  asked_at = Set.of(questions.map(quote => quote.position()))
  Recipe { ..written, steps: written.steps.map(step => finder.reworded(step, asked_at)) }
}

fn Finder.reworded(self, take step: Step, asked_at: Set<(Int, Int)>) -> Step {
  // A sentence may go on over several lines, and its question is on only one of them.
  var questioned = Set<(Int, Int)>()
  for sentence in @vocabulary.sentences(@dictionary, step) {
    places = sentence.map(token => token.quote.position())
    if places.any(place => asked_at.has(place)) { questioned.extend(places) }
  }

  if questioned.is_empty() { return step }
  for edit passage in step.passages {
    spans = @vocabulary.spans(@dictionary, passage)
    var replacements = List<Replacement>()
    for sentence in spans.split_where(span => span.word == :stop) {
      if sentence.any(
        span => questioned.has(passage.source.quote(span.start, span.end).position())
      ) {
        replacements.append(@replacements(passage.source, sentence))
      }
    }

    passage.source = passage.source.reworded(replacements)
  }

  step
}

// Goes from left to right through as much of a sentence as is on this line.
fn Finder.replacements(self, source: Line, sentence: [Span]) -> List<Replacement> {
  limit = sentence[sentence.size - 1].end
  var replacements = List<Replacement>(), done = 0
  for span in sentence {
    for at in span.start..span.end {
      if at < done { continue }
      found = @answers.longest_at(@heading, source, at, limit) else continue
      if @is_hidden(source, found, span) { continue }
      replacements.push(found)
      done = found.end
    }
  }

  replacements
}

// Only a word that's read here can hide a wording. The 油 of 油を切り落とす isn't in 油を切り.
fn Finder.is_hidden(self, source: Line, found: Replacement, span: Span) -> Bool {
  found.end <= span.end
    and @vocabulary.is_inside_word(
      @dictionary,
      source.chars[span.start..span.end],
      found.start - span.start,
      found.end - span.start,
    )
}
