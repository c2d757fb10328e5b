// Describes how the checker read the steps, so that an editor can see why it left a note.
import ./kitchen { Kitchen, Move }
import ./line { Quote }

// Returns a line for each action and each place that it moves things to.
pub fn describe(kitchen: Kitchen) -> List<(Quote, Text)> {
  var lines = List<(Quote, Text)>()
  for moves in kitchen.moves.chunks_by(move => (move.site.quote, move.target)) {
    first = moves[0]
    foods = moves.map(move => describe_share(kitchen, move)).join(", ")
    lines.push(
      (first.site.quote, "step {first.site.step}: {foods} -> {describe_place(kitchen, first)}")
    )
  }

  lines
}

fn describe_share(kitchen: Kitchen, move: Move) -> Text {
  name = kitchen.names([move.item])
  if move.share.is_one() { return name }
  if kitchen.items[move.item].is_inexact { "some {name}" } else { "{move.share} of {name}" }
}

fn describe_place(kitchen: Kitchen, move: Move) -> Text {
  :bowl(id) = move.target else return "discarded"
  label = "{move.vessel else "mixture"} #{id + 1}"
  if kitchen.bowls[id].is_served { "{label} (the dish)" } else { label }
}
