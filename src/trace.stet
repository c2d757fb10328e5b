// Describes how the checker read the steps, so that an editor can see why it left a note.
import ./kitchen { Kitchen, Move }
import ./line { Quote }

// Returns a line for each action and each place that it moves things to.
pub fn describe(kitchen: Kitchen) -> List<(Quote, Text)> {
  // A bowl that's only stored has no number.
  var numbers = List<Int>()
  for bowl in kitchen.bowls {
    numbers.push((numbers.last() else 0) + if bowl.is_stored() { 0 } else { 1 })
  }

  var lines = List<(Quote, Text)>()
  for moves in kitchen.moves.chunks_by(
    move => (move.site.quote, describe_place(kitchen, numbers, move))
  ) {
    first = moves[0]
    foods = moves.map(move => describe_share(kitchen, move)).join(", ")
    place = describe_place(kitchen, numbers, first)
    lines.push((first.site.quote, "step {first.site.step}: {foods} -> {place}"))
  }

  lines
}

fn describe_share(kitchen: Kitchen, move: Move) -> Text {
  name = kitchen.names([move.item])
  if move.share.is_one() { return name }
  if kitchen.items[move.item].is_inexact { "some {name}" } else { "{move.share} of {name}" }
}

fn describe_place(kitchen: Kitchen, numbers: [Int], move: Move) -> Text {
  :bowl(id) = move.target else return "discarded"
  if kitchen.stored_at.get(id) == move.site { return "stored" }
  label = "{move.vessel else "mixture"} #{numbers[id]}"
  if kitchen.bowls[id].is_served { "{label} (the dish)" } else { label }
}
