import ./samples

const site = Site { step: 1, quote: line.Line.new(1, "混ぜる").quote(0, 3) }

fn kitchen_with(listed: Str, bowls: Int) -> Kitchen {
  var kitchen = Kitchen.new(ingredients.read_list(samples.full_dictionary, line.split(listed)))
  for _ in 0..bowls { _ = kitchen.add_bowl(site) }
  kitchen
}

test "pouring part of a bowl takes that part of everything in it" {
  var kitchen = kitchen_with("卵\n砂糖", bowls: 2)
  kitchen.move(0, :unused, :bowl(0), fraction.of(1), site)
  kitchen.move(1, :unused, :bowl(0), fraction.of(1, 2), site)
  kitchen.pour(0, :bowl(1), fraction.of(1, 3), site)
  expect kitchen.items[0].stock.share_at(:bowl(1)) == fraction.of(1, 3)
  expect kitchen.items[1].stock.share_at(:bowl(1)) == fraction.of(1, 6)
  expect kitchen.bowls[0].left == fraction.of(2, 3)
}

test "leftovers are what's unused or in a bowl, and not what's served or discarded" {
  var kitchen = kitchen_with("卵\n砂糖\n塩\n酢\n水", bowls: 2)
  kitchen.serve(0)
  kitchen.move(0, :unused, :bowl(0), fraction.of(1), site)
  kitchen.move(1, :unused, :bowl(1), fraction.of(1), site)
  kitchen.move(2, :unused, :discarded, fraction.of(1), site)
  kitchen.move(4, :unused, :bowl(1), fraction.of(1), site)
  expect kitchen.leftovers()
    == [Leftover { item: 1, place: :bowl(1) }, Leftover { item: 3, place: :unused }]
}
