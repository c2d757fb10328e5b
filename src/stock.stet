// Where one ingredient is: how much of it is in each place.
import big { Nat }
import ./fraction { Fraction }

pub type Place = unused | bowl(Int) | discarded

// Each place's share is its units over `whole`. With one denominator, the shares are easy to add
// up.
pub type Stock { pub readonly whole: Nat, pub readonly units: Map<Place, Nat> }
  claim @whole.value() > 0
  // No food appears or vanishes.
  claim @units.values().sum(count => count.value()) == @whole.value()

pub spec fn Stock.units_at(self, place: Place) -> Int {
  if @units.get(place) is some(count) { count.value() } else { 0 }
}

pub spec fn Stock.has_unused(self, share: Fraction) -> Bool {
  share.is_ratio(@units_at(:unused), @whole.value())
}

// Whether the same share is unused as before, though it may be counted in smaller units.
pub spec fn Stock.keeps_unused(self, before: Stock) -> Bool {
  (@units_at(:unused) > 0) == (before.units_at(:unused) > 0) and every share: Fraction {
    if before.has_unused(share) { @has_unused(share) }
  }
}

pub fn Stock.new() -> Stock {
  claim result.units_at(:unused) == result.whole.value()

  var units = Map<Place, Nat>()
  units[:unused] = Nat.from_u64(1)
  Stock { whole: Nat.from_u64(1), units }
}

pub fn Stock.is_at(self, place: Place) -> Bool {
  claim result == (@units_at(place) > 0)

  @units.get(place) is some(count) and not count.is_zero()
}

// Returns each place that has some of it.
pub fn Stock.places(self) -> List<Place> {
  claim every place: Place { result.has(place) == (@units_at(place) > 0) }

  @units.keys().filter(place => @is_at(place))
}

pub fn Stock.share_at(self, place: Place) -> Fraction {
  claim result.is_ratio(@units_at(place), @whole.value())

  count = @units.get(place) else return fraction.of(0)
  fraction.ratio(count, @whole)
}

// Whether this is the stock `before`, with this part of what was in one place moved to another.
// Every unit is cut into `part.bottom()` smaller ones, so that a whole number of them moves.
pub spec fn Stock.is_moved(
  self,
  before: Stock,
  source: Place,
  target: Place,
  part: Fraction,
) -> Bool {
  @whole.value() == before.whole.value() * part.bottom()
    and @units_at(source) == before.units_at(source) * (part.bottom() - part.top())
    and @units_at(target)
      == before.units_at(target) * part.bottom() + before.units_at(source) * part.top()
    and every other: Place {
      other == source
        or other == target
        or @units_at(other) == before.units_at(other) * part.bottom()
    }
}

// Moves this part of what's in one place to another.
pub fn Stock.move(edit self, source: Place, target: Place, part: Fraction) {
  require source != target, part.numerator.compare(part.denominator) <= 0
  claim @is_moved(old self, source, target, part)
  claim if source != :unused and target != :unused { @keeps_unused(old self) }

  moved = count_at(@units, source).mul(part.numerator)
  var units = scaled(@units, part.denominator)
  kept = count_at(units, source).checked_sub(moved) else panic("a part is at most all")
  if kept.is_zero() { _ = units.swap_remove(source) } else { units[source] = kept }
  units[target] = count_at(units, target).add(moved)
  self = Stock { whole: @whole.mul(part.denominator), units }
}

fn count_at(units: Map<Place, Nat>, place: Place) -> Nat {
  if units.get(place) is some(count) { count } else { Nat.zero() }
}

fn scaled(units: Map<Place, Nat>, factor: Nat) -> Map<Place, Nat> {
  claim result.values().sum(count => count.value())
    == units.values().sum(count => count.value()) * factor.value()
  claim every place: Place { result.has(place) == units.has(place) }
  claim every place, count in units { result[place].value() == count.value() * factor.value() }

  var larger = Map<Place, Nat>()
  for place, count in units { larger[place] = count.mul(factor) }
  larger
}

test "a third, then half of the rest, then the rest are three equal shares" {
  var sugar = Stock.new()
  sugar.move(:unused, :bowl(0), fraction.of(1, 3))
  sugar.move(:unused, :bowl(1), fraction.of(1, 2))
  sugar.move(:unused, :discarded, fraction.of(1))
  expect sugar.share_at(each(Place.bowl(0), :bowl(1), :discarded)) == fraction.of(1, 3)
  expect not sugar.is_at(:unused)
}
