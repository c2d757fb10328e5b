// The ingredients of a recipe and the bowls that hold them, at one moment.
import ./dictionary { FoodKind }
import ./fraction { Fraction }
import ./ingredients { Ingredient }
import ./line { Quote }
import ./stock { Place, Stock }

// Where in the steps something happened.
pub data Site { step: Int, quote: Quote }

pub type Dip =
  | undipped
  | dipped(bowl: Int)  // it was dipped, soaked or coated there
  | coating            // another food was dipped in it

pub data Item {
  ingredient: Ingredient,
  stock: Stock,
  last_draw: Site? = none,  // when some was last taken from what's unused
  last_use: Site? = none,   // that, or when it was last added as part of a mixture
  preparation: Site? = none,
  dip: Dip = :undipped,
  has_coated: Bool = false,  // it has been a coating, whatever it is now
  is_loose: Bool = false,    // a step may have used less of it than we took it to
  is_carried: Bool = false,  // it went along with a food, as a marinade may or may not
  is_inexact: Bool = false,  // a step didn't say how much it used, so the shares are only a guess
  is_excused: Bool = false,  // the wording may explain why some of it is still unused
}

// What a verb that stores has done to a bowl, if no step has worked on it since.
pub type Storage =
  | unstored
  | stored     // it's for another day, so it needn't reach the dish
  | abandoned  // no step will use it, so it's left in its pan, to be noted as forgotten there

// Anything that holds a mixture: a bowl, a pan, a plate or just a heap on the counter.
pub data Bowl {
  last_touch: Site,
  turn: Int = 0,  // which bowl was touched more recently
  vessel: Text? = none,
  name: Text? = none,
  arrivals: List<Int> = [],         // every item that has ever been in it, in order
  stirred_arrivals: Int = 0,        // how many of those had come when it was last stirred
  left: Fraction = fraction.of(1),  // how much of the mixture hasn't been taken out
  moved_to: Int? = none,            // the empty bowl that all of it was poured into
  is_pan: Bool = false,
  was_pan: Bool = false,  // it has been taken out of its pan
  is_stirred: Bool = false,
  is_served: Bool = false,
  // only 皿に移す has served it, and nothing has gone on or come off since
  is_parked: Bool = false,
  is_set_aside: Bool = false,
  storage: Storage = :unstored,
  is_spent: Bool = false,  // it holds only the water, oil or marinade that a food was taken out of
  has_juices: Bool = false,  // a food has been taken out of it, so it's what 煮汁 means
  is_doubtful: Bool = false,  // the wording may mean that it went on with another mixture
}

pub fn Bowl.is_stored(self) -> Bool { @storage == :stored }

// One ingredient's part in an action. `share` is a fraction of the listed amount.
pub data Move { site: Site, item: Int, share: Fraction, target: Place, vessel: Text? }

// Only this module can change a kitchen.
pub type Kitchen {
  pub readonly items: List<Item>,
  pub readonly bowls: List<Bowl> = [],
  pub readonly moves: List<Move> = [],
  pub readonly stored_at: Map<Int, Site> = Map(),  // the verb that made each bowl to store in
  pub readonly turns: Int = 0,
}
  // A bowl knows all that's in it, so nothing is passed over when it's poured or drained.
  claim every item in 0..@items.size {
    every id: Int {
      if @items[item].stock.units_at(:bowl(id)) > 0 {
        0 <= id < @bowls.size and @bowls[id].arrivals.has(item)
      }
    }
  }
  claim every bowl in @bowls { bowl.arrivals.all_distinct(item => item) }
  // A spent bowl hides no food, apart from one that another was dipped in.
  claim every item in 0..@items.size {
    every id in 0..@bowls.size {
      if @bowls[id].is_spent and @items[item].stock.units_at(:bowl(id)) > 0 {
        @items[item].ingredient.kind is :seasoning | :staple or @items[item].has_coated
      }
    }
  }
  claim every item in @items { item.dip != :coating or item.has_coated }
  // A bowl only becomes spent when a food is taken out of it, and not if something new has gone in.
  claim every method except [pick, leave_vessel] {
    every id: Int {
      if @is_spent(id) { (old self).is_spent(id) }
    }
  }
  claim every method {
    every id in 0..(old self).bowls.size {
      every item in 0..@items.size {
        if @is_spent(id) and @has(item, :bowl(id)) { (old self).has(item, :bowl(id)) }
      }
    }
  }
  // Only these two change what's served. The claims in cook/ say when they may be called.
  claim every method except [serve, unserve] {
    every id: Int { @is_served(id) == (old self).is_served(id) }
  }
  // Only a move of one item draws on what's unused.
  claim every method except [move] { @keeps_unused(old self) }

pub spec fn Kitchen.keeps_unused(self, before: Kitchen) -> Bool {
  @items.size >= before.items.size and every item in 0..before.items.size {
    @items[item].stock.keeps_unused(before.items[item].stock)
  }
}

pub spec fn Kitchen.is_spent(self, id: Int) -> Bool {
  0 <= id < @bowls.size and @bowls[id].is_spent
}

pub spec fn Kitchen.is_served(self, id: Int) -> Bool {
  0 <= id < @bowls.size and @bowls[id].is_served
}

pub spec fn Kitchen.is_stored(self, id: Int) -> Bool {
  0 <= id < @bowls.size and @bowls[id].storage == :stored
}

pub spec fn Kitchen.has(self, item: Int, place: Place) -> Bool {
  0 <= item < @items.size and @items[item].stock.units_at(place) > 0
}

pub spec fn Kitchen.has_food(self, id: Int) -> Bool {
  any item in 0..@items.size {
    @items[item].ingredient.kind == :food and @has(item, :bowl(id))
  }
}

// Whether each item is still the same kind of food, and is dipped and carried as it was.
pub spec fn Kitchen.has_same_items(self, before: Kitchen) -> Bool {
  @items.size == before.items.size and every item in 0..@items.size {
    @items[item].ingredient.kind == before.items[item].ingredient.kind
      and @items[item].dip == before.items[item].dip
      and @items[item].is_carried == before.items[item].is_carried
  }
}

pub fn Kitchen.new(listed: [Ingredient]) -> Kitchen {
  Kitchen { items: listed.map(ingredient => Item { ingredient, stock: Stock.new() }) }
}

pub fn Kitchen.kind(self, item: Int) -> FoodKind { @items[item].ingredient.kind }
pub fn Kitchen.is_food(self, item: Int) -> Bool { @kind(item) == :food }
pub fn Kitchen.is_solid(self, item: Int) -> Bool { @kind(item) is :food | :steeped }
pub fn Kitchen.is_unused(self, item: Int) -> Bool { @items[item].stock.is_at(:unused) }

// Whether no step has taken any of an item, though one may have cut or washed it.
pub fn Kitchen.is_untouched(self, item: Int) -> Bool { @items[item].last_draw is none }

pub fn Kitchen.holds(self, bowl: Int, item: Int) -> Bool { @items[item].stock.is_at(:bowl(bowl)) }

pub fn Kitchen.contents(self, bowl: Int) -> List<Int> {
  claim every item: Int { result.has(item) == @has(item, :bowl(bowl)) }
  claim result.all_distinct(item => item)

  @bowls[bowl].arrivals.filter(item => @holds(bowl, item))
}

pub fn Kitchen.is_empty(self, bowl: Int) -> Bool {
  claim result == every item in 0..@items.size { not @has(item, :bowl(bowl)) }

  not @bowls[bowl].arrivals.any(item => @holds(bowl, item))
}

// Unlike `has_solids`, this leaves out what's only steeped.
pub fn Kitchen.holds_food(self, bowl: Int) -> Bool {
  claim result == @has_food(bowl)

  @contents(bowl).any(item => @is_food(item))
}

pub fn Kitchen.has_solids(self, bowl: Int) -> Bool {
  @bowls[bowl].arrivals.any(item => @is_solid(item) and @holds(bowl, item))
}

// Whether this food is still in the bowl that it was dipped in.
pub fn Kitchen.is_in_dip(self, item: Int, bowl: Int) -> Bool {
  @items[item].dip == :dipped(bowl) and not (@bowls[bowl].is_pan or @bowls[bowl].is_served)
}

// A bowl that has been emptied is never filled again, so that it still says what it once held.
pub fn Kitchen.is_in_use(self, bowl: Int) -> Bool {
  @bowls[bowl].arrivals.is_empty() or not @is_empty(bowl)
}

pub fn Kitchen.has_been_pan(self, bowl: Int) -> Bool { @bowls[bowl].is_pan or @bowls[bowl].was_pan }

pub fn Kitchen.has_been_in_pan(self, item: Int) -> Bool {
  @latest(id => @has_been_pan(id) and @bowls[id].arrivals.has(item)) is not none
}

// Returns the bowls that have some of an item.
pub fn Kitchen.holders(self, item: Int) -> List<Int> {
  @items[item].stock.places().filter_map(place => if place is :bowl(id) { id } else { none })
}

pub fn Kitchen.names(self, items: [Int]) -> Text {
  items.map(item => @items[item].ingredient.quote.text).join("、")
}

// Returns the most recently touched of the bowls that pass the test.
pub fn Kitchen.latest(self, is_wanted: fn(Int) -> Bool) -> Int? {
  var found: Int? = none
  for id in reverse 0..@bowls.size {
    if found is some(best) and @bowls[best].turn >= @bowls[id].turn { continue }
    if is_wanted(id) { found = id }
  }

  found
}

pub fn Kitchen.touch(edit self, bowl: Int, site: Site) {
  @turns += 1
  @bowls[bowl].turn = @turns
  @bowls[bowl].last_touch = site
}

pub fn Kitchen.add_item(edit self, ingredient: Ingredient) -> Int {
  @items.push(Item { ingredient, stock: Stock.new() })
  @items.size - 1
}

pub fn Kitchen.add_bowl(edit self, site: Site) -> Int {
  @bowls.push(Bowl { last_touch: site })
  @touch(@bowls.size - 1, site)
  @bowls.size - 1
}

pub fn Kitchen.prepare(edit self, item: Int, site: Site) { @items[item].preparation = site }
pub fn Kitchen.loosen(edit self, item: Int) { @items[item].is_loose = true }
pub fn Kitchen.mark_carried(edit self, item: Int) { @items[item].is_carried = true }
pub fn Kitchen.mark_inexact(edit self, item: Int) { @items[item].is_inexact = true }
pub fn Kitchen.excuse(edit self, item: Int) { @items[item].is_excused = true }

pub fn Kitchen.set_dip(edit self, item: Int, dip: Dip) {
  @items[item].dip = dip
  if dip == :coating { @items[item].has_coated = true }
}

pub fn Kitchen.serve(edit self, bowl: Int) {
  claim every id: Int { @is_served(id) == (id == bowl or (old self).is_served(id)) }

  @bowls[bowl].is_served = true
  @bowls[bowl].is_parked = false
}

// What seemed to be served may only have been set aside.
pub fn Kitchen.unserve(edit self, bowl: Int) {
  claim every id: Int { @is_served(id) == (id != bowl and (old self).is_served(id)) }
  claim @bowls[bowl].is_doubtful

  @bowls[bowl].is_served = false
  @bowls[bowl].is_set_aside = true
  @bowls[bowl].is_doubtful = true
}

pub fn Kitchen.set_name(edit self, bowl: Int, name: Text) { @bowls[bowl].name = name }
pub fn Kitchen.set_aside(edit self, bowl: Int) { @bowls[bowl].is_set_aside = true }
pub fn Kitchen.abandon(edit self, bowl: Int) { @bowls[bowl].storage = :abandoned }
pub fn Kitchen.park(edit self, bowl: Int) { @bowls[bowl].is_parked = true }
pub fn Kitchen.doubt(edit self, bowl: Int) { @bowls[bowl].is_doubtful = true }
pub fn Kitchen.heat(edit self, bowl: Int) { @bowls[bowl].is_pan = true }
pub fn Kitchen.take_off_heat(edit self, bowl: Int) { @bowls[bowl].is_pan = false }

pub fn Kitchen.store(edit self, bowl: Int, site: Site) {
  @bowls[bowl].is_set_aside = true
  @bowls[bowl].storage = :stored
  @stored_at[bowl] = site
}

pub fn Kitchen.take_up(edit self, bowl: Int) {
  @bowls[bowl].is_set_aside = false
  @bowls[bowl].storage = :unstored
}

pub fn Kitchen.set_vessel(edit self, bowl: Int, vessel: Text, is_pan: Bool) {
  @bowls[bowl].vessel = vessel
  @bowls[bowl].is_pan = is_pan
}

pub fn Kitchen.stir(edit self, bowl: Int) {
  @bowls[bowl].is_stirred = true
  @bowls[bowl].stirred_arrivals = @bowls[bowl].arrivals.size
}

// What seemed to be beaten in this bowl turns out to have been melted in a pan.
pub fn Kitchen.melt_in_pan(edit self, bowl: Int) {
  @bowls[bowl].is_pan = true
  @bowls[bowl].is_stirred = false
}

// Moves this part of what there is of an item in one place to another.
pub fn Kitchen.move(
  edit self,
  item: Int,
  source: Place,
  target: Place,
  part: Fraction,
  site: Site,
) {
  require target != :unused
  claim @has_same_items(old self) and @bowls.size == old @bowls.size
  claim @items[item].stock.is_moved((old @items)[item].stock, source, target, part)
  claim source == :unused or @items[item].stock.keeps_unused((old @items)[item].stock)
  claim every other in 0..@items.size {
    other == item or identical(@items[other], (old @items)[other])
  }

  // Whatever is added to a spent bowl is noticed again.
  claim every id: Int {
    @is_spent(id) == ((old self).is_spent(id) and target != :bowl(id))
  }

  share = @items[item].stock.share_at(source).times(part)
  vessel = if target is :bowl(id) { @bowls[id].vessel } else { none }
  @moves.push(Move { site, item, share, target, vessel })
  if source == :unused {
    @items[item].last_draw = site
    @items[item].last_use = site
  }

  // allow(slow-guard): it only compares a fraction's two numbers.
  @items[item].stock.move(source, target, part)
  if source is :bowl(id) { @bowls[id].is_parked = false }
  if target is :bowl(id) {
    edit bowl = @bowls[id]
    bowl.arrivals.push_unique(item)
    bowl.left = fraction.of(1)
    bowl.is_spent = false
    if bowl.is_stored() { bowl.storage = :unstored }
    bowl.is_parked = false
  }
}

// Moves this part of everything in a bowl.
pub fn Kitchen.pour(edit self, source: Int, target: Place, part: Fraction, site: Site) {
  claim @has_same_items(old self) and @bowls.size == old @bowls.size
  claim every item in 0..@items.size {
    if (old self).has(item, :bowl(source)) {
      @items[item].stock.is_moved((old @items)[item].stock, :bowl(source), target, part)
    } else {
      identical(@items[item].stock, (old @items)[item].stock)
    }
  }

  if part.is_one() and target is :bowl(id) and @is_empty(id) {
    // It's the same mixture in a new place.
    @bowls[source].moved_to = id
    @bowls[id].moved_to = none
    @bowls[id].is_stirred = @bowls[source].is_stirred
    if @bowls[source].name is not none { @bowls[id].name = @bowls[source].name.take() }
  } else {
    for item in @contents(source) { @items[item].last_use = site }
  }

  contents = @contents(source)
  for at, item in contents {
    invariant every other in 0..@items.size {
      if contents[..at].has(other) {
        @items[other].stock.is_moved((old @items)[other].stock, :bowl(source), target, part)
      } else {
        identical(@items[other].stock, (old @items)[other].stock)
      }
    }

    @move(item, :bowl(source), target, part, site)
  }

  @bowls[source].left = @bowls[source].left.times(part.complement())
}

// Moves this part of one item from among the others in a bowl.
pub fn Kitchen.pick(edit self, item: Int, source: Int, target: Place, part: Fraction, site: Site) {
  claim every id: Int {
    if @is_spent(id) and not (old self).is_spent(id) {
      id == source and (@kind(item) == :food or @items[item].dip == :dipped(id))
    }
  }

  @move(item, :bowl(source), target, part, site)
  is_marinade = @is_in_dip(item, source)
    and @contents(source).all(other => not @is_solid(other) or @items[other].dip == :coating)
  if is_marinade or (@is_food(item) and not @has_solids(source)) {
    @bowls[source].is_spent = true
    @bowls[source].has_juices = true
  }
}

// Moves all that's in a bowl, apart from the foods and what they carry.
pub fn Kitchen.move_liquid(edit self, source: Int, target: Place, site: Site) {
  claim @has_same_items(old self) and @bowls.size == old @bowls.size
  claim every item in 0..@items.size {
    if @items[item].ingredient.kind is :food | :steeped {
      identical(@items[item], (old @items)[item])
    }
  }

  // All of the liquid goes, and none is left behind to be called forgotten.
  claim every item in 0..@items.size {
    if (old self).has(item, :bowl(source))
        and @items[item].ingredient.kind is :seasoning | :staple
        and not @items[item].is_carried {
      not @has(item, :bowl(source)) and @has(item, target)
    }
  }

  has_solids = @has_solids(source)
  contents = @contents(source)
  for at, item in contents {
    invariant @has_same_items(old self) and @bowls.size == old @bowls.size
    invariant every other in 0..@items.size {
      if not contents[..at].has(other) or @items[other].ingredient.kind is :food | :steeped {
        identical(@items[other], (old @items)[other])
      } else {
        @items[other].is_carried or (not @has(other, :bowl(source)) and @has(other, target))
      }
    }

    stays = @is_solid(item) or (has_solids and @items[item].is_carried)
    if not stays { @move(item, :bowl(source), target, fraction.of(1), site) }
  }
}

// Takes a mixture out of its vessel. The mixture keeps its identity, so that a step's number still
// finds it, and the vessel becomes a new bowl that cooking goes on in.
pub fn Kitchen.leave_vessel(edit self, mixture: Int, leaves_liquid: Bool, site: Site) {
  require @has_solids(mixture)

  // Only the vessel that it leaves becomes spent.
  claim every id: Int {
    if @is_spent(id) { (old self).is_spent(id) or id == old @bowls.size }
  }

  edit taken_out = @bowls[mixture]
  vessel = taken_out.vessel.take()
  is_pan = replace(edit taken_out.is_pan, false)
  if is_pan { taken_out.was_pan = true }

  id = @add_bowl(site)
  if leaves_liquid { @move_liquid(mixture, :bowl(id), site) }
  edit emptied = @bowls[id]
  emptied.vessel = vessel
  emptied.is_pan = is_pan
  emptied.is_set_aside = not is_pan
  emptied.is_spent = true
  emptied.has_juices = true
}

// Some of an item that hasn't reached the dish.
pub data Leftover { item: Int, place: Place }

// Whether it's fine for an item to end the recipe in this place.
fn Kitchen.is_final(self, item: Int, place: Place) -> Bool {
  match place {
    :unused => false
    :discarded => true
    :bowl(id) => @bowls[id].is_served
      or @bowls[id].is_spent
      or @bowls[id].is_stored()
      or @kind(item) == :staple
      or (@kind(item) == :steeped and @bowls[id].is_set_aside)
  }
}

pub fn Kitchen.leftovers(self) -> List<Leftover> {
  // What's drained, discarded, served or stored is never called forgotten, and nor is what isn't
  // there.
  claim every leftover in result {
    leftover.place != :discarded
      and not (leftover.place is :bowl(id) and 0 <= id < @bowls.size and @bowls[id].is_served)
      and not (leftover.place is :bowl(id) and @is_stored(id))
      and 0 <= leftover.item < @items.size
      and @items[leftover.item].stock.units_at(leftover.place) > 0
  }

  // Exactly the shares that are left over are listed, however small.
  claim every leftover in result { @is_leftover(leftover.item, leftover.place) }
  claim every item in 0..@items.size {
    every place: Place {
      if @is_leftover(item, place) { result.has(Leftover { item, place }) }
    }
  }

  var found = List<Leftover>()
  for item in 0..@items.size { found.append(@leftovers_of(item)) }

  found
}

// Whether some of an item is in a place where the recipe mustn't leave it.
pub spec fn Kitchen.is_leftover(self, item: Int, place: Place) -> Bool {
  0 <= item < @items.size and @items[item].stock.units_at(place) > 0 and match place {
    :unused => true
    :discarded => false
    :bowl(id) => 0 <= id < @bowls.size
      and not @bowls[id].is_served
      and not @bowls[id].is_spent
      and @bowls[id].storage != :stored
      and match @items[item].ingredient.kind {
        :food | :seasoning => true
        :steeped => not @bowls[id].is_set_aside
        :staple => false
      }
  }
}

fn Kitchen.leftovers_of(self, item: Int) -> List<Leftover> {
  require 0 <= item < @items.size
  claim every leftover in result { @is_leftover(leftover.item, leftover.place) }
  claim every place: Place {
    if @is_leftover(item, place) { result.has(Leftover { item, place }) }
  }

  places = @items[item].stock.places()
  var found = List<Leftover>()
  for at, place in places {
    invariant every done in places[..at] {
      if @is_leftover(item, done) { found.has(Leftover { item, place: done }) }
    }

    if not @is_final(item, place) { found.push(Leftover { item, place }) }
  }

  found
}
