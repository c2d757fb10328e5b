// A sauce that has gone into a pan, which a step may name again without asking for more of it.
part of cook

// Leaves out a sauce and its food if 絡める finds them together already.
fn Cook.still_to_coat(self, clause: Clause, sources: [Source], target: Int) -> List<Source> {
  present = (clause.objects + clause.means + clause.targets).filter(noun => {
    own = sources.filter(source => source.referent.mention.quote == noun.quote)
    is_sauce(noun) and noun.extent == :unsaid and own.all(source => source.bowl() == target)
  })

  if present.is_empty() or not @kitchen.has_solids(target) { return sources }
  sources.filter(source => {
    is_sauce_or_food = present.any(noun => noun.quote == source.referent.mention.quote)
      or (not is_sauce(source.referent.mention) and @has_solids([source.referent]))
    source.bowl() != target or not is_sauce_or_food
  })
}

// In フライパンに残ったタレ, the pan is where the sauce is, and not where it goes. This has the
// noun mean that pan, and may give the pan the sauce's name.
fn Cook.apply_pan_sauce(edit self, edit clause: Clause) {
  sauce = (clause.objects + clause.means + clause.targets).first_where(
    noun => is_sauce(noun) and noun.left_in is not none
  ) else return
  vessel = sauce.left_in else panic("the sauce has a vessel")
  if not @dictionary.pans.has(vessel) { return }
  items = @sauce_items(sauce)
  pan = @kitchen.latest(id => {
    bowl = @kitchen.bowls[id]
    @kitchen.has_been_pan(id)
      and (bowl.vessel is none or bowl.vessel == vessel)
      and bowl.arrivals.any(item => items.has(item))
  }) else return

  // If some was kept back, フライパンに残ったタレを加える adds that to the pan.
  has_food = @kitchen.bowls[pan].is_pan
    and @kitchen.contents(pan).any(item => @kitchen.is_solid(item) and not items.has(item))
  goes_in_pan = clause.targets.size == 1
    and clause.objects.has(sauce)
    and (clause.action is :put | :add or (clause.action == :top and has_food))
  is_some_kept = items.any(item => @is_kept_back(item, items))
  if goes_in_pan and is_some_kept { return }

  // If it's boiled down or added to with the food out, it's what a later タレ means.
  is_worked_on = clause.action is :cook | :mix or clause.targets.has(sauce)
  is_alone = @kitchen.bowls[pan].is_pan and not has_food and not @kitchen.is_empty(pan)
  if is_worked_on and is_alone and not is_some_kept {
    (:group(name) | :mixture(name)) = sauce.thing else panic("the noun is a sauce")
    @kitchen.set_name(pan, name)
  }

  in_pan = Mention { ..sauce, thing: :pan_sauce(pan, has_food) }
  clause.objects = replaced(clause.objects, sauce, in_pan)
  clause.means = replaced(clause.means, sauce, in_pan)
  clause.targets = replaced(clause.targets, sauce, in_pan)
  clause.targets.retain(noun => noun.thing != :vessel(vessel))
}

fn replaced(nouns: [Mention], written: Mention, meant: Mention) -> List<Mention> {
  nouns.map(noun => if noun == written { meant } else { noun })
}

// A sauce that no list or step has named may be of any seasonings.
fn Cook.sauce_items(self, sauce: Mention) -> List<Int> {
  :mixture(name) = sauce.thing else return @entries_by_name(sauce.thing)
  id = @bowl_named(name) else return @entries_by_name(:seasonings)
  @kitchen.bowls[id].arrivals.filter(item => not @kitchen.is_solid(item))
}

fn Cook.is_kept_back(self, item: Int, sauce: [Int]) -> Bool {
  @kitchen.is_unused(item)
    or @kitchen.holders(item).any(id => not @kitchen.has_been_pan(id) and @holds_only(id, sauce))
}

// Sauce is only followed by itself once the food is out. If it went along with the food, or is
// still around it, there's nothing more to move.
fn Cook.resolve_pan_sauce(
  self,
  noun: Mention,
  pan: Int,
  has_food: Bool,
  action: Action?,
) -> List<Referent> {
  is_moved = action is some(:put | :add | :top | :serve | :set_aside | :drain | :discard | :store)
  if not @kitchen.bowls[pan].is_pan or @kitchen.is_empty(pan) or (has_food and is_moved) {
    return []
  }

  extent: Extent = if takes_all(noun) { :unsaid } else { noun.extent }
  refer_to_bowls(Mention { ..Mention.it(noun.quote), extent }, [pan])
}
