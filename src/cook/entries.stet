// The ingredients that a noun may stand for, wherever they are by now. Unlike `resolve`, these
// change nothing and ask nothing, so they're for deciding what a wording means.
//
// The `entries_` methods find entries of the list that the noun names itself, so they find none for
// ① or タレ. The `items_` methods look into the bowls too, and so find what's in such a mixture.
part of cook

// Goes by the bare name or mark. 野菜 means the unmarked vegetables if there are any, and 材料 all.
fn Cook.entries_by_name(self, thing: Thing) -> List<Int> {
  match thing {
    :food(name) | :family(name) => lookup.candidates(@dictionary, @listed, name, name).items
    :group(label) => lookup.members(@listed, label)
    :seasonings => indexes_where(@listed.size, item => not @kitchen.is_solid(item))
    :everything => range_of(@listed.size)
    else => []
  }
}

// Goes by the whole noun, so ★の and ①の narrow it. 材料, 調味料 and 塩(分量外) name no entry.
fn Cook.entries_by_noun(self, noun: Mention) -> List<Int> {
  if noun.is_unlisted or noun.thing is :everything | :seasonings { return [] }
  @owned_by(noun, @entries_by_name(noun.thing))
}

// Returns each entry that a food or a family may mean, even one that its bare name wouldn't.
fn Cook.entries_even_if_marked(self, noun: Mention) -> List<Int> {
  (:food(name) | :family(name)) = noun.thing else return []
  spelling = line.normalize(noun.quote.text)
  likely = lookup.candidates(@dictionary, @listed, name, spelling).items
  Set.of(likely + lookup.family_entries(@dictionary, @listed, name, spelling)).keys()
}

// Returns what a noun before 以外 leaves out.
fn Cook.entries_excepted(self, noun: Mention) -> List<Int> {
  @handled_entries(noun) else @entries_by_name(noun.thing)
}

// Narrows the entries for ★の砂糖 to those that are marked ★, and for ①の砂糖 to those that step 1
// handled, if any is.
fn Cook.owned_by(self, noun: Mention, items: [Int]) -> List<Int> {
  if @handled_entries(noun) is some(handled) { return handled }
  some(:group(label)) = noun.owner else return items
  owned = items.filter(item => @listed[item].groups.has(label))
  if owned.is_empty() { items } else { owned }
}

// Returns the entries that a noun may mean, or that have gone into the mixture that it means.
fn Cook.items_making_up(self, noun: Mention) -> List<Int> {
  match noun.thing {
    :food(_) | :family(_) => @entries_even_if_marked(noun)
    :step(number) => @earlier.handled.get(number)?.keys() else []
    :mixture(name) | :group(name) if @bowl_named(name) is some(id) => @kitchen.bowls[id].arrivals
    else => @entries_by_name(noun.thing)
  }
}

// Returns the ingredients that would move if this thing did, as the salt that's on pork would.
fn Cook.items_moving_with(self, thing: Thing) -> List<Int> {
  stuffs = match thing {
    :step(number) => @earlier.results.get(number) else return []
    :mixture(name) => [Stuff.bowl(@bowl_named(name) else return [])]
    :everything | :seasonings => return []
    else => @entries_by_name(thing).map(item => Stuff.item(item))
  }

  stuffs.flat_map(stuff => match stuff {
    :bowl(id) => @kitchen.bowls[id].arrivals
    :item(item) if @kitchen.is_solid(item) =>
      [item] + @kitchen.holders(item).flat_map(id => @kitchen.contents(id))
    :item(item) => [item]
  })
}

// Returns this item, and any others that the same entry of the list has been separated into.
fn Cook.parts_of_entry(self, item: Int) -> List<Int> {
  own = @kitchen.items[item].ingredient.quote.position()
  indexes_where(
    @kitchen.items.size,
    other => @kitchen.items[other].ingredient.quote.position() == own,
  )
}

// Whether the noun may mean an unused entry that isn't in this group.
fn Cook.has_unused_outside(self, noun: Mention, label: Text) -> Bool {
  @entries_by_noun(noun)
    .any(item => not @listed[item].groups.has(label) and @kitchen.is_unused(item))
}
