// A name may stand for several entries. ①の野菜 and 野菜を戻す mean just those that earlier steps
// have worked on.
part of cook

type EarlierSteps {
  results: Map<Int, List<Stuff>> = Map(),  // what each finished step left behind
  handled: Map<Int, Set<Int>> = Map(),  // the items in that, for each step that another refers to
}

fn Cook.record_handled(edit self) {
  if not @survey.used_steps.has(@site.step) { return }
  items = @unstored_if_any(@earlier.results[@site.step]).flat_map(stuff => match stuff {
    :item(item) => [item]
    :bowl(id) => @kitchen.contents(id)
  })

  @earlier.handled[@site.step] = Set.of(items)
}

// Returns the entries of ①の野菜 that step 1 handled, if there are any.
fn Cook.handled_entries(self, noun: Mention) -> List<Int>? {
  some(:step(number)) = noun.owner else return none
  handled = try @earlier.handled.get(number)
  items = @entries_even_if_marked(noun).filter(item => handled.has(item))
  if items.is_empty() { none } else { items }
}

// Returns the entries of 野菜を戻す that are set aside, if there are any.
fn Cook.returned_entries(self, noun: Mention) -> List<Int>? {
  if not noun.is_returned or @has_one_entry(noun) { return none }
  items = @owned_by(noun, @entries_even_if_marked(noun)).filter(item => @is_set_aside(item))
  if items.is_empty() { none } else { items }
}

// Like `handled_entries`, but without what step 1 only cut and another step has added since.
fn Cook.waiting_entries(self, noun: Mention) -> List<Int>? {
  some(:step(number)) = noun.owner else return none
  handled = try @handled_entries(noun)
  if @has_one_entry(noun) { return none }
  waiting = handled.filter(item => {
    @kitchen.is_unused(item) or @is_set_aside(item) or not @earlier.results[number].has(:item(item))
  })

  if waiting.is_empty() { handled } else { waiting }
}

fn Cook.has_one_entry(self, noun: Mention) -> Bool {
  noun.thing is :food(_) and @entries_even_if_marked(noun).size == 1
}

// Resolves a noun that has ①の or 戻す, if that chooses among its entries.
fn Cook.resolve_earlier(self, noun: Mention, found: lookup.Candidates) -> List<Referent>? {
  var items = try (@returned_entries(noun) else @waiting_entries(noun))
  earlier = Mention { ..loosened(noun, found.is_loose), is_earlier: true }
  if not found.means_one { return refer_to_items(earlier, items) }

  // 鶏もも肉 isn't 鶏むね肉, and a second entry may be for a later step.
  spelling = line.normalize(noun.quote.text)
  exact = items.filter(item => @listed[item].spelling == spelling)
  if not exact.is_empty() { items = exact }
  first = @entry_with_amount(noun, items) else items[0]
  others = items.filter(item => {
    item != first and noun.extent == :unsaid and not @is_named_later([item])
  })

  refer_to_items(@with_stated_amount(earlier, first), [first] + others)
}

// 野菜を取り出す doesn't set aside the unused vegetables, for 野菜を戻す to bring back.
fn Cook.members_in_pan(self, noun: Mention, clause: Clause) -> List<Referent>? {
  is_plain = noun.extent == :unsaid and noun.owner is none and noun.except.is_empty()
  if not (@is_family(noun) and is_plain and verbs.is_lifting(clause.verb)) { return none }
  pan = try @workplace()
  items = @entries_even_if_marked(noun).filter(item => @kitchen.holds(pan, item))
  if items.is_empty() or not @kitchen.bowls[pan].is_pan { return none }
  refer_to_items(Mention { ..loosened(noun, items.size > 1), is_earlier: true }, items)
}

// Whether some of an item has been put to one side, even if only by 皿に移す or バットに移す.
fn Cook.is_set_aside(self, item: Int) -> Bool {
  @kitchen.holders(item).any(id => {
    bowl = @kitchen.bowls[id]
    if bowl.is_served { return bowl.is_parked }
    if bowl.is_stored() { return @storing.made_ahead.has(id) }
    (bowl.is_set_aside and not bowl.is_spent)
      or (not bowl.is_pan and @kitchen.bowls.any(other => other.is_pan and other.moved_to == id))
  })
}
