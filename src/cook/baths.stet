// The water and salt that boiling or soaking implies. They aren't moved until the last step is
// over, since any step may show that what's listed is for something else.
part of cook

type Implied = water | ice | salt

// The water that one clause boils or soaks something in.
data Bath {
  implied: List<Implied>,
  places: List<Stuff>,  // where its food was
  vessel: Text? = none,
  poured_off: Site? = none,
  is_stored: Bool = false,  // it was poured off to be stored, and not thrown away
}

fn implied_by(verb: Str) -> List<Implied> {
  if verbs.is_boiling(verb) {
    return if verb.starts_with("塩") { [:water, :salt] } else { [:water] }
  }

  if not verbs.is_soaking(verb) { return [] }
  if verb.starts_with("氷") { [:ice, :water] } else { [:water] }
}

// A dictionary has these among its staples and seasonings, so only their names tell them apart.
table spellings(implied: Implied) -> Str {
  :water => "水 冷水 湯 お湯 熱湯"
  :ice   => "氷 氷水"
  :salt  => "塩 粗塩 あら塩 食塩"
}

fn Cook.is_implied(self, name: Str, implied: Implied) -> Bool {
  spellings(implied)
    .words()
    .any(word => name == word or @dictionary.food_named(word) == name or name.ends_with("の{word}"))
}

// Water for boiling isn't the water of a group that a step adds.
fn Cook.implied_entries(self, implied: Implied) -> List<Int> {
  indexes_where(@listed.size, item => {
    @is_implied(@listed[item].name, implied)
      and not @listed[item].groups.any(label => @survey.used_groups.has(label))
  })
}

fn Cook.places_of(self, referents: [Referent]) -> List<Stuff> {
  @locate(referents, none)
    .map(source => if source.bowl() is some(id) { Stuff.bowl(id) } else { source.referent.stuff })
}

// ゆでたパスタ implies its water too, if no step has boiled it.
fn Cook.record_described_baths(edit self, clause: Clause) {
  for noun in clause.objects + clause.targets {
    implied = implied_by(noun.treatment?.verb else continue)
    if implied.is_empty() { continue }
    places = @entries_by_noun(noun)
      .filter(
        item => @kitchen.is_untouched(item) and not @baths.any(bath => bath.places.has(:item(item)))
      )
      .map(item => Stuff.item(item))
    if not places.is_empty() { @baths.push(Bath { implied, places }) }
  }
}

// This comes after the clause has been followed, so that its food is in focus.
fn Cook.record_bath(edit self, clause: Clause, sentence: [Clause]) {
  // One dictionary has 氷水に取る as a verb, and another has only 氷水 and 取る.
  water = clause.targets.first_where(noun => clause.action != :cook and @is_staple(noun))
  lead = if water is some(noun) { "{noun.quote.text}に" } else { "" }
  var implied = implied_by("{lead}{clause.verb}")
  if implied.is_empty() { return }
  if implied.has(:ice) and @listed.any(entry => entry.spelling == "氷水") { implied = [:ice] }

  // Nothing is implied if the step has its own, whether that's 分量外 or is in the pan already.
  nouns = sentence.flat_map(other => other.objects + other.means + other.targets)
  bowl = @focus_bowl()
  in_pan = if clause.action == :cook and bowl is some(id) {
    @kitchen.contents(id)
  } else {
    List<Int>()
  }

  implied.retain(kind => {
    not nouns.any(
      noun => noun.is_unlisted and noun.thing is :food(name) and @is_implied(name, kind)
    )
      and not in_pan.any(item => {
        tracked = @kitchen.items[item]
        @is_implied(tracked.ingredient.name, kind) and not tracked.is_carried
      })
  })

  @baths.push(Bath {
    implied,
    places: @places_of(@focus),
    vessel: if bowl is some(id) { @kitchen.bowls[id].vessel } else { none },
    poured_off: if @pours_off(clause) { @site } else { none },
  })
}

fn Cook.is_bath_water(self, noun: Mention) -> Bool {
  @is_staple(noun) or (noun.thing is :byproduct(name) and verbs.is_boiling(name))
}

fn Cook.pours_off(self, clause: Clause) -> Bool {
  match clause.action {
    :drain => verbs.is_pouring_off(clause.verb)
    :discard => clause.objects.any(noun => {
      noun.is_contents
        or @is_staple(noun)
        or (noun.thing is :byproduct(name) and @dictionary.liquids.has(name))
    })
    :store =>
      clause.objects.any(noun => noun.thing is :byproduct(name) and @dictionary.liquids.has(name))
    // お湯を切る is read as three words.
    :prepare => clause.verb is "切る" | "きる" and clause.objects is [noun] and @is_bath_water(noun)
    else => false
  }
}

// Records that a clause is about to pour off these baths.
fn Cook.record_poured(edit self, baths: [Int], clause: Clause) {
  for at in baths {
    if @baths[at].poured_off is not none { continue }
    @baths[at].poured_off = @site
    @baths[at].is_stored = clause.action == :store
  }
}

// An お湯を切る that pours off a bath mustn't pick up the listed water, as if to chop it.
fn Cook.with_draining(self, take clause: Clause) -> Clause {
  is_draining = clause.action == :prepare
    and @entries_by_noun(clause.objects[0]).any(item => @kitchen.is_unused(item))
  if is_draining { Clause { ..clause, action: :drain, objects: [] } } else { clause }
}

fn Cook.baths_poured_by(self, clause: Clause) -> List<Int> {
  if not @pours_off(clause) { return [] }
  things = clause.objects.filter_map(noun => {
    if noun.thing is :byproduct(_) or @is_staple(noun) { noun.owner } else { some(noun.thing) }
  })

  if things is [:vessel(name)] and @baths.find_last_where(bath => bath.vessel == name) is some(at) {
    return [at]
  }

  named = things.flat_map(thing => @items_moving_with(thing))
  places = @places_of(
    if named.is_empty() {
      @focus
    } else {
      refer_to_items(Mention { ..Mention.it(clause.quote), is_earlier: true }, named)
    }
  )
  around =
    indexes_where(@baths.size, at => @baths[at].places.any(place => places.has(@place_now(place))))
  if not around.is_empty() or not named.is_empty() { return around }

  // 湯を捨てる may come after the food has left its water, but not once another pan is in hand.
  names_water = clause.verb.contains("湯") or clause.objects.any(noun => @is_bath_water(noun))
  is_other_pan = places.any(place => place is :bowl(id) and @kitchen.has_been_pan(id))
    and not clause.objects.any(noun => noun.thing is :byproduct(_))
  if names_water and not is_other_pan and not @baths.is_empty() { [@baths.size - 1] } else { [] }
}

// A food that's tipped into a colander takes its water along, but one that goes into a pan doesn't.
fn Cook.place_now(self, place: Stuff) -> Stuff {
  :bowl(first) = place else return place
  var id = first
  while @kitchen.is_empty(id)
      and @kitchen.bowls[id].moved_to is some(next)
      and not @kitchen.bowls[next].is_pan {
    id = next
  }

  :bowl(id)
}

// What's still unused of the listed water and salt may have been for a bath. Each bath that was
// poured off takes one entry with it, so a second entry still gets a question.
fn Cook.settle_baths(edit self) {
  for kind in Implied.all {
    baths = @baths.filter(bath => bath.implied.has(kind))
    if baths.is_empty() { continue }
    entries = @implied_entries(kind)
    for item in entries { @kitchen.excuse(item) }

    spare = entries
      .filter(item => @kitchen.is_unused(item) and not @is_in_forgotten_group(item))
      .sorted_by(item => (not @kitchen.is_untouched(item), not @listed[item].groups.is_empty()))
    for at, bath in baths.filter(bath => bath.poured_off is not none).first_items(spare.size) {
      site = bath.poured_off else panic("it was poured off")
      target: Place = if bath.is_stored { :bowl(@kitchen.add_bowl(site)) } else { :discarded }
      @kitchen.move(spare[at], :unused, target, fraction.of(1), site)
      if target is :bowl(id) { @kitchen.store(id, site) }
    }
  }
}

// If no step adds ★水 or ★片栗粉, the water is the starch's.
fn Cook.is_in_forgotten_group(self, item: Int) -> Bool {
  @listed[item].groups.any(label => {
    others = lookup.members(@listed, label)
      .filter(member => not Implied.all.any(kind => @is_implied(@listed[member].name, kind)))
    not others.is_empty() and others.all(member => @kitchen.is_untouched(member))
  })
}
