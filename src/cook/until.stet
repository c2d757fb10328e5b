// Foods that a step names only to say how long it cooks them, as in 玉ねぎが透き通るまで炒める.
part of cook

// Makes such foods the verb's objects, if the pan has no food and no step has added any of them.
fn Cook.with_described(self, take clause: Clause, described: [Described]) -> Clause {
  nouns = described
    .filter(food => food.verb == clause.quote and not @subjects_of_until(food.noun).is_empty())
    .map(food => food.noun)
  if nouns.is_empty() or clause.action != :cook { return clause }

  has_own_food = (clause.objects + clause.targets + clause.means).any(
    own => @may_have_food(own.thing) and not nouns.any(noun => noun.quote == own.quote)
  )
  is_any_added =
    nouns.any(noun => @subjects_of_until(noun).any(item => @is_used_besides_keeping_back(item)))
  if has_own_food or is_any_added or @has_food_in_pan(clause) { return clause }

  if clause.objects.is_empty() {
    return Clause { ..clause, objects: [Mention { thing: :described(nouns), quote: clause.quote }] }
  }

  others = nouns.filter(noun => not clause.objects.any(own => own.quote == noun.quote))
  Clause { ..clause, objects: clause.objects + others }
}

// Returns the ingredients that a noun before まで speaks of.
fn Cook.subjects_of_until(self, noun: Mention) -> List<Int> {
  if noun.thing is :step(_) { @items_moving_with(noun.thing) } else { @entries_by_noun(noun) }
}

// 油 or 砂糖 speaks of just one entry, and that's one that has been added if any has.
fn Cook.excused_by_until(self, noun: Mention) -> List<Int> {
  items = @subjects_of_until(noun)
  (:food(name) | :family(name)) = noun.thing else return items
  if not lookup.candidates(@dictionary, @listed, name, name).means_one { return items }
  if items.any(item => @is_used_besides_keeping_back(item)) { [] } else { items.first_items(1) }
}

fn Cook.may_have_food(self, thing: Thing) -> Bool {
  thing is :everything | :mixture(_) | :it
    or @items_moving_with(thing).any(item => @kitchen.is_food(item))
}

// Keeping some back doesn't add it.
fn Cook.is_used_besides_keeping_back(self, item: Int) -> Bool {
  @kitchen.items[item].stock.places().any(place => match place {
    :unused => false
    :bowl(id) => not (@asides.kept_back.has(id) and @kitchen.bowls[id].is_set_aside)
    :discarded => true
  })
}

// Whether the pan that this clause would cook in has a food already.
fn Cook.has_food_in_pan(self, clause: Clause) -> Bool {
  places = clause.targets + clause.means + clause.objects
  if places.first_where(noun => noun.thing.is_container()) is some(vessel) {
    return @vessel_meant(vessel, :cook) is some(id) and @kitchen.holds_food(id)
  }

  // With no vessel named, a gratin or a toast is heated where it is.
  if @workplace() is some(id) and @kitchen.holds_food(id) {
    is_in_hand = @sentence.previous is not none and @focus_bowl() == id
    is_served = @kitchen.bowls[id].is_served
    if is_in_hand and not is_served { return true }
    if (is_in_hand or not is_served) and not @is_wanted_later(:bowl(id)) { return true }
  }

  pan = @kitchen.latest(id => {
    @kitchen.bowls[id].is_pan and not @kitchen.bowls[id].is_set_aside and @kitchen.is_in_use(id)
  })

  pan is some(id) and @kitchen.holds_food(id)
}

// The verb cooks what's in hand too, unless the description is of some other food. After
// 玉ねぎの半量とにんじんを切る, that's half of the onion, and the carrot unless it's for later.
fn Cook.resolve_described(edit self, nouns: [Mention], verb: Quote) -> List<Referent> {
  var referents = List<Referent>()
  for noun in nouns { referents.append(@resolve(noun, :cook)) }

  subject = @subject(Clause { action: :cook, quote: verb })
  is_other = not subject.any(held => referents.any(named => named.stuff == held.stuff))
  if is_other and @has_solids(referents) { return referents }

  in_hand = subject.filter(held => {
    if referents.first_where(named => named.stuff == held.stuff) is some(named) {
      return named.mention.extent == :unsaid
    }

    is_done = held.stuff is :bowl(id)
      and (@kitchen.has_been_pan(id)
        or @kitchen.bowls[id].is_set_aside
        or @kitchen.bowls[id].is_served)
    not is_done and not @is_wanted_later(held.stuff)
  })

  in_hand + referents.filter(named => not in_hand.any(held => held.stuff == named.stuff))
}

// Whether the wording after this verb has the name of this food, or the number of its step.
fn Cook.is_wanted_later(self, stuff: Stuff) -> Bool {
  items: List<Int> = match stuff {
    :item(item) => [item]
    :bowl(id) => @kitchen.contents(id)
  }

  solids = items.filter(item => @kitchen.is_solid(item))
  @is_named_later(if solids.is_empty() { items } else { solids })
    or @later_tokens().any(token => match token.word {
      :step(number) => @earlier.results.get(number)?.has(stuff) == true
      :known(:mixture(_)) => stuff is :bowl(id) and @kitchen.bowls[id].is_stirred
      else => false
    })
}
