// Butter that's melted with no pan named, which may be to cook in or may be for a later step.
part of cook

// Whether this clause has melted seasonings by themselves, somewhere that could be a pan.
fn Cook.melts_fat(self, clause: Clause, sources: [Source], id: Int) -> Bool {
  bowl = @kitchen.bowls[id]
  verbs.is_melting(clause.verb)
    and not clause.objects.is_empty()
    and foods_among(clause.targets + clause.means).is_empty()
    and (bowl.vessel is none or bowl.is_pan)
    and bowl.name is none
    and bowl.arrivals == sources.flat_map(source => @items_of(source))
    and bowl.arrivals.all(item => @kitchen.kind(item) == :seasoning)
}

// Returns the bowl of melted butter that this clause cooks in, if there is one.
fn Cook.cooking_fat(self, clause: Clause) -> Int? {
  id = try @sentence.melted
  bowl = @kitchen.bowls[id]
  is_same_sentence = id >= @sentence.first_new_bowl
  names_place = not clause.targets.is_empty() or clause.means.any(noun => noun.thing.is_container())
  is_ready = clause.action == :cook
    and not clause.is_topical
    and (is_same_sentence or not names_place)
    and not (bowl.is_pan or bowl.is_set_aside or bowl.is_served)
    and (@focus_bowl() == id or @workplace() == id)
    and not (clause.objects.is_empty() and @kitchen.has_solids(id))
  if is_ready and not @is_asked_for_later(id) { id } else { none }
}

// Whether a later step asks for the melted butter in this bowl. If the sentence that melts it goes
// on to cook, only 溶かしたバター does, and a plain バター is a second use.
fn Cook.is_asked_for_later(self, id: Int) -> Bool {
  item = @kitchen.bowls[id].arrivals.first() else return false
  ingredient = @kitchen.items[item].ingredient
  is_all_there_is = @kitchen.items[item].stock.share_at(:bowl(id)).is_one()
    and @entries_by_name(:food(ingredient.name)).size == 1
  if not is_all_there_is { return false }

  step = @kitchen.bowls[id].last_touch.step
  var is_described = false
  for token in @later_tokens() {
    names_it = match token.word {
      :known(:food(name)) => ingredient.name.contains(name)
      :group(label) => ingredient.groups.has(label)
      :step(number) => number == step and step != @site.step
      :known(:mixture(_)) => true
      else => false
    }

    if names_it and (is_described or id < @sentence.first_new_bowl) { return true }
    is_described = token.word is :known(:verb(verb)) and verb.action == :beat
  }

  false
}
