// A plate or the word 完成 usually means that something is served, but it may only be resting.
part of cook

// Returns the clause that's meant, if this one only seems to serve something.
fn Cook.as_resting(self, clause: Clause, sentence: [Clause]) -> Clause? {
  // ★を混ぜたらタレの完成 only names the sauce, if the recipe goes on.
  if clause.action == :serve {
    is_part = verbs.is_finishing(clause.verb)
      and clause.targets.is_empty()
      and clause.objects is [noun]
      and is_sauce(noun)
      and @previous is not none
      and @later_tokens()
        .any(token => token.word is :known(:food(_) | :family(_)) | :group(_) | :step(_))
    return if is_part { Clause { ..clause, action: :make, is_in_advance: true } } else { none }
  }

  if clause.is_relative or not clause.targets.any(noun => noun.thing is :dish(_)) { return none }
  if verbs.is_taking_out(clause.verb, clause.is_in_advance) {
    return Clause { ..clause, action: :set_aside }
  }

  // The 器 of 器に卵を入れて溶いておく is only a bowl.
  last = try sentence.last()
  if not (last.is_in_advance and last.action is :mix | :beat) { return none }
  Clause {
    ..clause,
    targets: clause.targets.map(noun => if noun.thing is :dish(name) {
      Mention { ..noun, thing: :vessel(name) }
    } else {
      noun
    }),
  }
}

// What's on a plate may be served as it is, and so may a finished mixture that has a food in it.
fn Cook.follow_resting(edit self, clause: Clause) {
  @follow_clause(clause)
  id = @focus_bowl() else return
  if clause.action == :set_aside or @kitchen.has_solids(id) { @kitchen.doubt(id) }
}

// If the recipe leaves a plate after 皿に移す and serves something else, it may have forgotten it.
fn Cook.doubt_parked_plates(edit self) {
  claim before Kitchen.unserve(kitchen, id) {
    kitchen.bowls[id].is_parked and id != old @last_served
  }

  for id in 0..@kitchen.bowls.size {
    if @kitchen.bowls[id].is_parked and id != @last_served { @kitchen.unserve(id) }
  }
}
