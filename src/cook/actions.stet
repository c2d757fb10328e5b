// What each kind of action does to the kitchen.
part of cook

fn Cook.act(edit self, clause: Clause) {
  match clause.action {
    :prepare | :divide => @prepare(clause)
    :put | :add | :top => @add(turned_around(clause) else clause)
    :serve => @serve(clause)
    else => @ask(clause.quote)
  }
}

fn Cook.prepare(edit self, clause: Clause) {
  objects = foods_among(clause.objects)

  // ボウルに卵を割る puts the egg in the bowl, but 卵を水に取る leaves it to be used later.
  targets = clause.targets.filter(noun => not @is_staple(noun))
  if clause.action == :prepare and not targets.is_empty() {
    if not objects.is_empty() or targets.any(noun => noun.thing.is_container()) {
      return @add(Clause { ..clause, action: :put, targets })
    }
  }

  named = if objects.is_empty() and clause.action == :prepare { targets } else { objects }
  if not named.is_empty() { @pick_up(@resolve_all(named, :prepare), clause) }
  if clause.action == :divide { @divided = @focus }
}

fn Cook.is_staple(self, noun: Mention) -> Bool {
  noun.thing is :food(name) and @dictionary.kinds.get(name) == :staple
}

// Turns to these things, without moving them.
fn Cook.pick_up(edit self, referents: [Referent], clause: Clause) {
  if referents.is_empty() { return }

  // 玉ねぎを切り、にんじんを刻んで鍋に入れる puts both in.
  goes_on = @previous == :prepare and not clause.is_topical and @focus_bowl() is none
  var focus = if goes_on {
    @focus.filter(earlier => not referents.any(now => now.stuff == earlier.stuff))
  } else {
    List<Referent>()
  }

  for source in @locate(referents, none) {
    match source.origin {
      :whole(id) => {
        @kitchen.touch(id, @site)
        focus.push(Referent { ..source.referent, stuff: :bowl(id) })
      }
      :unused(item) => {
        @kitchen.items[item].preparation = @site
        focus.push(source.referent)
      }
      else => focus.push(source.referent)
    }
  }

  @focus = focus
}

// In 肉を★で味付けする, it's the ★ that's added, and it goes on the meat.
fn turned_around(clause: Clause) -> Clause? {
  means = foods_among(clause.means)
  if means.is_empty() or not clause.targets.is_empty() { return none }
  Clause { ..clause, action: :top, objects: means, targets: clause.objects, means: [] }
}

fn foods_among(nouns: [Mention]) -> List<Mention> {
  nouns.filter(noun => not noun.thing.is_container())
}

fn Cook.add(edit self, clause: Clause) {
  nouns = clause.objects + foods_among(clause.means)
  is_implicit = nouns.is_empty()
  objects = if is_implicit { @focus } else { @resolve_all(nouns, clause.action) }
  named_target = @open_target(clause.targets, clause.action)
  var sources = @locate(objects, named_target else @workplace())
  target = named_target else @unnamed_target(sources, clause)
  if clause.is_relative { sources.retain(source => source.origin is :unused(_)) }

  // 生地を並べる moves nothing if the batter is all that there is.
  is_in_place = named_target is none
    and clause.action != :add
    and sources.all(source => source.origin == :whole(target))
  if is_implicit or is_in_place {
    @gather_in(sources, target)
  } else {
    @transfer(sources, :bowl(target), :addition)
  }

  is_food = sources.any(source => source.origin is not :unused(item) or @kitchen.is_solid(item))
  if is_food and clause.targets.any(noun => noun.thing is :dish(_)) {
    @kitchen.bowls[target].is_served = true
  }

  @kitchen.bowls[target].is_set_aside = false
  @focus_on(target)
}

// Decides where things go if the clause doesn't say.
fn Cook.unnamed_target(edit self, sources: [Source], clause: Clause) -> Int {
  own = sources.filter_map(source => source.bowl()).first()
  workplace = @workplace_besides(sources)
  is_focus_taken = @focus.any(held => {
    sources.any(
      source => source.referent.stuff == held.stuff
        or (held.stuff is :bowl(id) and source.origin == :whole(id))
    )
  })

  if clause.objects.is_empty() {
    if @focus_bowl() is some(id) and not @is_ready_to_add(id, workplace, clause.action) {
      return id
    }
  } else if not is_focus_taken
      and not @focus.is_empty()
      and @goes_on_focus(sources, workplace, clause) {
    return @gather(copy @focus)
  }

  workplace else own else @new_bowl()
}

// Whether a verb with no object pours the mixture in hand into another, as in ★を混ぜて加える.
fn Cook.is_ready_to_add(self, id: Int, workplace: Int?, action: Action) -> Bool {
  other = workplace else return false
  if @previous is some(:put | :add | :top) or @kitchen.bowls[id].is_served { return false }
  action == :add
    or not @kitchen.has_solids(id)
    or (action == :top and @kitchen.bowls[other].is_served)
}

// Whether things go on what was last handled, as in 肉を切り、塩をふる, and not into the workplace.
fn Cook.goes_on_focus(self, sources: [Source], workplace: Int?, clause: Clause) -> Bool {
  if workplace is none { return true }
  if @focus_bowl() is not none { return clause.action == :top }
  is_seasoning =
    sources.all(source => source.origin is :unused(item) and not @kitchen.is_solid(item))
  if clause.action == :top { not @is_step_start } else { @previous is not none and is_seasoning }
}

fn Cook.serve(edit self, clause: Clause) {
  objects = if clause.objects.is_empty() { @focus } else { @resolve_all(clause.objects, :serve) }
  target = @open_target(clause.targets, :serve)
    else @kitchen.latest(id => @kitchen.bowls[id].is_served and @kitchen.is_in_use(id))
    else @new_bowl()

  // Serving a food serves all that it has been mixed with.
  var sources = List<Source>()
  for source in @locate(objects, none) {
    origin = if source.origin is :mixed_in(_, id) { Origin.whole(id) } else { source.origin }
    if not sources.any(earlier => earlier.origin == origin) {
      sources.push(Source { ..source, origin })
    }
  }

  @gather_in(sources, target)
  @kitchen.bowls[target].is_served = true
  @kitchen.bowls[target].is_set_aside = false
  @focus_on(target)
}
