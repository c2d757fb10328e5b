// Makes a clause of a verb and the nouns before it, and fills in what the wording leaves unsaid.
part of clauses

fn Parser.finish_clause(edit self, verb: Verb, quote: Quote) {
  if @follows_bare_place(verb) { @mark_edge() }
  @supply_partner(quote)
  if verb.action == :prepare { @make_second_topic_object() }

  // Only a clause that has no object yet gets one from each of these, so their order matters.
  var clause = @take_clause(verb, quote)
  @apply_topic(edit clause)
  @apply_trimming(edit clause)
  @apply_earlier_scraps(edit clause)
  @apply_adverb(edit clause)

  if verbs.is_returning(verb.word) { @mark_returned(edit clause.objects) }
  if @prefix.extent != :unsaid or @prefix.relative is not none { fail Puzzling { at: @at } }
  @push_clause(clause)
  @prefix = Prefix {}
  @previous = :verb
}

// ツナと和える mixes the tuna with something that's understood.
fn Parser.supply_partner(edit self, verb: Quote) {
  if not replace(edit @is_joined, false) or not @objects.is_empty() or not @topic.is_empty() {
    return
  }

  @objects = replace(edit @spared, [])
  if @objects.is_empty() { @objects.push(Mention.it(verb)) }
}

// バナナは半分はつぶす means バナナは半分をつぶす.
fn Parser.make_second_topic_object(edit self) {
  if @objects.is_empty() and @has_second_topic and @topic is [_, portion] and portion.thing == :it {
    @objects = @topic.split_off(1)
  }
}

// Moves the nouns that are waiting into a clause, apart from the topic.
fn Parser.take_clause(edit self, verb: Verb, quote: Quote) -> Clause {
  var objects = replace(edit @objects, []) + @finish_phrase()
  if objects.is_empty() and @topic.is_empty() { objects = replace(edit @spared, []) }
  Clause {
    action: verb.action,
    quote,
    verb: verb.word,
    manner: @treatment(verb).manner,
    place: @place(),
    objects,
    targets: replace(edit @targets, []),
    means: replace(edit @means, []),
    purposes: replace(edit @purposes, []),
    spared: replace(edit @spared, []),
    is_in_advance: verb.form == :in_advance,
    is_topical: not @topic.is_empty(),
  }
}

fn Parser.apply_topic(edit self, edit clause: Clause) {
  if @topic.is_empty() { return }
  topic = replace(edit @topic, [])
  if clause.objects.is_empty() {
    clause.objects = topic
  } else if clause.objects is [portion] and portion.thing == :it {
    // In 砂糖は半量を加える, the topic is what's divided.
    extent = portion.extent
    clause.objects = topic
    for edit noun in clause.objects { noun.add_extent(extent, is_part: true) }
  } else {
    // In 肉は塩をふる, it's what's seasoned.
    @clauses.push(Clause {
      action: :prepare,
      quote: clause.quote,
      objects: topic,
      is_topical: true,
    })

    if clause.targets.is_empty() and clause.action is :add | :mix {
      clause.targets = [Mention.it(clause.quote)]
    }
  }
}

// 皮をむいて捨てる throws away the peel, and not the food that's in hand.
fn Parser.apply_earlier_scraps(self, edit clause: Clause) {
  if clause.action != :discard or not clause.objects.is_empty() { return }
  earlier = @clauses.last_where(other => not other.objects.is_empty()) else return
  if earlier.objects.all(noun => noun.thing is :byproduct(_)) { clause.objects = earlier.objects }
}

fn Parser.apply_adverb(edit self, edit clause: Clause) {
  adverb = @adverb.take() else return

  // 少し煮る is about time, and not a portion.
  if not adverb.extent.is_exact() and not moves(clause.action) { return }
  for edit noun in clause.objects { noun.add_extent(adverb.extent, is_part: true) }
  if clause.objects.is_empty() and adverb.extent != :to_taste { clause.objects = [adverb] }
}

fn moves(action: Action) -> Bool {
  action is :put | :add | :top | :set_aside | :discard | :store
}

// In ①で炒めた野菜を戻す, the verb that describes the noun is about the same vegetables.
fn Parser.mark_returned(edit self, edit objects: List<Mention>) {
  for edit noun in objects { noun.is_returned = true }
  for edit earlier in @clauses {
    if not earlier.is_relative { continue }
    for edit noun in earlier.targets {
      if objects.any(object => object.quote == noun.quote) { noun.is_returned = true }
    }
  }
}

fn Parser.push_clause(edit self, take clause: Clause) {
  // バットにラップを敷く moves no food.
  if replace(edit @has_other_object, false) and clause.objects.is_empty() and moves(clause.action) {
    clause.action = :prepare
    clause.targets = []
  }

  is_separate = replace(edit @is_separate, false)
  clause.is_each = is_separate and clause.objects.is_empty()
  if is_separate and clause.action is :mix | :beat | :cook | :put and clause.objects.size > 1 {
    @clauses.append(separated(clause))
  } else {
    @clauses.push(clause)
  }
}

// AとBをそれぞれ混ぜる makes two mixtures, each in a bowl of its own.
fn separated(clause: Clause) -> List<Clause> {
  clause.objects.map(noun => Clause {
    ..clause,
    objects: [noun],
    targets: clause.targets.map(target => Mention { ..target, is_another: true }),
    means: clause.means.map(means => Mention { ..means, is_another: true, is_loose: true }),
    is_topical: true,
  })
}
