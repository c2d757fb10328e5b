// A verb may have a group's name in it, as 下味をつける has if the list has 【下味】.
part of cook

// Has such a verb add what's unused of its group, unless the sentence adds members by name.
fn Cook.with_seasoning(self, take written: Clause, sentence: [Clause]) -> Clause {
  if written.action is not :put | :add | :top { return written }
  clause = joined_with_verb(written)
  label = @group_in(clause.verb) else return written
  others = sentence.filter(other => other.quote != clause.quote)
  if (others + [clause]).any(other => @adds_member(other, label, clause.quote)) { return clause }

  // 塩で味付けする has a seasoning of its own, so the group may be for a later step.
  group = unused_of(label, clause.quote)
  has_own = not foods_among(clause.means).is_empty()
  if @resolve_unused(group, label).is_empty()
      or (has_own and @is_named_later(lookup.members(@listed, label))) {
    return written
  }

  Clause { ..clause, means: clause.means + [group] }
}

// 下味をつけた豚肉 says that the group is on the pork, if no step puts any of it anywhere.
fn Cook.season_described(edit self, clause: Clause, sentence: [Clause]) {
  for noun in clause.objects + clause.targets {
    label = @group_in(noun.treatment?.verb else continue) else continue
    members = lookup.members(@listed, label)
    is_placed = members.any(item => not @kitchen.is_untouched(item))
      or sentence.any(other => @adds_member(other, label, clause.quote))
      or @is_named_later(members)
    if is_placed { continue }
    @follow_clause(Clause {
      action: :top,
      quote: clause.quote,
      objects: [unused_of(label, noun.quote)],
      targets: [noun],
      is_relative: true,
    })
  }
}

fn unused_of(label: Text, quote: Quote) -> Mention { Mention { thing: :unused_of(label), quote } }

// One dictionary has 衣をつける as a verb, and another has only 衣 and つける.
fn joined_with_verb(clause: Clause) -> Clause {
  [noun] = clause.objects else return clause
  :group(label) = noun.thing else return clause
  is_plain = noun == Mention { thing: noun.thing, quote: noun.quote }
  if not is_plain or not verbs.is_seasoning(label, clause.verb) { return clause }
  Clause { ..clause, verb: "{label}をつける", objects: [] }
}

fn Cook.group_in(self, verb: Str) -> Text? {
  name = verb.trim_suffix("をつける")
  ["{name}", name.replace("つけ", "付け"), name.replace("付け", "つけ")].first_where(
    label => @survey.labels.has(label)
  )
}

// Cutting or beating a member only gets it ready. After the verb that's at `seasoned`, a name
// that's listed twice means its other entry.
fn Cook.adds_member(self, clause: Clause, label: Text, seasoned: Quote) -> Bool {
  if clause.action is :prepare | :beat { return false }
  is_later = seasoned.precedes(clause.quote)
  (clause.objects + clause.means + clause.targets).any(noun => {
    not @is_staple(noun)
      and (noun.thing == :seasonings
        or @entries_by_noun(noun).any(item => @listed[item].groups.has(label)))
      and not (is_later and @has_unused_outside(noun, label))
  })
}

// Returns the members that are still unused, and the bowls that others are waiting in.
fn Cook.resolve_unused(self, noun: Mention, label: Text) -> List<Referent> {
  members = lookup.members(@listed, label)
  holders = Set.of(
    members.filter(item => not @kitchen.is_unused(item)).flat_map(item => @kitchen.holders(item))
  )
  stuffs = holders.keys().filter(id => @holds_only(id, members)).map(id => Stuff.bowl(id))
    + members.filter(item => @kitchen.is_unused(item)).map(item => Stuff.item(item))
  stuffs.map(stuff => Referent { stuff, mention: Mention.it(noun.quote) })
}
