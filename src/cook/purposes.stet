// A heading's name may only say what a food is for, as in 薬味に小ねぎをのせる.
part of cook

// Takes such names out of a clause's targets, and has its foods mean those groups' entries. But if
// the group's other members are mixed and waiting, the name stays, and their bowl is given it.
fn Cook.apply_purposes(edit self, edit clause: Clause) {
  for target in replace(edit clause.targets, []) {
    if target.thing is :group(label) and @says_purpose(target, label, clause) {
      if @started_mixture(label, clause) is some(id) {
        @kitchen.set_name(id, label)
      } else {
        clause.purposes.push(label)
        continue
      }
    }

    clause.targets.push(target)
  }

  for label in clause.purposes {
    for edit noun in clause.objects { noun = @as_member(noun, label) }
    for edit noun in clause.means { noun = @as_member(noun, label) }
  }
}

fn Cook.says_purpose(self, target: Mention, label: Text, clause: Clause) -> Bool {
  if marks.is_mark(label) or not takes_all(target) or @bowl_named(label) is not none {
    return false
  }

  // If the list has soy sauce outside the group too, タレに醤油を加える may well mean that.
  (clause.objects + clause.means).any(noun => {
    noun.thing != target.thing
      and not @is_staple(noun)
      and @may_be_member(noun, label)
      and (clause.action == :top or not @has_unused_outside(noun, label))
  })
}

// Whether the noun names an entry of this group, and no other entry is likelier.
fn Cook.may_be_member(self, noun: Mention, label: Text) -> Bool {
  members = @entries_by_noun(noun).filter(item => @listed[item].groups.has(label))
  members.any(item => @kitchen.is_unused(item))
    or (not members.is_empty() and not @has_unused_outside(noun, label))
}

fn Cook.as_member(self, take noun: Mention, label: Text) -> Mention {
  is_bare = noun.thing is :food(_) | :family(_) and noun.owner is none
  if is_bare and @may_be_member(noun, label) {
    Mention { ..noun, owner: :group(label) }
  } else {
    noun
  }
}

// After 醤油とみりんを混ぜる, the タレ of タレにごまを加える is the bowl that they're in.
fn Cook.started_mixture(self, label: Text, clause: Clause) -> Int? {
  if clause.action is not :put | :add | :mix { return none }
  named = clause.objects.flat_map(noun => @entries_by_noun(noun))
  others = lookup.members(@listed, label).filter(item => not named.has(item))
  @kitchen.latest(
    id => @holds_only(id, others) and (@kitchen.bowls[id].is_stirred or not @kitchen.has_solids(id))
  )
}
