// What it means for a step to take its portion, and the algebra that the claims on that need.
part of cook

// Whether this extent takes one share down to another. It says nothing of an amount such as 少々 or
// 大さじ1, or of the 残りの半分 that means all of a half.
spec fn leaves(extent: Extent, before: Fraction, after: Fraction) -> Bool {
  match extent {
    :unsaid | :portion(:rest) => after.top() == 0
    :portion(:of_whole(share)) => after.is_ratio(
      max(0, before.top() * share.bottom() - share.top() * before.bottom()),
      before.bottom() * share.bottom(),
    )
    :portion(:of_rest(share)) => after.is_ratio(
      before.top() * max(0, share.bottom() - share.top()),
      before.bottom() * share.bottom(),
    )
    :remaining(share) => not share.is_ratio(before.top(), before.bottom())
      and after.is_ratio(
        before.top() * max(0, share.bottom() - share.top()),
        before.bottom() * share.bottom(),
      )
    else => false
  }
}

// Whether exactly this extent has gone from what was unused of an item.
spec fn has_given(now: Stock, before: Stock, extent: Extent) -> Bool {
  every was: Fraction {
    every left: Fraction {
      if before.has_unused(was) and leaves(extent, was, left) { now.has_unused(left) }
    }
  }
}

// Whether a group is all that a clause uses, and goes into a vessel or a mixture that's under way.
spec fn Cook.uses_only_group(self, clause: Clause) -> Bool {
  clause.objects is [noun]
    and @is_plain_group(noun)
    and not clause.is_relative
    and not verbs.is_coating(clause.verb)
    and (every other in clause.targets { other.thing is :vessel(_) | :dish(_) })
    and (every other in clause.means { other.thing is :vessel(_) | :dish(_) })
    and (not clause.targets.is_empty() or are_bowls(@focus))
}

spec fn asks_for_group(cook: Cook, sources: [Source], noun: Mention) -> Bool {
  every item in 0..cook.kitchen.items.size {
    if cook.is_member(item, noun) and cook.kitchen.has(item, :unused) {
      asks_once(sources, item, noun.extent)
    }
  }
}

// Whether each member that was unused has given exactly the noun's portion.
spec fn Cook.has_used_group(self, before: Cook, noun: Mention) -> Bool {
  @kitchen.items.size >= before.kitchen.items.size and every item in 0..before.kitchen.items.size {
    if before.is_member(item, noun) and before.kitchen.has(item, :unused) {
      has_given(@kitchen.items[item].stock, before.kitchen.items[item].stock, noun.extent)
    }
  }
}

// Whether this is the part of what's left that an extent asks for, or all of it if that's too much.
spec fn is_part(part: Fraction, left: Fraction, extent: Extent) -> Bool {
  match extent {
    :unsaid | :portion(:rest) => part.top() == part.bottom()
    :portion(:of_whole(share)) => if left.top() == 0
        or share.top() * left.bottom() > left.top() * share.bottom() {
      part.top() == part.bottom()
    } else {
      part.is_ratio(share.top() * left.bottom(), share.bottom() * left.top())
    }
    :portion(:of_rest(share)) => if left.top() == 0 or share.top() > share.bottom() {
      part.top() == part.bottom()
    } else {
      part.is_ratio(share.top(), share.bottom())
    }
    :remaining(share) => share.is_ratio(left.top(), left.bottom())
      or if left.top() == 0 or share.top() > share.bottom() {
        part.top() == part.bottom()
      } else {
        part.is_ratio(share.top(), share.bottom())
      }
    else => true
  }
}

proof fn nothing_gives_nothing(stock: Stock, extent: Extent) {
  require stock.units_at(:unused) == 0
  claim has_given(stock, stock, extent)
}

proof fn part_gives_portion(
  now: Stock,
  before: Stock,
  extent: Extent,
  left: Fraction,
  part: Fraction,
) {
  require before.has_unused(left), is_part(part, left, extent)
  require now.whole.value() == before.whole.value() * part.bottom()
  require now.units_at(:unused) == before.units_at(:unused) * (part.bottom() - part.top())
  claim has_given(now, before, extent)

  prove every was: Fraction {
    every after: Fraction {
      if before.has_unused(was) and leaves(extent, was, after) { now.has_unused(after) }
    }
  } by {
    same_share_leaves(extent, was, left, after)
    part_leaves(extent, left, part, after)
  }
}

proof fn same_share_leaves(extent: Extent, was: Fraction, left: Fraction, after: Fraction) {
  require was.is_ratio(left.top(), left.bottom()), leaves(extent, was, after)
  claim leaves(extent, left, after)

  if extent is :portion(:of_whole(share)) {
    first = was.top() * share.bottom() - share.top() * was.bottom()
    second = left.top() * share.bottom() - share.top() * left.bottom()
    prove first * left.bottom() == second * was.bottom()
    prove max(0, first) * left.bottom() == max(0, second) * was.bottom()
  } else if extent is :portion(:of_rest(share)) | :remaining(share) {}
}

proof fn part_leaves(extent: Extent, left: Fraction, part: Fraction, after: Fraction) {
  require is_part(part, left, extent), leaves(extent, left, after)
  claim after.is_ratio(left.top() * (part.bottom() - part.top()), left.bottom() * part.bottom())

  top = left.top() * (part.bottom() - part.top())
  bottom = left.bottom() * part.bottom()
  if extent is :portion(:of_whole(share)) {
    rest = left.top() * share.bottom() - share.top() * left.bottom()
    if left.top() == 0 or rest < 0 {
      prove top == 0 and max(0, rest) == 0
    } else {
      same_ratio(after, rest, left.bottom() * share.bottom(), top, bottom)
    }
  } else if extent is :portion(:of_rest(share)) | :remaining(share) {
    kept = share.bottom() - share.top()
    if left.top() == 0 or kept < 0 {} else {
      same_ratio(after, left.top() * kept, left.bottom() * share.bottom(), top, bottom)
    }
  }
}

// A fraction that's a / b is also c / d, if those are equal.
proof fn same_ratio(value: Fraction, a: Int, b: Int, c: Int, d: Int) {
  require b > 0, value.is_ratio(a, b), a * d == c * b
  claim value.is_ratio(c, d)
}
