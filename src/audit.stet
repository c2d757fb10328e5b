// Words what's left in the kitchen after the last step as findings.
import ./kitchen { Kitchen }
import ./line { Quote }
import ./notes { Finding, Kind }
import ./stock { Place }

// Whether a note of this kind, at this quote, is the one for these items in this place. What's
// unused is noted where the first of them is listed, and a mixture where it was last handled.
pub spec fn fits(kitchen: Kitchen, kind: Kind, quote: Quote, items: [Int], place: Place) -> Bool {
  not items.is_empty()
    and (every item in items { kitchen.is_leftover(item, place) })
    and match place {
      :unused =>
        kind is :never_added | :partly_added and quote == kitchen.items[items[0]].ingredient.quote
      :bowl(id) => kind is :set_aside | :not_in_dish and quote == kitchen.bowls[id].last_touch.quote
      :discarded => false
    }
}

// Whether an amount that wasn't exact, or wording with two readings, may have left them there.
pub spec fn is_in_doubt(kitchen: Kitchen, items: [Int], place: Place) -> Bool {
  (any item in items { kitchen.items.get(item)?.is_inexact == true })
    or (place is :bowl(id) and kitchen.bowls.get(id)?.is_doubtful == true)
    or (place == :unused and are_excused(kitchen, items))
}

pub spec fn are_excused(kitchen: Kitchen, items: [Int]) -> Bool {
  every item in items { kitchen.items.get(item)?.is_excused == true }
}

pub spec fn reports(kitchen: Kitchen, finding: Finding, place: Place) -> Bool {
  fits(kitchen, finding.kind, finding.quote, finding.items, place)
    and (not finding.is_guess or is_in_doubt(kitchen, finding.items, place))
}

pub fn forgotten(kitchen: Kitchen) -> List<Finding> {
  // Each leftover is in a finding.
  claim every item in 0..kitchen.items.size {
    every place: Place {
      if kitchen.is_leftover(item, place) {
        any finding in result { finding.items.has(item) and reports(kitchen, finding, place) }
      }
    }
  }

  // Each finding is about leftovers, and nothing else.
  claim every finding in result {
    any place: Place { reports(kitchen, finding, place) }
  }

  (unused, stranded) = sort_leftovers(kitchen)
  var findings = unused_findings(kitchen, unused)

  for id, items in stranded {
    invariant every item in unused {
      any finding in findings {
        finding.items.has(item) and reports(kitchen, finding, :unused)
      }
    }

    invariant every done, held in stranded {
      if not _rest.has(done) {
        any finding in findings {
          finding.items == held and reports(kitchen, finding, :bowl(done))
        }
      }
    }

    finding = stranded_finding(kitchen, id, items)
    prove reports(kitchen, finding, :bowl(id))
    findings.push(finding)
  }

  findings
}

// Returns the items that are unused, and those that are stranded in each bowl.
fn sort_leftovers(kitchen: Kitchen) -> (List<Int>, Map<Int, List<Int>>) {
  claim every item: Int { result.0.has(item) == kitchen.is_leftover(item, :unused) }
  claim every id, items in result.1 {
    not items.is_empty() and every item in items { kitchen.is_leftover(item, :bowl(id)) }
  }

  claim every item in 0..kitchen.items.size {
    every id in 0..kitchen.bowls.size {
      if kitchen.is_leftover(item, :bowl(id)) {
        result.1.get(id) is some(items) and items.has(item)
      }
    }
  }

  leftovers = kitchen.leftovers()
  var unused = List<Int>(), stranded = Map<Int, List<Int>>()
  for at, leftover in leftovers {
    invariant every done in leftovers[..at] {
      if done.place is :bowl(id) {
        stranded.get(id) is some(items) and items.has(done.item)
      } else {
        unused.has(done.item)
      }
    }

    if leftover.place is :bowl(id) {
      stranded.get_or_insert(id, []).push(leftover.item)
    } else {
      unused.push(leftover.item)
    }
  }

  (unused, stranded)
}

// A group that's forgotten as a whole gets one note.
fn unused_findings(kitchen: Kitchen, unused: [Int]) -> List<Finding> {
  proved require every item in unused { kitchen.is_leftover(item, :unused) }
  claim every item in unused {
    any finding in result { finding.items.has(item) }
  }

  claim every finding in result { reports(kitchen, finding, :unused) }

  var groups = Map<Text, List<Int>>()
  for item, tracked in kitchen.items {
    for label in tracked.ingredient.groups { groups.get_or_insert(label, []).push(item) }
  }

  var findings = List<Finding>(), pending = Set.of(unused)
  for label, members in groups {
    invariant every item in pending { unused.has(item) }
    invariant every finding in findings { reports(kitchen, finding, :unused) }
    invariant every item in unused {
      pending.has(item) or any finding in findings { finding.items.has(item) }
    }

    share = kitchen.items[members[0]].stock.share_at(:unused)
    is_uniform = members.all(
      item => pending.has(item) and kitchen.items[item].stock.share_at(:unused) == share
    )
    if members.size > 1 and is_uniform {
      findings.push(unused_finding(kitchen, "{label} ({kitchen.names(members)})", members))
      spec before = pending
      for item in members {
        invariant every other: Int {
          if pending.has(other) { before.has(other) }
        }

        invariant every other: Int {
          if before.has(other) { pending.has(other) or members.has(other) }
        }

        _ = pending.swap_remove(item)
      }
    }
  }

  for at, item in unused {
    invariant every finding in findings { reports(kitchen, finding, :unused) }
    invariant every other in unused {
      pending.has(other) or any finding in findings { finding.items.has(other) }
    }

    invariant every done in unused[..at] {
      any finding in findings { finding.items.has(done) }
    }

    if pending.has(item) {
      findings.push(unused_finding(kitchen, kitchen.names([item]), [item]))
    }
  }

  findings
}

// The items all have the same share unused.
fn unused_finding(kitchen: Kitchen, subject: Str, items: [Int]) -> Finding {
  claim result.items == items and result.kind is :never_added | :partly_added
  claim result.quote == kitchen.items[items[0]].ingredient.quote
  claim if result.is_guess { is_in_doubt(kitchen, items, :unused) }
  claim if are_excused(kitchen, items) { result.is_guess }

  first = kitchen.items[items[0]]
  is_inexact = items.any(item => kitchen.items[item].is_inexact)
  is_excused = items.all(item => kitchen.items[item].is_excused)
  finding = Finding {
    kind: :never_added,
    quote: first.ingredient.quote,
    message: "",
    items,
    is_guess: is_excused,
  }

  if first.last_draw is some(site) {
    share = if is_inexact { "some" } else { "{first.stock.share_at(:unused)}" }
    message = "{share} of {subject} is left after step {site.step} and never added"
    return Finding { ..finding, kind: :partly_added, message, is_guess: is_inexact or is_excused }
  }

  if items.filter_map(item => kitchen.items[item].preparation).first() is some(site) {
    return Finding {
      ..finding,
      message: "{subject} is prepared in step {site.step} but never added",
    }
  }

  Finding { ..finding, message: "{subject} is never added", is_untouched: true }
}

fn stranded_finding(kitchen: Kitchen, id: Int, items: [Int]) -> Finding {
  claim result.items == items and result.kind is :set_aside | :not_in_dish
  claim result.quote == kitchen.bowls[id].last_touch.quote
  claim if result.is_guess { is_in_doubt(kitchen, items, :bowl(id)) }

  bowl = kitchen.bowls[id]
  is_inexact = items.any(item => kitchen.items[item].is_inexact)
  names = kitchen.names(items)
  mixture = if items.size == 1 { names } else { "the mixture of {names}" }
  share = kitchen.items[items[0]].stock.share_at(:bowl(id))
  is_uniform = items.all(item => kitchen.items[item].stock.share_at(:bowl(id)) == share)
  part = if is_uniform { share } else { bowl.left }
  subject = if part.is_one() {
    mixture
  } else if is_inexact {
    "some of {mixture}"
  } else {
    "{part} of {mixture}"
  }

  step = bowl.last_touch.step
  Finding {
    kind: if bowl.is_set_aside { :set_aside } else { :not_in_dish },
    quote: bowl.last_touch.quote,
    message: if bowl.is_set_aside {
      "{subject} is set aside in step {step} and never reaches the dish"
    } else {
      "{subject} from step {step} never reaches the dish"
    },
    items,
    is_guess: bowl.is_doubtful or (is_inexact and not bowl.left.is_one()),
  }
}
