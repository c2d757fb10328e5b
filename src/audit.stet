// Words what's left in the kitchen after the last step as findings.
import ./kitchen { Kitchen }
import ./notes { Finding }

pub fn forgotten(kitchen: Kitchen) -> List<Finding> {
  var unused = List<Int>(), stranded = Map<Int, List<Int>>()
  for leftover in kitchen.leftovers() {
    if leftover.place is :bowl(id) {
      stranded.get_or_insert(id, []).push(leftover.item)
    } else {
      unused.push(leftover.item)
    }
  }

  unused_findings(kitchen, unused)
    + stranded.map((id, items) => stranded_finding(kitchen, id, items))
}

// A group that's forgotten as a whole gets one note.
fn unused_findings(kitchen: Kitchen, unused: [Int]) -> List<Finding> {
  var groups = Map<Text, List<Int>>()
  for item, tracked in kitchen.items {
    for label in tracked.ingredient.groups { groups.get_or_insert(label, []).push(item) }
  }

  var findings = List<Finding>(), pending = Set.of(unused)
  for label, members in groups {
    share = kitchen.items[members[0]].stock.share_at(:unused)
    is_uniform = members.all(
      item => pending.has(item) and kitchen.items[item].stock.share_at(:unused) == share
    )
    if members.size > 1 and is_uniform {
      findings.push(unused_finding(kitchen, "{label} ({kitchen.names(members)})", members))
      for item in members { _ = pending.swap_remove(item) }
    }
  }

  for item in unused {
    if pending.has(item) {
      findings.push(unused_finding(kitchen, kitchen.names([item]), [item]))
    }
  }

  findings
}

// The items all have the same share unused.
fn unused_finding(kitchen: Kitchen, subject: Str, items: [Int]) -> Finding {
  first = kitchen.items[items[0]]
  is_inexact = items.any(item => kitchen.items[item].is_inexact)
  finding = Finding { kind: :never_added, quote: first.ingredient.quote, message: "", items }
  if first.last_draw is some(site) {
    share = if is_inexact { "some" } else { "{first.stock.share_at(:unused)}" }
    message = "{share} of {subject} is left after step {site.step} and never added"
    return Finding { ..finding, kind: :partly_added, message, is_guess: is_inexact }
  }

  if items.filter_map(item => kitchen.items[item].preparation).first() is some(site) {
    return Finding {
      ..finding,
      message: "{subject} is prepared in step {site.step} but never added",
    }
  }

  Finding { ..finding, message: "{subject} is never added", is_untouched: true }
}

fn stranded_finding(kitchen: Kitchen, id: Int, items: [Int]) -> Finding {
  bowl = kitchen.bowls[id]
  is_inexact = items.any(item => kitchen.items[item].is_inexact)
  names = kitchen.names(items)
  mixture = if items.size == 1 { names } else { "the mixture of {names}" }
  share = kitchen.items[items[0]].stock.share_at(:bowl(id))
  is_uniform = items.all(item => kitchen.items[item].stock.share_at(:bowl(id)) == share)
  part = if is_uniform { share } else { bowl.left }
  subject = if part.is_one() {
    mixture
  } else if is_inexact {
    "some of {mixture}"
  } else {
    "{part} of {mixture}"
  }

  step = bowl.last_touch.step
  Finding {
    kind: if bowl.is_set_aside { :set_aside } else { :not_in_dish },
    quote: bowl.last_touch.quote,
    message: if bowl.is_set_aside {
      "{subject} is set aside in step {step} and never reaches the dish"
    } else {
      "{subject} from step {step} never reaches the dish"
    },
    items,
    is_guess: bowl.is_doubtful or (is_inexact and not bowl.left.is_one()),
  }
}
