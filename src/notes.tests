fn on_line(number: Int) -> Quote { line.Line.new(number, "塩").quote(0, 1) }

fn finding(kind: Kind, line: Int) -> Finding {
  Finding { kind, quote: on_line(line), message: "found", items: [0, 1] }
}

fn verdicts(found: Finding, gap: Gap) -> List<Text> {
  judge([found], [gap]).map(note => "{note.severity.name} {note.kind.code}")
}

const vague = Gap { quote: on_line(5), message: "what?" }

test "unclear wording turns what it might explain into a question" {
  expect verdicts(finding(:not_in_dish, 4), vague) == ["question not-in-dish", "question unclear"]
  expect verdicts(finding(:used_twice, 6), vague) == ["question unclear", "question used-twice"]
  expect judge([finding(:never_added, 2)], [vague])[0].message
    == "found, or does the wording on line 5 explain it?"
}

test "it can't explain an earlier second use, or an undefined group" {
  expect verdicts(finding(:used_twice, 4), vague)[0] == "problem used-twice"
  expect verdicts(finding(:undefined_group, 6), vague)[1] == "problem undefined-group"
}

test "an unknown verb can't explain an ingredient that's never mentioned" {
  untouched = Finding { ..finding(:never_added, 2), is_untouched: true }
  verb = Gap { ..vague, is_contained: true }
  expect verdicts(untouched, verb)[0] == "problem never-added"
  expect verdicts(untouched, Gap { ..verb, items: [1] })[0] == "question never-added"
  expect verdicts(untouched, Gap { ..verb, items: [0, 1] }) == ["question unclear"]
}
