fn yes(question: Size) -> Condition { Condition { question, wants_yes: true } }

fn no(question: Size) -> Condition { Condition { question, wants_yes: false } }

fn all_of(take conditions: List<Condition>) -> Rule { Rule { ways: [Way { conditions }] } }

fn any_of(conditions: [Condition]) -> Rule {
  Rule { ways: conditions.map(condition => Way { conditions: [condition] }) }
}

fn verdicts(rules: [Rule]) -> Text { settle(rules).map(finding => finding.verdict.name).join(" ") }

test "answers spread outward from plain facts, a wave at a time" {
  rules = [all_of([no(1), yes(2)]), all_of([no(2)]), all_of([]), any_of([])]
  expect verdicts(rules) == "yes no yes no"
  expect settle(rules).map(finding => finding.wave) == [3, 2, 1, 1]
  expect verdicts([]) == ""
}

test "nothing is yes by assuming itself" {
  expect verdicts([all_of([yes(0)])]) == "no"
  expect verdicts([all_of([yes(1)]), all_of([yes(0)]), all_of([no(0)])]) == "no no yes"
}

test "a circle with a way in from a fact is yes" {
  expect verdicts([all_of([yes(1)]), any_of([yes(0), yes(2)]), all_of([])]) == "yes yes yes"
}

test "a circle through a not is unsettled, and so is what hangs on it" {
  expect verdicts([all_of([no(0)]), all_of([yes(0)])]) == "unsettled unsettled"
  expect verdicts([all_of([no(1)]), all_of([no(0)])]) == "unsettled unsettled"
  expect verdicts([any_of([yes(0), no(0)])]) == "unsettled"
}

test "a paradox does no harm where the answer follows without it" {
  rules = [all_of([no(0)]), all_of([]), any_of([yes(0), yes(1)]), all_of([yes(0), no(1)])]
  expect verdicts(rules) == "unsettled yes yes no"
}

test "ruling out one circle can leave another with nothing to stand on" {
  rules = [all_of([yes(0)]), all_of([no(0)]), any_of([no(1), yes(2)]), all_of([no(2)])]
  expect verdicts(rules) == "no yes no yes"
}
