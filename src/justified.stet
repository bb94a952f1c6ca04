// What it means for findings to be right, whatever found them, and the proof that this leaves only
// one verdict for each question. None of it runs, and it calls none of the code that it judges.
part of logic

// Every verdict has its reason.
pub spec fn is_right(rules: [Rule], findings: [Finding]) -> Bool {
  findings.size == rules.size and every question in 0..rules.size {
    match findings[question].verdict {
      :yes => is_proven(rules[question], findings, findings[question].step)
      :no => is_refuted(rules[question], findings, findings[question].step)
      :unsettled => is_possible(rules[question], findings, findings[question].step)
        and not follows(rules[question], findings)
    } and findings[question].step >= 0
  }
}

// Some way rests wholly on answers from earlier steps, so a yes never assumes itself.
pub spec fn is_proven(rule: Rule, findings: [Finding], step: Int) -> Bool {
  any way in rule.ways {
    every condition in way.conditions {
      holds(condition, findings) and step_of(condition, findings) < step
    }
  }
}

// Every way is closed by an earlier answer, or needs a yes that falls in the same step.
pub spec fn is_refuted(rule: Rule, findings: [Finding], step: Int) -> Bool {
  every way in rule.ways {
    any condition in way.conditions { closes(condition, findings, step) }
  }
}

// Some way is still open, and not merely because the question might be yes.
pub spec fn is_possible(rule: Rule, findings: [Finding], step: Int) -> Bool {
  any way in rule.ways {
    every condition in way.conditions {
      not is_false(condition, findings)
        and (not condition.wants_yes
          or holds(condition, findings)
          or step_of(condition, findings) < step)
    }
  }
}

// Some way has all that it needs.
pub spec fn follows(rule: Rule, findings: [Finding]) -> Bool {
  any way in rule.ways {
    every condition in way.conditions { holds(condition, findings) }
  }
}

// For a yes, these are all that one way needs, each met in an earlier step. For a no, they're what
// closes each way. For an unsettled question, they're all that one way needs, of which none is
// false and some are unsettled.
pub spec fn are_grounds(
  rule: Rule,
  findings: [Finding],
  finding: Finding,
  given: [Condition],
) -> Bool {
  match finding.verdict {
    :yes => (any way in rule.ways { way.conditions == given }) and every condition in given {
      holds(condition, findings) and step_of(condition, findings) < finding.step
    }
    :no => given.size == rule.ways.size and every at in 0..given.size {
      rule.ways[at].conditions.has(given[at]) and closes(given[at], findings, finding.step)
    }
    :unsettled => (any way in rule.ways { way.conditions == given })
      and (every condition in given { not is_false(condition, findings) })
      and any condition in given { finding_of(condition, findings).verdict == :unsettled }
  }
}

pub spec fn closes(condition: Condition, findings: [Finding], step: Int) -> Bool {
  is_false(condition, findings)
    and (step_of(condition, findings) < step
      or (condition.wants_yes and step_of(condition, findings) == step))
}

pub spec fn holds(condition: Condition, findings: [Finding]) -> Bool {
  match finding_of(condition, findings).verdict {
    :yes => condition.wants_yes
    :no => not condition.wants_yes
    :unsettled => false
  }
}

pub spec fn is_false(condition: Condition, findings: [Finding]) -> Bool {
  match finding_of(condition, findings).verdict {
    :yes => not condition.wants_yes
    :no => condition.wants_yes
    :unsettled => false
  }
}

pub spec fn step_of(condition: Condition, findings: [Finding]) -> Int {
  finding_of(condition, findings).step
}

// The code panics on a question that doesn't exist, but a definition needs a value for it.
pub spec fn finding_of(condition: Condition, findings: [Finding]) -> Finding {
  findings.get(condition.question) else Finding { verdict: :unsettled, step: 0 }
}

// Any two ways of reasoning that can justify their verdicts reach the same ones, in whatever order
// they took the questions.
pub proof fn order_never_matters(rules: [Rule], a: [Finding], b: [Finding]) {
  require is_right(rules, a), is_right(rules, b)
  claim every question in 0..rules.size { a[question].verdict == b[question].verdict }

  prove every question in 0..rules.size { a[question].verdict == b[question].verdict } by {
    // Each agrees with whatever the other settles, so they leave the same questions unsettled.
    agrees(rules, a, b, question)
    agrees(rules, b, a, question)
  }
}

// By induction on the step at which `a` settled the question. Within a circle that `a` ruled out in
// one step, it's by induction on the support that `b` would have for it.
proof fn agrees(rules: [Rule], a: [Finding], b: [Finding], question: Int) {
  require is_right(rules, a), is_right(rules, b), 0 <= question < rules.size
  claim if a[question].verdict != :unsettled { b[question].verdict == a[question].verdict }
  decreases (
    a[question].step,
    if b[question].verdict == :unsettled { 1 } else { 0 },
    b[question].step,
  )

  prove every other in 0..rules.size {
    if a[other].verdict != :unsettled and comes_before(a, b, other, question) {
      b[other].verdict == a[other].verdict
    }
  } by {
    agrees(rules, a, b, other)
  }
}

spec fn comes_before(a: [Finding], b: [Finding], x: Int, y: Int) -> Bool {
  0 <= x < a.size
    and 0 <= y < a.size
    and a.size == b.size
    and (a[x].step < a[y].step
      or (a[x].step == a[y].step
        and (if (b[x].verdict == :unsettled) == (b[y].verdict == :unsettled) {
          b[x].step < b[y].step
        } else {
          b[y].verdict == :unsettled
        })))
}

// The rest describes `settle` partway through.

spec fn is_right_so_far(rules: [Rule], findings: [Finding], step: Int) -> Bool {
  findings.size == rules.size and step >= 0 and every question in 0..rules.size {
    match findings[question].verdict {
      :yes => is_proven(rules[question], findings, findings[question].step)
        and 0 <= findings[question].step <= step
      :no => is_refuted(rules[question], findings, findings[question].step)
        and 0 <= findings[question].step <= step
      :unsettled => true
    }
  }
}

spec fn open_count(findings: [Finding]) -> Int {
  findings.count(finding => finding.verdict == :unsettled)
}

spec fn is_closed(rule: Rule, findings: [Finding]) -> Bool {
  every way in rule.ways {
    any condition in way.conditions { is_false(condition, findings) }
  }
}

spec fn leaves_nothing_met(rules: [Rule], findings: [Finding]) -> Bool {
  findings.size == rules.size and every question in 0..rules.size {
    if findings[question].verdict == :unsettled { not follows(rules[question], findings) }
  }
}

spec fn is_supposition(rules: [Rule], known: [Finding], supposed: [Finding], step: Int) -> Bool {
  known.size == rules.size and supposed.size == rules.size and every question in 0..rules.size {
    if known[question].verdict != :unsettled {
      supposed[question] == known[question]
    } else if supposed[question].verdict == :unsettled {
      is_possible(rules[question], supposed, supposed[question].step)
        and supposed[question].step > 0
    } else {
      supposed[question].verdict == :no and supposed[question].step == step
    }
  }
}

spec fn is_followed(rule: Rule, known: [Finding], step: Int, was: Finding, now: Finding) -> Bool {
  if was.verdict != :unsettled {
    now == was
  } else if follows(rule, known) {
    now.verdict == :yes and now.step == step
  } else if is_closed(rule, known) {
    now.verdict == :no and now.step == step
  } else {
    now == was
  }
}

spec fn is_reopened(
  rule: Rule,
  known: Finding,
  supposed: [Finding],
  pass: Int,
  was: Finding,
  now: Finding,
) -> Bool {
  if known.verdict == :unsettled and was.verdict == :no and not is_closed(rule, supposed) {
    now.verdict == :unsettled and now.step == pass
  } else {
    now == was
  }
}
