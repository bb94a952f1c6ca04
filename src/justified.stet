// What it means for findings to be right, whatever found them, and the proof that this leaves only
// one verdict for each question. None of it runs, and it calls none of the code that it judges.
part of logic

// Every verdict has its reason.
pub spec fn is_right(rules: [Rule], findings: [Finding]) -> Bool {
  findings.size == rules.size and every question in 0..rules.size {
    match findings[question].verdict {
      :yes => is_proven(rules[question], findings, findings[question].wave)
      :no => is_refuted(rules[question], findings, findings[question].wave)
      :unsettled => is_possible(rules[question], findings, findings[question].wave)
        and not follows(rules[question], findings)
    } and findings[question].wave >= 0
  }
}

// Some way rests wholly on answers from earlier waves, so a yes never assumes itself.
pub spec fn is_proven(rule: Rule, findings: [Finding], wave: Int) -> Bool {
  any way in rule.ways {
    every condition in way.conditions {
      holds(condition, findings) and wave_of(condition, findings) < wave
    }
  }
}

// Every way is closed by an earlier answer, or needs a yes that falls in the same wave.
pub spec fn is_refuted(rule: Rule, findings: [Finding], wave: Int) -> Bool {
  every way in rule.ways {
    any condition in way.conditions { closes(condition, findings, wave) }
  }
}

// Some way is still open, and not merely because the question might be yes.
pub spec fn is_possible(rule: Rule, findings: [Finding], wave: Int) -> Bool {
  any way in rule.ways {
    every condition in way.conditions {
      not is_false(condition, findings)
        and (not condition.wants_yes
          or holds(condition, findings)
          or wave_of(condition, findings) < wave)
    }
  }
}

// Some way has all that it needs.
pub spec fn follows(rule: Rule, findings: [Finding]) -> Bool {
  any way in rule.ways {
    every condition in way.conditions { holds(condition, findings) }
  }
}

// For a yes, these are all that one way needs, each met in an earlier wave. For a no, they're what
// closes each way. For an unsettled question, they're all that one way needs, of which none is
// false and some are unsettled.
pub spec fn are_grounds(
  rule: Rule,
  findings: [Finding],
  finding: Finding,
  given: [Condition],
) -> Bool {
  match finding.verdict {
    :yes => (any way in rule.ways { way.conditions == given }) and every condition in given {
      holds(condition, findings) and wave_of(condition, findings) < finding.wave
    }
    :no => given.size == rule.ways.size and every at in 0..given.size {
      rule.ways[at].conditions.has(given[at]) and closes(given[at], findings, finding.wave)
    }
    :unsettled => (any way in rule.ways { way.conditions == given })
      and (every condition in given { not is_false(condition, findings) })
      and any condition in given { finding_of(condition, findings).verdict == :unsettled }
  }
}

pub spec fn closes(condition: Condition, findings: [Finding], wave: Int) -> Bool {
  is_false(condition, findings)
    and (wave_of(condition, findings) < wave
      or (condition.wants_yes and wave_of(condition, findings) == wave))
}

pub spec fn holds(condition: Condition, findings: [Finding]) -> Bool {
  match finding_of(condition, findings).verdict {
    :yes => condition.wants_yes
    :no => not condition.wants_yes
    :unsettled => false
  }
}

pub spec fn is_false(condition: Condition, findings: [Finding]) -> Bool {
  match finding_of(condition, findings).verdict {
    :yes => not condition.wants_yes
    :no => condition.wants_yes
    :unsettled => false
  }
}

pub spec fn wave_of(condition: Condition, findings: [Finding]) -> Int {
  finding_of(condition, findings).wave
}

// The code panics on a question that doesn't exist, but a definition needs a value for it.
pub spec fn finding_of(condition: Condition, findings: [Finding]) -> Finding {
  findings.get(condition.question) else Finding { verdict: :unsettled, wave: 0 }
}

// Any two ways of reasoning that can justify their verdicts reach the same ones, in whatever order
// they took the questions.
pub proof fn order_never_matters(rules: [Rule], a: [Finding], b: [Finding]) {
  require is_right(rules, a), is_right(rules, b)
  claim every question in 0..rules.size { a[question].verdict == b[question].verdict }

  prove every question in 0..rules.size { a[question].verdict == b[question].verdict } by {
    // Each agrees with whatever the other settles, so they leave the same questions unsettled.
    agrees(rules, a, b, question)
    agrees(rules, b, a, question)
  }
}

// By induction on the wave at which `a` settled the question. Within a circle that `a` ruled out in
// one wave, it's by induction on the support that `b` would have for it.
proof fn agrees(rules: [Rule], a: [Finding], b: [Finding], question: Int) {
  require is_right(rules, a), is_right(rules, b), 0 <= question < rules.size
  claim if a[question].verdict != :unsettled { b[question].verdict == a[question].verdict }
  decreases (
    a[question].wave,
    if b[question].verdict == :unsettled { 1 } else { 0 },
    b[question].wave,
  )

  prove every other in 0..rules.size {
    if a[other].verdict != :unsettled and comes_before(a, b, other, question) {
      b[other].verdict == a[other].verdict
    }
  } by {
    agrees(rules, a, b, other)
  }
}

spec fn comes_before(a: [Finding], b: [Finding], x: Int, y: Int) -> Bool {
  0 <= x < a.size
    and 0 <= y < a.size
    and a.size == b.size
    and (a[x].wave < a[y].wave
      or (a[x].wave == a[y].wave
        and (if (b[x].verdict == :unsettled) == (b[y].verdict == :unsettled) {
          b[x].wave < b[y].wave
        } else {
          b[y].verdict == :unsettled
        })))
}

// The rest describes `settle` partway through.

spec fn is_right_so_far(rules: [Rule], findings: [Finding], wave: Int) -> Bool {
  findings.size == rules.size and wave >= 0 and every question in 0..rules.size {
    match findings[question].verdict {
      :yes => is_proven(rules[question], findings, findings[question].wave)
        and 0 <= findings[question].wave <= wave
      :no => is_refuted(rules[question], findings, findings[question].wave)
        and 0 <= findings[question].wave <= wave
      :unsettled => true
    }
  }
}

spec fn open_count(findings: [Finding]) -> Int {
  findings.count(finding => finding.verdict == :unsettled)
}

spec fn is_closed(rule: Rule, findings: [Finding]) -> Bool {
  every way in rule.ways {
    any condition in way.conditions { is_false(condition, findings) }
  }
}

spec fn leaves_nothing_met(rules: [Rule], findings: [Finding]) -> Bool {
  findings.size == rules.size and every question in 0..rules.size {
    if findings[question].verdict == :unsettled { not follows(rules[question], findings) }
  }
}

spec fn is_supposition(rules: [Rule], known: [Finding], supposed: [Finding], wave: Int) -> Bool {
  known.size == rules.size and supposed.size == rules.size and every question in 0..rules.size {
    if known[question].verdict != :unsettled {
      supposed[question] == known[question]
    } else if supposed[question].verdict == :unsettled {
      is_possible(rules[question], supposed, supposed[question].wave)
        and supposed[question].wave > 0
    } else {
      supposed[question].verdict == :no and supposed[question].wave == wave
    }
  }
}

spec fn is_followed(rule: Rule, known: [Finding], wave: Int, was: Finding, now: Finding) -> Bool {
  if was.verdict != :unsettled {
    now == was
  } else if follows(rule, known) {
    now.verdict == :yes and now.wave == wave
  } else if is_closed(rule, known) {
    now.verdict == :no and now.wave == wave
  } else {
    now == was
  }
}

spec fn is_reopened(
  rule: Rule,
  known: Finding,
  supposed: [Finding],
  pass: Int,
  was: Finding,
  now: Finding,
) -> Bool {
  if known.verdict == :unsettled and was.verdict == :no and not is_closed(rule, supposed) {
    now.verdict == :unsettled and now.wave == pass
  } else {
    now == was
  }
}
