// Settles yes-or-no questions whose answers depend on each other, even in circles. The result is
// what logicians call the well-founded model. This module knows nothing of bags.
//
// A question is an index into a list of rules, and into the list of findings for those rules.
part justified

pub type Verdict = yes | no | unsettled

// That another question's answer is yes, or that it's no.
pub data Condition { question: Size, wants_yes: Bool }

// One way to reach a yes, which needs all of its conditions. With none, it's a plain fact.
pub data Way { conditions: List<Condition> }

// A question's answer is yes if any of these ways works out.
pub data Rule { ways: List<Way> }

// `settle` finds answers in waves. For a yes or a no, `wave` is the one that settled
// it. For an unsettled question, it's the pass in which `rule_out_circles` reopened it.
pub data Finding { verdict: Verdict, wave: Int }

pub fn Condition.is_met(self, findings: [Finding]) -> Bool {
  findings[@question].verdict == if @wants_yes { Verdict.yes } else { Verdict.no }
}

pub fn Condition.is_broken(self, findings: [Finding]) -> Bool {
  findings[@question].verdict == if @wants_yes { Verdict.no } else { Verdict.yes }
}

pub fn Condition.is_unsettled(self, findings: [Finding]) -> Bool {
  findings[@question].verdict == :unsettled
}

pub fn Way.is_met(self, findings: [Finding]) -> Bool {
  @conditions.all(condition => condition.is_met(findings))
}

pub fn Way.is_broken(self, findings: [Finding]) -> Bool {
  @conditions.any(condition => condition.is_broken(findings))
}

fn Rule.is_met(self, findings: [Finding]) -> Bool {
  claim result == follows(self, findings)

  @ways.any(way => way.is_met(findings))
}

fn Rule.is_broken(self, findings: [Finding]) -> Bool {
  claim result == is_closed(self, findings)

  @ways.all(way => way.is_broken(findings))
}

// Works outward from the plain facts. Each wave reads only what earlier waves found, so it can't
// matter which question it looks at first.
pub fn settle(rules: [Rule]) -> List<Finding> {
  claim is_right(rules, result)
  claim terminates

  var known = List.filled(rules.size, Finding { verdict: :unsettled, wave: 0 }), wave = 0
  loop {
    // Whatever has been settled is justified, and each wave settles something more.
    invariant is_right_so_far(rules, known, wave)
    decreases open_count(known)

    wave += 1
    var next = follow_rules(rules, known, wave)
    if next == known {
      next = rule_out_circles(rules, known, wave)
      if has_same_verdicts(next, known) { return next }
    }

    known = next
  }
}

fn has_same_verdicts(a: [Finding], b: [Finding]) -> Bool {
  a.map(finding => finding.verdict) == b.map(finding => finding.verdict)
}

// Settles each question whose answer follows directly from what's known.
fn follow_rules(rules: [Rule], known: [Finding], wave: Int) -> List<Finding> {
  proved require is_right_so_far(rules, known, wave - 1)
  claim is_right_so_far(rules, result, wave)
  claim if result == known { leaves_nothing_met(rules, known) }
  claim result == known or open_count(result) < open_count(known)

  var next = copy known
  for question, rule in rules {
    invariant every at in 0..known.size {
      if at < question {
        is_followed(rules[at], known, wave, known[at], next[at])
      } else {
        next[at] == known[at]
      }
    }

    if known[question].verdict != :unsettled { continue }
    if rule.is_met(known) {
      next[question] = Finding { verdict: :yes, wave }
    } else if rule.is_broken(known) {
      next[question] = Finding { verdict: :no, wave }
    }
  }

  next
}

// Answers no to the questions that could only be yes by assuming each other. It supposes that
// every unsettled question is a no, and then reopens each that still has a way to be yes.
fn rule_out_circles(rules: [Rule], known: [Finding], wave: Int) -> List<Finding> {
  proved require is_right_so_far(rules, known, wave - 1)
  claim is_supposition(rules, known, result, wave)
  claim is_right_so_far(rules, result, wave)

  var supposed = known.map(finding => {
    if finding.verdict == :unsettled { Finding { verdict: :no, wave } } else { finding }
  })

  var pass = 0
  loop {
    invariant is_supposition(rules, known, supposed, wave)
    invariant every at in 0..supposed.size {
      if supposed[at].verdict == :unsettled { supposed[at].wave <= pass }
    }

    decreases supposed.size - open_count(supposed)

    pass += 1
    next = reopen(rules, known, supposed, pass)
    if next == supposed { return next }
    supposed = next
  }
}

fn reopen(rules: [Rule], known: [Finding], supposed: [Finding], pass: Int) -> List<Finding> {
  proved require known.size == rules.size, supposed.size == rules.size
  claim result.size == supposed.size
  claim every at in 0..supposed.size {
    is_reopened(rules[at], known[at], supposed, pass, supposed[at], result[at])
  }

  claim result == supposed or open_count(result) > open_count(supposed)

  var next = copy supposed
  for question, rule in rules {
    is_supposed = known[question].verdict == :unsettled and supposed[question].verdict == :no
    if is_supposed and not rule.is_broken(supposed) {
      next[question] = Finding { verdict: :unsettled, wave: pass }
    }
  }

  next
}

// Returns the conditions that account for a question's verdict.
pub fn grounds(rules: [Rule], findings: [Finding], question: Size) -> List<Condition> {
  proved require is_right(rules, findings)
  claim are_grounds(rules[question], findings, findings[question], result)

  ways = rules[question].ways
  Finding { verdict, wave } = findings[question]
  match verdict {
    :yes => {
      way = ways.first_where(
        way => way.conditions.all(
          condition => condition.is_met(findings) and condition.is_earlier(findings, wave)
        )
      ) else panic("a yes is proven")
      way.conditions
    }
    :no => ways.map(way => way.obstacle(findings, wave))
    :unsettled => {
      way = ways.first_where(way => way.is_open(findings, wave))
        else panic("an unsettled question is possible")
      way.conditions
    }
  }
}

// Returns the one of an unsettled question's grounds that's followed toward its circle.
pub fn lead(findings: [Finding], given: [Condition]) -> Condition {
  claim given.has(result) and finding_of(result, findings).verdict == :unsettled

  given.first_where(condition => condition.is_unsettled(findings))
    else panic("an unsettled question doesn't follow")
}

pub fn Condition.is_earlier(self, findings: [Finding], wave: Int) -> Bool {
  findings[@question].wave < wave
}

// An earlier answer is a plainer reason than a circle, so it's preferred.
fn Way.obstacle(self, findings: [Finding], wave: Int) -> Condition {
  broken = @conditions.filter(condition => condition.is_broken(findings))
  broken.first_where(condition => condition.is_earlier(findings, wave))
    else broken.first_where(
      condition => condition.wants_yes and findings[condition.question].wave == wave
    )
    else panic("a no is refuted")
}

// Following such ways always leads to a circle that has a "not" in it.
fn Way.is_open(self, findings: [Finding], wave: Int) -> Bool {
  @conditions.all(condition => {
    condition.is_met(findings)
      or (not condition.is_broken(findings)
        and (not condition.wants_yes or condition.is_earlier(findings, wave)))
  })
}
