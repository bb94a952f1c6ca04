// Works out what's in each bag, by turning the labels into rules for the logic module.
part meaning

import ./cards { Label }
import ./logic { Condition, Finding, Rule, Verdict, Way }
import ./things { Bag, Color, Thing, color_of, is_in_play, max_bags, max_things }

// Each bag's label. A bag without one holds nothing.
pub data Board { labels: List<Label?> } where labels.size <= max_bags

// Is this thing in this bag?
pub data Question { thing: Thing, bag: Bag }

pub fn Question.index(self) -> Size { @bag * max_things + @thing.index() }

pub fn Question.from_index(index: Int) -> Question {
  Question { thing: Thing.from_index(index % max_things), bag: index / max_things }
}

// A board's rules and findings, both by `Question.index`.
pub type Contents {
  pub readonly board: Board,
  rules: List<Rule>,
  pub readonly findings: List<Finding>,
}
  claim logic.is_right(@rules, @findings)
  claim are_rules_of(@board, @rules)
  claim is_justified(@board, @findings)

pub fn Board.work_out(self) -> Contents {
  claim result.board == self

  // A bag of all bags that don't hold themselves is always unsettled about itself.
  claim every bag: Bag {
    if @labels.get(bag) is some(some(label)) and label.card == :non_self_holders {
      result.verdict(:bag(bag), bag) == :unsettled
    }
  }

  // A bag of all bags that hold themselves never gets into itself by assuming that it's there.
  claim every bag: Bag {
    if @labels.get(bag) is some(some(label)) and label.card == :self_holders {
      result.verdict(:bag(bag), bag) == :no
    }
  }

  rules = List.filled_by(@labels.size * max_things, index => @rule_for(Question.from_index(index)))
  findings = logic.settle(rules)
  proof rules_stand_for_labels(self, rules, findings)
  Contents { board: self, rules, findings }
}

pub fn Contents.verdict(self, thing: Thing, bag: Bag) -> Verdict {
  // A thing is in exactly when the label surely takes it, and out exactly when it can't.
  claim (result == :yes)
    == takes(@board, Evidence { findings: @findings, standard: :sure }, thing, bag)
  claim (result == :no)
    != takes(@board, Evidence { findings: @findings, standard: :not_false }, thing, bag)

  @findings[Question { thing, bag }.index()].verdict
}

// Returns the facts that account for a verdict.
pub fn Contents.grounds(self, thing: Thing, bag: Bag) -> List<Condition> {
  // They're true: for a yes each is met, for a no each is broken, and otherwise none is broken.
  claim every need in result {
    match @verdict(thing, bag) {
      :yes => logic.holds(need, @findings)
      :no => logic.is_false(need, @findings)
      :unsettled => not logic.is_false(need, @findings)
    }
  }

  // They're enough to decide the label, whatever else were so. With all of them it would take the
  // thing, or for a no, with none of them it wouldn't.
  claim every seen: Evidence {
    if @verdict(thing, bag) != :no and every need in result { seen.allows(need) } {
      takes(@board, seen, thing, bag)
    }
  }

  claim every seen: Evidence {
    if @verdict(thing, bag) == :no and every need in result { not seen.allows(need) } {
      not takes(@board, seen, thing, bag)
    }
  }

  logic.grounds(@rules, @findings, Question { thing, bag }.index())
}

// Returns the things about which the bag has this verdict.
pub fn Contents.list(self, bag: Bag, verdict: Verdict) -> List<Thing> {
  claim every thing: Thing {
    if is_in_play(thing, @board.labels.size) {
      result.has(thing) == (@verdict(thing, bag) == verdict)
    } else {
      not result.has(thing)
    }
  }

  @board.things().filter(thing => @verdict(thing, bag) == verdict)
}

pub fn Contents.worth(self, bag: Bag) -> Int {
  // Each sure trinket scores 1, each sure bag scores 2, and each unsettled thing costs 1.
  claim result
    == @board.things().count(thing => thing is :trinket(_, _) and @verdict(thing, bag) == :yes)
      + 2 * @board.things().count(thing => thing is :bag(_) and @verdict(thing, bag) == :yes)
      - @board.things().count(thing => @verdict(thing, bag) == :unsettled)

  @board.things().sum(thing => points(thing, @verdict(thing, bag)))
}

// What a thing is worth to a bag.
pub table points(thing: Thing, verdict: Verdict) -> Int {
  :trinket(_, _) | :yes       => 1
  :bag(_)        | :yes       => 2
  _              | :no        => 0
  _              | :unsettled => -1
}

pub fn Board.bags(self) -> List<Bag> { List.filled_by(@labels.size, bag => Bag(bag)) }

pub fn Board.things(self) -> List<Thing> {
  claim every thing: Thing {
    result.count_of(thing) == Int(is_in_play(thing, @labels.size))
  }

  things.in_play(@labels.size)
}

pub fn Board.has(self, thing: Thing) -> Bool { thing is not :bag(bag) or bag < @labels.size }

// What each card means.
fn Board.rule_for(self, question: Question) -> Rule {
  claim every seen: Evidence {
    seen.meets(result) == takes(self, seen, question.thing, question.bag)
  }

  thing = question.thing
  Label { card, named } = @labels[question.bag] else return plainly(false)
  if not @has(thing) { return plainly(false) }

  match (card, thing) {
    (:colored(color), _) => plainly(thing.color() == color)
    (:inside, _) => all_of([is_in(thing, named[0])])
    (:outside, _) => all_of([is_out(thing, named[0])])
    (:in_either, _) => any_of([is_in(thing, named[0]), is_in(thing, named[1])])
    (:in_first_only, _) => all_of([is_in(thing, named[0]), is_out(thing, named[1])])
    (:nested_inside, _) => Rule {
      ways: @bags()
        .map(inner => Way { conditions: [is_in(:bag(inner), named[0]), is_in(thing, inner)] }),
    }
    (:shaped(shape), :trinket(_, its_shape)) => plainly(its_shape == shape)
    (:shaped(shape), :bag(bag)) =>
      any_of(Color.all.map(color => is_in(:trinket(color, shape), bag)))

    // The other cards take only bags.
    (_, :trinket(_, _)) => plainly(false)
    (:all_bags, :bag(_)) => plainly(true)
    (:empty_bags, :bag(bag)) => all_of(@things().map(item => is_out(item, bag)))
    (:self_holders, :bag(bag)) => all_of([is_in(thing, bag)])
    (:non_self_holders, :bag(bag)) => all_of([is_out(thing, bag)])
    (:holders_of_color(color), :bag(bag)) => any_of(@colored(color).map(item => is_in(item, bag)))
    (:non_holders_of_color(color), :bag(bag)) =>
      all_of(@colored(color).map(item => is_out(item, bag)))
    (:non_holders_of, :bag(bag)) => all_of([is_out(:bag(named[0]), bag)])
  }
}

fn Board.colored(self, color: Color) -> List<Thing> {
  @things().filter(thing => thing.color() == color)
}

fn is_in(thing: Thing, bag: Bag) -> Condition {
  Condition { question: Question { thing, bag }.index(), wants_yes: true }
}

fn is_out(thing: Thing, bag: Bag) -> Condition {
  Condition { question: Question { thing, bag }.index(), wants_yes: false }
}

fn plainly(fits: Bool) -> Rule {
  if fits { all_of([]) } else { any_of([]) }
}

fn all_of(take conditions: List<Condition>) -> Rule { Rule { ways: [Way { conditions }] } }

fn any_of(conditions: [Condition]) -> Rule {
  Rule { ways: conditions.map(condition => Way { conditions: [condition] }) }
}
