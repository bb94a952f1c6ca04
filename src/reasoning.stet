// Puts into words why a thing is in a bag, is out of it, or is unsettled.
import ./board { Contents, Question }
import ./logic { Condition, Verdict }
import ./things { Bag, Thing, letter }
import ./view { paragraph }

// A player can ask about any step, so a longer argument is read in parts.
const max_steps = 20

// A verdict of one bag, and its grounds. Plain facts have no grounds, and share a step. `wave`
// is when the solver found the verdict.
data Step { bag: Bag, items: List<Thing>, verdict: Verdict, wave: Int, grounds: List<Condition> }

pub fn explain(contents: Contents, question: Question) -> Text {
  steps = argument(contents, question)
  var text = "Is {question.thing.name()} in {letter(question.bag)}? {answer(steps[0].verdict)}\n"
  for step in steps.first_items(max_steps) { text.add(paragraph(sentence(contents, step), 2)) }
  if steps.get(max_steps) is some(next) {
    text.add(
      "  There's more. Ask about any step, as in: why {next.items[0].name()} in {letter(next.bag)}\n"
    )
  }

  if steps[0].verdict == :unsettled {
    text.add("That leads to a circle with a \"not\" in it, which no plain fact settles.\n")
  } else if steps.any(step => not assumptions(contents, step).is_empty()) {
    text.add("Nothing gets into a bag by assuming itself.\n")
  }

  text
}

table answer(verdict: Verdict) -> Str {
  :yes       => "Yes."
  :no        => "No."
  :unsettled => "That can't be settled."
}

// Returns the step for a question, and then those for all that it rests on, each only once. From
// an unsettled step, it follows just one need.
fn argument(contents: Contents, asked: Question) -> List<Step> {
  var steps = List<Step>(), queue: List<Size> = [asked.index()], done = 0
  while queue.get(done) is some(index) {
    done += 1
    Question { thing, bag } = Question.from_index(index)
    logic.Finding { verdict, wave } = contents.findings[index]
    grounds = contents.grounds(thing, bag)
    if verdict == :unsettled {
      queue.push_unique(logic.lead(contents.findings, grounds).question)
    } else {
      for ground in grounds { queue.push_unique(ground.question) }
    }

    alike = steps.find_where(
      step => step.bag == bag and step.verdict == verdict and step.grounds.is_empty()
    )
    if grounds.is_empty() and alike is some(at) {
      steps[at].items.push(thing)
    } else {
      steps.push(Step { bag, items: [thing], verdict, wave, grounds })
    }
  }

  steps
}

fn sentence(contents: Contents, step: Step) -> Text {
  bag = letter(step.bag)
  label = contents.board.labels[step.bag] else return "{bag} has no label, so it holds nothing."
  takes = "{bag} takes \"{label.phrase()}\""
  items = named(step.items, "and")
  match step.verdict {
    :yes if step.grounds.is_empty() => "{takes}, which plainly includes {items}."
    :no if step.grounds.is_empty() => "{takes}, which plainly leaves out {items}."
    :yes => "{takes}, and {facts(contents, step.grounds)}, so {items} is in {bag}."
    :no => {
      known = step.grounds.filter(ground => ground.is_earlier(contents.findings, step.wave))
      assumed = assumptions(contents, step)
      var obstacles = List<Text>()
      if not known.is_empty() { obstacles.push(facts(contents, known)) }
      if not assumed.is_empty() {
        obstacles.push("nothing shows first that {listed(assumed.map(wish), "or")}")
      }

      "{takes}, but {obstacles.join(", and ")}, so {items} is not in {bag}."
    }
    :unsettled => "{takes}, so {items} is in {bag} if {way_in(contents, step.grounds)}"
  }
}

// Says all that an open way needs, which of that is unsettled, and which need is followed.
fn way_in(contents: Contents, grounds: [Condition]) -> Text {
  // "Everything in the bags that A holds" can ask twice that A is in A.
  var needs = List<Condition>()
  for ground in grounds { needs.push_unique(ground) }
  if needs is [only] { return "{wish(only)}, and that's unsettled." }

  text = absences(contents, needs) else one_by_one(contents, needs)
  if needs.count(need => need.is_unsettled(contents.findings)) == 1 { return text }
  lead = logic.lead(contents.findings, grounds)
  "{text} The one to follow is whether {wish(Condition { ..lead, wants_yes: true })}."
}

fn one_by_one(contents: Contents, needs: [Condition]) -> Text {
  clauses = needs.map(need => {
    "{wish(need)}, which is {if need.is_unsettled(contents.findings) { "unsettled" } else { "sure" }}"
  })

  "{clauses.join(", and ")}."
}

// Sums up needs that all keep things out of one bag, or returns none if they don't.
fn absences(contents: Contents, needs: [Condition]) -> Text? {
  bag = Question.from_index(needs[0].question).bag
  if needs.any(need => need.wants_yes or Question.from_index(need.question).bag != bag) {
    return none
  }

  items = needs.map(need => Question.from_index(need.question).thing)
  doubted = items.filter(item => contents.verdict(item, bag) == :unsettled)
  held = if items == contents.board.things() { "nothing" } else { "none of {named(items, "and")}" }
  status = if doubted == items {
    "unsettled for each"
  } else {
    "unsettled for {named(doubted, "and")}, and sure for the rest"
  }

  "{letter(bag)} holds {held}. That's {status} of the {items.size} things."
}

// Returns the grounds that were only ruled out along with the step itself.
fn assumptions(contents: Contents, step: Step) -> List<Condition> {
  if step.verdict != :no { return [] }
  step.grounds.filter(ground => not ground.is_earlier(contents.findings, step.wave))
}

// Says what a condition asks for.
fn wish(condition: Condition) -> Text {
  Question { thing, bag } = Question.from_index(condition.question)
  "{thing.name()} is {if condition.wants_yes { "in" } else { "not in" }} {letter(bag)}"
}

// Says what was found about settled conditions, with one clause for each bag and verdict.
fn facts(contents: Contents, conditions: [Condition]) -> Text {
  var groups = Map<(Bag, Bool), List<Text>>()
  for condition in conditions {
    Question { thing, bag } = Question.from_index(condition.question)
    groups.get_or_insert((bag, contents.verdict(thing, bag) == :yes), []).push_unique(thing.name())
  }

  clauses = groups.map(((bag, holds), names) => {
    if holds {
      "{letter(bag)} holds {listed(names, "and")}"
    } else {
      "{letter(bag)} doesn't hold {listed(names, "or")}"
    }
  })

  clauses.join(", and ")
}

fn named(items: [Thing], conjunction: Str) -> Text {
  listed(items.map(item => item.name()), conjunction)
}

fn listed(items: [Text], conjunction: Str) -> Text {
  last = items.size - 1
  if last == 0 { items[0] } else { "{items[..last].join(", ")} {conjunction} {items[last]}" }
}
