// Reads explanations as a player would, from their words alone, and checks each step against the
// board and against the slow model of what the cards mean.
import ./board { Board, Contents, Filling, Question, model_takes, model_things }
import ./cards { Label }
import ./helpers { Draft, Players, busy_board, drafted }
import ./reasoning
import ./things { Bag, Thing, letter }

// That a thing is in a bag, or that it isn't.
data Statement { thing: Thing, bag: Bag, is_in: Bool }

// A step about an unsettled thing, which it says is in its bag if the needs are all so.
data Doubt { about: Statement, sure: List<Statement>, unsettled: List<Statement>, lead: Statement }

test "every step on any board is true" (players: Players, drafts: [Draft; 12]) {
  expect_true_answers(drafted(players, drafts))
}

test "every step on a busy board is true" { expect_true_answers(busy_board(each(0..100))) }

// Each bag copies the next, and K sends the chain back to A. Drawn boards are never this long.
test "a chain that's cut short goes on from the need that it was following" {
  var board = Board { labels: List.filled(12, Label { card: :colored(:blue) }) }
  for bag in 0..10 {
    board.labels[bag] = Label { card: :in_first_only, named: [bag + 1, 11] }
  }

  board.labels[10] = Label { card: :non_holders_of, named: [0] }
  expect reasoning.explain(board.work_out(), Question { thing: :bag(1), bag: 0 }).ends_with(
    "as in: why A in K\nThat leads to a circle with a \"not\" in it, which no plain fact settles.\n"
  )
  expect_true_answers(board)
}

fn expect_true_answers(board: Board) {
  contents = board.work_out()
  var checked = Set<Text>()  // Most steps are in many answers.
  for bag in board.bags() {
    for thing in board.things() {
      answer = reasoning.explain(contents, Question { thing, bag })
      expect answer.lines().all(row => row.size <= 78)

      steps = steps_in(answer)
      for step in steps {
        if checked.add(step) { expect_true_step(contents, step) }
      }

      if contents.verdict(thing, bag) == :unsettled {
        expect_chain(steps.map(step => read_doubt(board, step)), Question { thing, bag }, answer)
      }
    }
  }
}

fn expect_true_step(contents: Contents, step: Str) {
  board = contents.board
  bag = read_bag(step[..1])
  label = board.labels[bag] else {
    expect step[1..] == " has no label, so it holds nothing."
    return
  }

  (takes, rest) = around(step, `", `)
  expect takes[1..] == " takes \"{label.phrase()}"
  if rest.starts_with("so ") { return expect_true_doubt(contents, read_doubt(board, step)) }

  if rest.strip_prefix("which plainly ") is some(plain) {
    is_in = plain.starts_with("includes ")
    items = around(plain, if is_in { "includes " } else { "leaves out " }).1
    for said in read_list(items, bag, is_in) {
      expect is_so(contents, said) and is_enough(board, [], said)
    }
  } else {
    (reasons, conclusion) = around(around(rest, " ").1, ", so ")
    given = reasons.split_text(", and ").flat_map(clause => read_facts(clause))
    said = read_statement(conclusion)
    expect said.bag == bag and is_so(contents, said) and is_enough(board, given, said)
    expect given.all(fact => is_so(contents, fact))
  }
}

// The needs are those of exactly one way in, so they're enough, and no fewer would be.
fn expect_true_doubt(contents: Contents, doubt: Doubt) {
  needs = doubt.sure + doubt.unsettled
  expect is_enough(contents.board, needs, doubt.about)
  for at in 0..needs.size {
    expect not is_enough(contents.board, needs[..at] + needs[at + 1..], doubt.about)
  }

  expect doubt.sure.all(need => is_so(contents, need))
  expect doubt.unsettled.has(doubt.lead)
  for said in doubt.unsettled + [doubt.about] {
    expect contents.verdict(said.thing, said.bag) == :unsettled
  }
}

// Each step is about the need that the one before it follows, until they come round to a circle.
fn expect_chain(doubts: [Doubt], asked: Question, answer: Str) {
  var next = Statement { thing: asked.thing, bag: asked.bag, is_in: true }
  for doubt in doubts {
    expect doubt.about == next
    next = Statement { ..doubt.lead, is_in: true }
  }

  if doubts.find_where(doubt => doubt.about == next) is some(start) {
    expect doubts[start..].any(doubt => not doubt.lead.is_in)
  } else {
    expect answer.contains("as in: why {next.thing.name()} in {letter(next.bag)}\n")
  }
}

fn is_so(contents: Contents, said: Statement) -> Bool {
  contents.verdict(said.thing, said.bag) == if said.is_in { :yes } else { :no }
}

// Whether the label makes `said` so, even if all that isn't given goes against it.
fn is_enough(board: Board, given: [Statement], said: Statement) -> Bool {
  var least = Filling(), most = Filling()
  for bag in board.bags() {
    for thing in model_things(board) {
      if given.has(Statement { thing, bag, is_in: true }) { least.add((thing, bag)) }
      if not given.has(Statement { thing, bag, is_in: false }) { most.add((thing, bag)) }
    }
  }

  label = board.labels[said.bag] else return not said.is_in
  if said.is_in {
    model_takes(board, label, said.thing, least, most)
  } else {
    not model_takes(board, label, said.thing, most, least)
  }
}

// Returns each step without its line breaks.
fn steps_in(answer: Str) -> List<Text> {
  rows = answer.replace("\n    ", " ").lines().map(row => copy row)
  rows
    .filter(row => row.starts_with("  ") and not row.starts_with("  There's more."))
    .map(row => copy row.trim())
}

fn read_doubt(board: Board, step: Str) -> Doubt {
  (about, rest) = around(around(step, `", so `).1, " if ")
  (needs, followed) = rest.cut_text(". The one to follow is whether ")
  (sure, unsettled) = read_needs(board, needs.trim_suffix("."))
  lead = if followed is some(words) {
    named = read_statement(words)
    unsettled.first_where(need => need.thing == named.thing and need.bag == named.bag)
      else panic("it follows something that isn't an unsettled need: {step}")
  } else {
    [only] = unsettled else panic("it doesn't say which need it follows: {step}")
    only
  }

  Doubt { about: read_statement(about), sure, unsettled, lead }
}

// Returns the needs that are called sure, and those that are called unsettled.
fn read_needs(board: Board, words: Str) -> (List<Statement>, List<Statement>) {
  if words.strip_suffix(", and that's unsettled") is some(only) {
    return ([], [read_statement(only)])
  }

  if words[1..].starts_with(" holds ") { return read_absences(board, words) }

  var sure = List<Statement>(), unsettled = List<Statement>()
  for clause in words.split_text(", and ") {
    match around(clause, ", which is ") {
      (need, "sure") => sure.push(read_statement(need))
      (need, "unsettled") => unsettled.push(read_statement(need))
      else => panic("can't read: {clause}")
    }
  }

  (sure, unsettled)
}

// Reads "A holds nothing" or "A holds none of …", and the sentence after it.
fn read_absences(board: Board, words: Str) -> (List<Statement>, List<Statement>) {
  bag = read_bag(words[..1])
  (held, status) = around(around(words, " holds ").1, ". ")
  needs = if held == "nothing" {
    model_things(board).map(thing => Statement { thing, bag, is_in: false })
  } else {
    read_list(around(held, "none of ").1, bag, false)
  }

  if status == "That's unsettled for each of the {needs.size} things" { return ([], needs) }

  (doubted, others) = around(around(status, "That's unsettled for ").1, ", and ")
  unsettled = read_list(doubted, bag, false)
  expect others == "sure for the rest of the {needs.size} things" and unsettled.size < needs.size
  (needs.filter(need => not unsettled.has(need)), unsettled)
}

fn read_facts(clause: Str) -> List<Statement> {
  if clause.strip_prefix("nothing shows first that ") is some(assumed) {
    wishes = assumed.replace(" or ", ", ").split_text(", ").map(wish => read_statement(wish))
    return wishes.map(wish => Statement { ..wish, is_in: not wish.is_in })
  }

  is_in = clause.contains(" holds ")
  (bag, items) = around(clause, if is_in { " holds " } else { " doesn't hold " })
  read_list(items, read_bag(bag), is_in)
}

fn read_statement(words: Str) -> Statement {
  match words.trim_suffix(".").words().list() {
    [thing, "is", "in", bag] => Statement {
      thing: read_thing(thing),
      bag: read_bag(bag),
      is_in: true,
    }
    [thing, "is", "not", "in", bag] => Statement {
      thing: read_thing(thing),
      bag: read_bag(bag),
      is_in: false,
    }
    else => panic("can't read: {words}")
  }
}

// Reads a list such as "red-key, A or D", and says the same of each thing in it.
fn read_list(words: Str, bag: Bag, is_in: Bool) -> List<Statement> {
  names = words.words().filter(word => word != "and" and word != "or")
  names.map(name => Statement {
    thing: read_thing(name.trim_suffix(",").trim_suffix(".")),
    bag,
    is_in,
  })
}

fn read_thing(name: Str) -> Thing { Thing.from_name(name) else panic("{name} isn't a thing") }

fn read_bag(name: Str) -> Bag {
  :bag(bag) = read_thing(name) else panic("{name} isn't a bag")
  bag
}

fn around(words: Str, mark: Str) -> (Str, Str) {
  (before, after) = words.cut_text(mark)
  (before, after else panic("there's no {mark} in: {words}"))
}
