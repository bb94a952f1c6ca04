import ./board { Board }
import ./cards
import ./helpers { busy_board, labeled }

// Returns the explanation without its line breaks.
fn why(board: Board, thing: Str, bag: Bag) -> Text {
  question = Question { thing: Thing.from_name(thing) else panic("it's a thing"), bag }
  explain(board.work_out(), question).words().list().join(" ")
}

test "a yes and a no are traced back to plain facts" {
  board = labeled([("A", :colored(:red), ""), ("D", :in_first_only, "AB"), ("E", :outside, "A")])
  expect why(board, "red-key", 3)
    == "Is red-key in D? Yes. "
      + `D takes "everything in A but not in B", and A holds red-key, and B doesn't hold red-key, `
      + `so red-key is in D. A takes "everything red", which plainly includes red-key. `
      + "B has no label, so it holds nothing."
  expect why(board, "D", 4)
    == "Is D in E? No. "
      + `E takes "everything not in A", but A holds D, so D is not in E. `
      + `A takes "everything red", which plainly includes D.`
}

test "plain facts about one bag share a step" {
  board = labeled([("A", :all_bags, ""), ("D", :shaped(:key), "")])
  expect why(board, "A", 3).ends_with(
    "but A doesn't hold red-key, green-key or blue-key, so A is not in D. "
      + `A takes "every bag", which plainly leaves out red-key, green-key and blue-key.`
  )
}

test "a circle of assumptions is called one" {
  board = labeled([("A", :in_either, "DE"), ("D", :inside, "A")])
  expect why(board, "B", 0)
    == "Is B in A? No. "
      + `A takes "everything in D or in E", but E doesn't hold B, `
      + "and nothing shows first that B is in D, so B is not in A. "
      + `D takes "everything in A", but nothing shows first that B is in A, so B is not in D. `
      + "E has no label, so it holds nothing. Nothing gets into a bag by assuming itself."
}

test "the paradox is spelled out" {
  expect why(labeled([("A", :non_self_holders, "")]), "A", 0)
    == "Is A in A? That can't be settled. "
      + `A takes "every bag that doesn't hold itself", so A is in A if A is not in A, and that's unsettled. `
      + `That leads to a circle with a "not" in it, which no plain fact settles.`
}

// Returns the steps about an unsettled thing, after checking the lines before and after them.
fn unsettled_steps(board: Board, thing: Str, bag: Bag) -> Text {
  first = "Is {thing} in {letter(bag)}? That can't be settled. "
  last = ` That leads to a circle with a "not" in it, which no plain fact settles.`
  text = why(board, thing, bag)
  expect text.starts_with(first) and text.ends_with(last)
  text[first.size..text.size - last.size]
}

const paradox_step = `A takes "every bag that doesn't hold itself", so A is in A if A is not in A, and that's unsettled.`

const red_key_circle =
  `A takes "everything not in D", so red-key is in A if red-key is not in D, and that's unsettled. `
    + `D takes "everything in A", so red-key is in D if red-key is in A, and that's unsettled.`

test "to be empty, a bag must hold none of the things" {
  board = labeled([("A", :outside, "D"), ("D", :inside, "A"), ("E", :empty_bags, "")])
  expect unsettled_steps(board, "A", 4)
    == `E takes "every empty bag", so A is in E if A holds nothing. `
      + "That's unsettled for each of the 15 things. "
      + "The one to follow is whether red-key is in A. {red_key_circle}"
}

test "to hold nothing red, a bag must hold none of the red things" {
  board =
    labeled([("A", :outside, "D"), ("D", :inside, "A"), ("E", :non_holders_of_color(:red), "")])
  expect unsettled_steps(board, "A", 4)
    == `E takes "every bag that holds nothing red", so A is in E `
      + "if A holds none of red-key, red-coin, red-bell, A and D. "
      + "That's unsettled for each of the 5 things. "
      + "The one to follow is whether red-key is in A. {red_key_circle}"
}

test "a step with two unsettled needs gives both, and says which it follows" {
  board = labeled([
    ("A", :non_self_holders, ""),
    ("D", :inside, "A"),
    ("B", :inside, "D"),
    ("E", :in_first_only, "AB"),
  ])
  expect unsettled_steps(board, "A", 4)
    == `E takes "everything in A but not in B", so A is in E `
      + "if A is in A, which is unsettled, and A is not in B, which is unsettled. "
      + "The one to follow is whether A is in A. {paradox_step}"
}

test "a sure need after an unsettled one is given, and gets no step" {
  board = labeled([("A", :non_self_holders, ""), ("D", :nested_inside, "A")])
  expect unsettled_steps(board, "B", 3)
    == `D takes "everything in the bags that A holds", so B is in D `
      + "if A is in A, which is unsettled, and B is in A, which is sure. {paradox_step}"
}

test "a sure need before an unsettled one is given, and gets no step" {
  board =
    labeled([("A", :non_self_holders, ""), ("B", :colored(:red), ""), ("D", :in_first_only, "BA")])
  expect unsettled_steps(board, "A", 3)
    == `D takes "everything in B but not in A", so A is in D `
      + "if A is in B, which is sure, and A is not in A, which is unsettled. {paradox_step}"
}

test "a long list says which of its needs are unsettled, and that the rest are sure" {
  board =
    labeled([("A", :non_self_holders, ""), ("B", :in_first_only, "AA"), ("E", :empty_bags, "")])
  expect unsettled_steps(board, "B", 4).starts_with(
    `E takes "every empty bag", so B is in E if B holds nothing. `
      + "That's unsettled for A and B, and sure for the rest of the 15 things. "
      + "The one to follow is whether A is in B. B takes"
  )
}

test "a need that a label asks for twice is one need" {
  board = labeled([("A", :non_self_holders, ""), ("D", :nested_inside, "A")])
  expect unsettled_steps(board, "A", 3)
    == `D takes "everything in the bags that A holds", so A is in D if A is in A, `
      + "and that's unsettled. {paradox_step}"
}

test "a step gives just one of the ways in" {
  board = labeled([("A", :non_self_holders, ""), ("D", :in_either, "AB")])
  expect explain(board.work_out(), Question { thing: :bag(0), bag: 3 }) == """
    Is A in D? That can't be settled.
      D takes "everything in A or in B", so A is in D if A is in A, and that's
        unsettled.
      A takes "every bag that doesn't hold itself", so A is in A if A is not in
        A, and that's unsettled.
    That leads to a circle with a "not" in it, which no plain fact settles.

    """
}

test "every question on a busy board gets a short answer, whose last line is true" {
  contents = busy_board(each(0..40)).work_out()
  for bag in contents.board.bags() {
    for thing in contents.board.things() {
      text = explain(contents, Question { thing, bag })
      expect text.lines()[0].ends_with(answer(contents.verdict(thing, bag)))
      expect text.size < 8000

      steps = argument(contents, Question { thing, bag })
      if steps[0].verdict == :unsettled {
        leads = steps.map(step => logic.lead(contents.findings, step.grounds))
        back_to = Question.from_index(leads[leads.size - 1].question)
        start = steps.find_where(step => step.bag == back_to.bag and step.items == [back_to.thing])
          else panic("the chain doesn't close")
        expect leads[start..].any(lead => not lead.wants_yes)
      }
    }
  }
}

test "a long argument stops at a question to ask next" {
  var board = Board { labels: List.filled(12, cards.Label { card: :inside, named: [11] }) }
  board.labels[0] = cards.Label { card: :empty_bags }
  board.labels[11] = cards.Label { card: :inside, named: [1] }
  text = why(board, "B", 0)
  expect text.count(" takes ") == 20
  expect text.contains("There's more. Ask about any step, as in: why K in B")
}
