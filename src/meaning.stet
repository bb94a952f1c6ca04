// What the labels mean, in terms of bags and things, and what it means for a board to be worked out
// rightly. It's written from the cards' words, and none of it runs.
part of board

// Every verdict on the board is justified by its bag's label.
pub spec fn is_justified(board: Board, findings: [Finding]) -> Bool {
  findings.size == board.labels.size * max_things and every bag: Bag {
    every thing: Thing {
      if bag < board.labels.size { has_its_reason(board, findings, thing, bag) }
    }
  }
}

pub spec fn has_its_reason(board: Board, findings: [Finding], thing: Thing, bag: Bag) -> Bool {
  Finding { verdict, wave } = findings.get(Question { thing, bag }.index()) else return false
  wave >= 0 and match verdict {
    // It rests wholly on earlier waves, so it never assumes itself.
    :yes => takes(board, Evidence { findings, standard: :settled_before(wave) }, thing, bag)

    // The label leaves it out, even if all that isn't yet ruled out goes its way.
    :no => not takes(board, Evidence { findings, standard: :not_closed_by(wave) }, thing, bag)

    // The label could still take it, without assuming that it does, but doesn't surely take it.
    :unsettled => takes(board, Evidence { findings, standard: :open_at(wave) }, thing, bag)
      and not takes(board, Evidence { findings, standard: :sure }, thing, bag)
  }
}

// Which findings may be used as grounds for putting a thing in a bag.
pub spec type Standard =
  | sure                 // any yes or no
  | not_false            // that, or anything unsettled
  | settled_before(Int)  // a yes or a no from an earlier wave
  | not_closed_by(Int)   // all that this wave hasn't ruled out
  | open_at(Int)         // all that isn't false, apart from assuming an "in" that comes later

pub spec data Evidence { findings: List<Finding>, standard: Standard }

// Whether the bag's label takes the thing, on this evidence. A bag with no label takes nothing.
pub spec fn takes(board: Board, seen: Evidence, thing: Thing, bag: Bag) -> Bool {
  count = board.labels.size
  some(some(label)) = board.labels.get(bag) else return false
  named = label.named
  is_in_play(thing, count) and match label.card {
    :colored(color) => color_of(thing) == color
    :shaped(shape) => match thing {
      :trinket(_, its_shape) => its_shape == shape
      :bag(other) => any color: Color { seen.is_in(:trinket(color, shape), other) }
    }
    :all_bags => thing is :bag(_)
    :empty_bags => thing is :bag(other) and every item: Thing {
      if is_in_play(item, count) { seen.is_out(item, other) }
    }
    :self_holders => thing is :bag(other) and seen.is_in(thing, other)
    :non_self_holders => thing is :bag(other) and seen.is_out(thing, other)
    :holders_of_color(color) => thing is :bag(other) and any item: Thing {
      is_in_play(item, count) and color_of(item) == color and seen.is_in(item, other)
    }
    :non_holders_of_color(color) => thing is :bag(other) and every item: Thing {
      if is_in_play(item, count) and color_of(item) == color { seen.is_out(item, other) }
    }
    :non_holders_of => thing is :bag(other) and named is [first] and seen.is_out(:bag(first), other)
    :inside => named is [first] and seen.is_in(thing, first)
    :outside => named is [first] and seen.is_out(thing, first)
    :in_either =>
      named is [first, second] and (seen.is_in(thing, first) or seen.is_in(thing, second))
    :in_first_only =>
      named is [first, second] and seen.is_in(thing, first) and seen.is_out(thing, second)
    :nested_inside => named is [first] and any inner: Bag {
      inner < count and seen.is_in(:bag(inner), first) and seen.is_in(thing, inner)
    }
  }
}

spec fn Evidence.is_in(self, thing: Thing, bag: Bag) -> Bool {
  @allows(Condition { question: Question { thing, bag }.index(), wants_yes: true })
}

spec fn Evidence.is_out(self, thing: Thing, bag: Bag) -> Bool {
  @allows(Condition { question: Question { thing, bag }.index(), wants_yes: false })
}

spec fn Evidence.allows(self, need: Condition) -> Bool {
  opaque
  holds = logic.holds(need, @findings)
  match @standard {
    :sure => holds
    :not_false => not logic.is_false(need, @findings)
    :settled_before(wave) => holds and logic.wave_of(need, @findings) < wave
    :not_closed_by(wave) => not logic.closes(need, @findings, wave)
    :open_at(wave) => not logic.is_false(need, @findings)
      and (not need.wants_yes or holds or logic.wave_of(need, @findings) < wave)
  }
}

spec fn Evidence.meets(self, rule: Rule) -> Bool {
  any way in rule.ways {
    every need in way.conditions { @allows(need) }
  }
}

// Each rule says just what its bag's label does.
spec fn are_rules_of(board: Board, rules: [Rule]) -> Bool {
  rules.size == board.labels.size * max_things and every bag: Bag {
    every thing: Thing {
      if bag < board.labels.size {
        every seen: Evidence {
          seen.meets(rules[Question { thing, bag }.index()]) == takes(board, seen, thing, bag)
        }
      }
    }
  }
}

// So findings are right for the rules exactly when they're justified by the labels.
proof fn rules_stand_for_labels(board: Board, rules: [Rule], findings: [Finding]) {
  require are_rules_of(board, rules)
  claim logic.is_right(rules, findings) == is_justified(board, findings)

  prove every index in 0..rules.size {
    question = Question.from_index(index)
    question.index() == index and question.bag < board.labels.size
  }
}

// However else a board were examined, any verdicts that its labels justify would be these.
pub proof fn no_other_answer(contents: Contents, other: [Finding], thing: Thing, bag: Bag) {
  require is_justified(contents.board, other), bag < contents.board.labels.size
  claim other[Question { thing, bag }.index()].verdict == contents.verdict(thing, bag)

  rules_stand_for_labels(contents.board, contents.rules, other)
  logic.order_never_matters(contents.rules, contents.findings, other)
}

// The rest are things that must never happen to a player, stated without `takes`.

// Nothing turns up in a bag that has no label, and no bag holds one that isn't in the game.
pub proof fn nothing_comes_from_nowhere(contents: Contents, thing: Thing, bag: Bag) {
  require bag < contents.board.labels.size
  claim if contents.board.labels[bag] is none { contents.verdict(thing, bag) == :no }
  claim if thing is :bag(other) and other >= contents.board.labels.size {
    contents.verdict(thing, bag) == :no
  }
}

// Two players can't fill their bags, or tangle them, just by copying each other.
pub proof fn copycats_stay_empty(contents: Contents, thing: Thing, a: Bag, b: Bag) {
  require copies(contents.board, a, b), copies(contents.board, b, a)
  claim contents.verdict(thing, a) == :no
}

spec fn copies(board: Board, bag: Bag, from: Bag) -> Bool {
  board.labels.get(bag) is some(some(label)) and label.card == :inside and label.named == [from]
}

// No rival's label can take a red thing out of "everything red", or put anything else in it.
pub proof fn plain_facts_stand(contents: Contents, thing: Thing, bag: Bag, color: Color) {
  require contents.board.labels.get(bag) is some(some(label)) and label.card == :colored(color)
  require is_in_play(thing, contents.board.labels.size)
  claim contents.verdict(thing, bag)
    == if color_of(thing) == color { Verdict.yes } else { Verdict.no }
}
