// Works out how many faults the wiring is sure to pin down.
//
// A test tells two sets of faults apart if its tester is healthy in both, and its subject is faulty
// in just one. If no possible test does, the two *look alike*: the broken boards can report so that
// both fit. So the wiring tolerates a limit unless two sets within it look alike.
part tolerance_proof

import ./evidence { Evidence, FaultLimit, Test, Verdict, every_pair }
import ./seats { Seat, SeatSet, swapped_seat }
import ./wiring { Wiring }

// Two sets of boards that might be the faulty ones.
data Rivals { one: SeatSet = SeatSet {}, other: SeatSet = SeatSet {} }

pub fn tolerance_of(boards: SeatSet, wiring: Wiring) -> FaultLimit {
  claim tolerates(boards, wiring, result)
  claim result == 5 or not tolerates(boards, wiring, result + 1)

  for limit in 0..5 {
    if has_look_alikes(boards, wiring, limit + 1) { return limit }
  }

  5
}

fn has_look_alikes(boards: SeatSet, wiring: Wiring, limit: FaultLimit) -> Bool {
  claim result == not tolerates(boards, wiring, limit)

  seats = boards.seats()
  tests = every_pair(seats).filter(test => wiring.allows(test))
  proof every_start_is_tried(boards, wiring, tests, limit)

  // Two different sets disagree about some board, so start from each in turn.
  seats.any(seat => look_alikes(tests, limit, Rivals { one: SeatSet {}.plus(seat) }) is not none)
}

// Adds boards to `start` until no test tells its sets apart, if that can be done within the limit.
//
// The only way to discount a test is to make its tester faulty, in one set or both. That uses up
// some of the limit, so a search takes a few thousand steps at most, however many boards there are.
fn look_alikes(tests: [Test], limit: FaultLimit, start: Rivals) -> Rivals? {
  claim if result is some(found) {
    found.are_completion_of(start, tests, limit) and every seat: Seat {
      if found.has_in_either(seat) {
        start.has_in_either(seat) or any test in tests { test.tester == seat }
      }
    }
  } else {
    every rivals: Rivals { not rivals.are_completion_of(start, tests, limit) }
  }

  claim terminates
  decreases 64 - start.one.size() - start.other.size()

  proof completing_only_adds(start, tests, limit)
  if start.one.size() > limit or start.other.size() > limit { return none }
  telling = tests.first_where(test => start.are_told_apart_by(test)) else return start
  (one, other) = (start.one.plus(telling.tester), start.other.plus(telling.tester))
  proof one_more(start.one, telling.tester)
  proof one_more(start.other, telling.tester)
  prove every rivals: Rivals {
    if rivals.are_completion_of(start, tests, limit) {
      rivals.are_completion_of(Rivals { ..start, one }, tests, limit)
        or rivals.are_completion_of(Rivals { ..start, other }, tests, limit)
        or rivals.are_completion_of(Rivals { one, other }, tests, limit)
    }
  }

  look_alikes(tests, limit, Rivals { ..start, one })
    else look_alikes(tests, limit, Rivals { ..start, other })
    else look_alikes(tests, limit, Rivals { one, other })
}

fn Rivals.are_told_apart_by(self, test: Test) -> Bool {
  @one.has(test.subject) != @other.has(test.subject)
    and not @one.has(test.tester)
    and not @other.has(test.tester)
}

// ## What the tolerance promises

// Within the tolerance, once the healthy boards have run every test that they can, the truth is the
// only explanation. It doesn't matter what the broken ones reported, if anything.
pub proof fn tolerance_is_enough(evidence: Evidence, wiring: Wiring, broken: SeatSet) {
  require evidence.fault_limit <= tolerance_of(evidence.boards, wiring)
  require evidence.is_explained_by(broken)
  require every test: Test {
    if is_possible(test, evidence.boards, wiring) and not broken.has(test.tester) {
      any verdict in evidence.verdicts { verdict.test == test }
    }
  }

  claim every faulty: SeatSet {
    if evidence.is_explained_by(faulty) { faulty == broken }
  } by {
    prove Rivals { one: faulty, other: broken }.look_alike(evidence.boards, wiring)
  }
}

// Above the tolerance, there are two different sets of faults within the limit such that every
// possible test has an outcome which fits both.
pub proof fn no_more_is_tolerated(boards: SeatSet, wiring: Wiring, limit: FaultLimit) {
  require limit > tolerance_of(boards, wiring)

  claim any rivals: Rivals {
    rivals.one != rivals.other
      and rivals.are_among(boards)
      and rivals.are_within(limit)
      and every test: Test {
        if is_possible(test, boards, wiring) {
          rivals.both_fit(Verdict { test, outcome: :passed })
            or rivals.both_fit(Verdict { test, outcome: :failed })
        }
      }
  }
}

// It makes no difference to the tolerance if two boards exchange all their wires.
pub proof fn swapping_keeps_tolerance(
  boards: SeatSet,
  before: Wiring,
  after: Wiring,
  one: Seat,
  other: Seat,
) {
  require boards.has(one), boards.has(other)
  require every test: Test {
    after.allows(test) == before.allows(test.swapped(one, other))
  }

  claim tolerance_of(boards, after) == tolerance_of(boards, before)

  swapping_loses_nothing(boards, before, after, one, other, tolerance_of(boards, before))
  swapping_loses_nothing(boards, after, before, one, other, tolerance_of(boards, after))
}

// ## The terms of the claims

// Whether every two different sets within the limit are told apart by some possible test.
pub spec fn tolerates(boards: SeatSet, wiring: Wiring, limit: Int) -> Bool {
  every rivals: Rivals {
    if rivals.are_among(boards) and rivals.are_within(limit) and rivals.look_alike(boards, wiring) {
      rivals.one == rivals.other
    }
  }
}

pub spec fn is_possible(test: Test, boards: SeatSet, wiring: Wiring) -> Bool {
  boards.has(test.tester)
    and boards.has(test.subject)
    and test.tester != test.subject
    and wiring.allows(test)
}

spec fn Rivals.look_alike(self, boards: SeatSet, wiring: Wiring) -> Bool {
  every test: Test {
    not (is_possible(test, boards, wiring) and @are_told_apart_by(test))
  }
}

spec fn Rivals.both_fit(self, verdict: Verdict) -> Bool {
  verdict.fits(@one) and verdict.fits(@other)
}

spec fn Rivals.are_among(self, boards: SeatSet) -> Bool {
  @one.is_subset_of(boards) and @other.is_subset_of(boards)
}

spec fn Rivals.are_within(self, limit: Int) -> Bool {
  @one.size() <= limit and @other.size() <= limit
}
