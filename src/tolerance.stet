// Works out how many faults the wiring is sure to pin down.
//
// A test tells two sets of faults apart if its tester is healthy in both, and its subject is faulty
// in just one. If no possible test does, the two *look alike*: the broken boards can report so that
// both fit. So the wiring tolerates a limit unless two sets within it look alike.
import ./evidence { FaultLimit, Test }
import ./planning { every_pair }
import ./seats { SeatSet }
import ./wiring { Wiring }

// Two sets of boards that might be the faulty ones.
data Rivals { one: SeatSet = SeatSet {}, other: SeatSet = SeatSet {} }

pub fn tolerance_of(boards: SeatSet, wiring: Wiring) -> FaultLimit {
  seats = boards.seats()
  tests = every_pair(seats).filter(test => wiring.allows(test))
  for limit in 1..=5 {
    // Two different sets disagree about some board, so start from each in turn.
    if seats.any(
      seat => look_alikes(tests, limit, Rivals { one: SeatSet {}.plus(seat) }) is not none
    ) {
      return limit - 1
    }
  }

  5
}

// Adds boards to `start` until no test tells its sets apart, if that can be done within the limit.
//
// The only way to discount a test is to make its tester faulty, in one set or both. Each step uses
// up some of the limit, so there are a few thousand at most, however many boards there are.
fn look_alikes(tests: [Test], limit: FaultLimit, start: Rivals) -> Rivals? {
  if start.one.size() > limit or start.other.size() > limit { return none }
  telling = tests.first_where(test => start.are_told_apart_by(test)) else return start
  (one, other) = (start.one.plus(telling.tester), start.other.plus(telling.tester))
  look_alikes(tests, limit, Rivals { ..start, one })
    else look_alikes(tests, limit, Rivals { ..start, other })
    else look_alikes(tests, limit, Rivals { one, other })
}

fn Rivals.are_told_apart_by(self, test: Test) -> Bool {
  @one.has(test.subject) != @other.has(test.subject)
    and not @one.has(test.tester)
    and not @other.has(test.tester)
}
