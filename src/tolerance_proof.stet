// Why the search finds two sets that look alike whenever there are any.
part of tolerance

spec fn Rivals.blame(self, seat: Seat) -> Bool { @one.has(seat) or @other.has(seat) }

// Whether these are what the search from `start` is looking for. Each board that `start` blames has
// to be in just the same sets here.
spec fn Rivals.complete(self, start: Rivals, tests: [Test], limit: Int) -> Bool {
  @are_within(limit)
    and (every test in tests { not @are_told_apart_by(test) })
    and every seat: Seat {
      if start.blame(seat) {
        @one.has(seat) == start.one.has(seat) and @other.has(seat) == start.other.has(seat)
      }
    }
}

proof fn one_more(set: SeatSet, seat: Seat) {
  claim set.has(seat) or set.plus(seat).size() == set.size() + 1
}

proof fn subset_by_seats(set: SeatSet, other: SeatSet) {
  claim set.is_subset_of(other) == every seat: Seat { other.has(seat) or not set.has(seat) }
  claim if set.is_subset_of(other) { set.size() <= other.size() }
}

proof fn completing_only_adds(start: Rivals, tests: [Test], limit: Int) {
  claim every rivals: Rivals {
    if rivals.complete(start, tests, limit) { start.are_within(limit) }
  } by {
    subset_by_seats(start.one, rivals.one)
    subset_by_seats(start.other, rivals.other)
  }
}

// Some board starts a search that succeeds, exactly when the limit isn't tolerated.
proof fn every_start_is_tried(boards: SeatSet, wiring: Wiring, tests: [Test], limit: Int) {
  require every test: Test {
    tests.has(test)
      == (boards.has(test.tester) and boards.has(test.subject) and wiring.allows(test))
  }

  claim every seat: Seat {
    every rivals: Rivals {
      if rivals.complete(Rivals { one: SeatSet {}.plus(seat) }, tests, limit)
          and (every blamed: Seat { boards.has(blamed) or not rivals.blame(blamed) }) {
        not tolerates(boards, wiring, limit)
      }
    }
  } by {
    prove rivals.look_alike(boards, wiring)
  }

  claim tolerates(boards, wiring, limit) or any seat: Seat {
    boards.has(seat) and any rivals: Rivals {
      rivals.complete(Rivals { one: SeatSet {}.plus(seat) }, tests, limit)
    }
  }

  prove every pair: Rivals {
    if pair.are_among(boards)
        and pair.are_within(limit)
        and pair.look_alike(boards, wiring)
        and pair.one != pair.other {
      any seat: Seat {
        boards.has(seat) and any rivals: Rivals {
          rivals.complete(Rivals { one: SeatSet {}.plus(seat) }, tests, limit)
        }
      }
    }
  } by {
    has_a_start(pair, boards, tests, limit)
    has_a_start(Rivals { one: pair.other, other: pair.one }, boards, tests, limit)
  }
}

// A search can reach this pair from any board that's in just its first set.
proof fn has_a_start(pair: Rivals, boards: SeatSet, tests: [Test], limit: Int) {
  require pair.are_among(boards), pair.are_within(limit)
  require every test in tests { not pair.are_told_apart_by(test) }
  claim pair.one.is_subset_of(pair.other) or any seat: Seat {
    boards.has(seat) and pair.complete(Rivals { one: SeatSet {}.plus(seat) }, tests, limit)
  }
}
