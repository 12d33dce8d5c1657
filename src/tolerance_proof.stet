// Why the search finds two sets that look alike whenever there are any, and why a swap keeps the
// tolerance.
part of tolerance

spec fn Rivals.has_in_either(self, seat: Seat) -> Bool { @one.has(seat) or @other.has(seat) }

// Whether these are what the search from `start` is looking for. Each board that's in either of its
// sets has to be in just the same ones here.
spec fn Rivals.are_completion_of(self, start: Rivals, tests: [Test], limit: Int) -> Bool {
  @are_within(limit)
    and (every test in tests { not @are_told_apart_by(test) })
    and every seat: Seat {
      if start.has_in_either(seat) {
        @one.has(seat) == start.one.has(seat) and @other.has(seat) == start.other.has(seat)
      }
    }
}

proof fn one_more(set: SeatSet, seat: Seat) {
  claim set.has(seat) or set.plus(seat).size() == set.size() + 1
}

proof fn subset_by_seats(set: SeatSet, other: SeatSet) {
  claim set.is_subset_of(other) == every seat: Seat { other.has(seat) or not set.has(seat) }
  claim if set.is_subset_of(other) { set.size() <= other.size() }
}

proof fn completing_only_adds(start: Rivals, tests: [Test], limit: Int) {
  claim every rivals: Rivals {
    if rivals.are_completion_of(start, tests, limit) { start.are_within(limit) }
  } by {
    subset_by_seats(start.one, rivals.one)
    subset_by_seats(start.other, rivals.other)
  }
}

// Some board starts a search that succeeds, exactly when the limit isn't tolerated.
proof fn every_start_is_tried(boards: SeatSet, wiring: Wiring, tests: [Test], limit: Int) {
  require every test: Test {
    tests.has(test)
      == (boards.has(test.tester) and boards.has(test.subject) and wiring.allows(test))
  }

  claim every seat: Seat {
    every rivals: Rivals {
      if rivals.are_completion_of(Rivals { one: SeatSet {}.plus(seat) }, tests, limit)
          and (every blamed: Seat { boards.has(blamed) or not rivals.has_in_either(blamed) }) {
        not tolerates(boards, wiring, limit)
      }
    }
  } by {
    prove rivals.look_alike(boards, wiring)
  }

  claim tolerates(boards, wiring, limit) or any seat: Seat {
    boards.has(seat) and any rivals: Rivals {
      rivals.are_completion_of(Rivals { one: SeatSet {}.plus(seat) }, tests, limit)
    }
  }

  prove every pair: Rivals {
    if pair.are_among(boards)
        and pair.are_within(limit)
        and pair.look_alike(boards, wiring)
        and pair.one != pair.other {
      any seat: Seat {
        boards.has(seat) and any rivals: Rivals {
          rivals.are_completion_of(Rivals { one: SeatSet {}.plus(seat) }, tests, limit)
        }
      }
    }
  } by {
    has_a_start(pair, boards, tests, limit)
    has_a_start(Rivals { one: pair.other, other: pair.one }, boards, tests, limit)
  }
}

// A search can reach this pair from any board that's in just its first set.
proof fn has_a_start(pair: Rivals, boards: SeatSet, tests: [Test], limit: Int) {
  require pair.are_among(boards), pair.are_within(limit)
  require every test in tests { not pair.are_told_apart_by(test) }
  claim pair.one.is_subset_of(pair.other) or any seat: Seat {
    boards.has(seat) and pair.are_completion_of(Rivals { one: SeatSet {}.plus(seat) }, tests, limit)
  }
}

// ## Swaps

spec fn swapped_set(set: SeatSet, one: Seat, other: Seat) -> SeatSet {
  claim every seat: Seat { result.has(seat) == set.has(swapped_seat(seat, one, other)) }
  claim result.size() == set.size()

  if set.has(one) == set.has(other) { return set }
  SeatSet { bits: set.bits ^ (u32(1) << one) ^ (u32(1) << other) }
}

// If two sets look alike after a swap, then with the same boards exchanged they did before it.
proof fn swapping_loses_nothing(
  boards: SeatSet,
  before: Wiring,
  after: Wiring,
  one: Seat,
  other: Seat,
  limit: Int,
) {
  require boards.has(one), boards.has(other), tolerates(boards, before, limit)
  require every test: Test {
    after.allows(test) == before.allows(test.swapped(one, other))
  }

  claim tolerates(boards, after, limit)

  prove every rivals: Rivals {
    if rivals.are_among(boards) and rivals.are_within(limit) and rivals.look_alike(boards, after) {
      rivals.one == rivals.other
    }
  } by {
    former = Rivals {
      one: swapped_set(rivals.one, one, other),
      other: swapped_set(rivals.other, one, other),
    }

    subset_by_seats(rivals.one, boards)
    subset_by_seats(rivals.other, boards)
    subset_by_seats(former.one, boards)
    subset_by_seats(former.other, boards)
    prove former.are_among(boards) and former.are_within(limit)
    prove every test: Test {
      if is_possible(test, boards, before) { not former.are_told_apart_by(test) }
    } by {
      prove not rivals.are_told_apart_by(test.swapped(one, other))
    }

    // The wiring before the swap tolerated the limit, so those two are the same set.
    prove former.look_alike(boards, before)
    prove former.one == former.other
    prove every seat: Seat { rivals.one.has(seat) == rivals.other.has(seat) }
  }
}
