// The terms in which claims say when a change to the bench is allowed, and all that it does.
part of bench

pub spec fn Bench.has_board_named(self, name: Str) -> Bool {
  any _, board in @boards { board.name == name }
}

pub spec fn Bench.can_add(self, board: Board) -> Bool {
  (any seat: Seat { not @boards.has(seat) })
    and every _, other in @boards { other.name != board.name and other.key != board.key }
}

pub spec fn Bench.can_replace(self, board: Board) -> Bool {
  @has_board_named(board.name)
    and every _, other in @boards { other.name == board.name or other.key != board.key }
}

// Whether these wires may be listed or cut.
pub spec fn Bench.can_wire(self, tester: Name, subjects: [Name]) -> Bool {
  @has_board_named(tester)
    and subjects.size > 0
    and every subject in subjects { subject != tester and @has_board_named(subject) }
}

pub spec fn Bench.can_swap(self, one: Name, other: Name) -> Bool {
  one != other and @has_board_named(one) and @has_board_named(other)
}

// Whether a wire goes from the board with this name to one with any of those.
pub spec fn Bench.is_between(self, wire: Test, tester: Name, subjects: [Name]) -> Bool {
  @boards.get(wire.tester)?.name == tester
    and @boards.get(wire.subject) is some(subject)
    and subjects.has(subject.name)
}

// Whether the boards, the fault limit and the wiring, which only the owner may change, are as they
// were.
pub spec fn Bench.has_same_setup(self, before: Bench) -> Bool {
  identical(@boards, before.boards)
    and @fault_limit == before.fault_limit
    and @has_same_wiring(before)
}

pub spec fn Bench.has_same_wiring(self, before: Bench) -> Bool { identical(@wiring, before.wiring) }

// Whether the tickets and the verdicts are as they were.
pub spec fn Bench.has_same_tests(self, before: Bench) -> Bool {
  identical(@assignments, before.assignments) and @verdicts == before.verdicts
}

// Whether the only change is that this board has taken an empty seat.
pub spec fn Bench.has_added(self, before: Bench, board: Board) -> Bool {
  @has_same_tests(before) and @has_same_wiring(before) and any seat: Seat {
    not before.boards.has(seat) and @has_seated(before, seat, board)
  }
}

// Whether the only change is that the named board has gone, with its verdicts and tickets, and any
// successor has its seat. Its wires stay only for a successor.
pub spec fn Bench.has_unseated(self, before: Bench, name: Str, successor: Board?) -> Bool {
  every seat, former in before.boards {
    if former.name == name {
      @has_seated(before, seat, successor)
        and @has_forgotten(before, seat)
        and if successor is none { @has_unwired(before, seat) } else { @has_same_wiring(before) }
    }
  }
}

// Whether the only change is that these wires are listed.
pub spec fn Bench.has_wired(self, before: Bench, tester: Name, subjects: [Name]) -> Bool {
  @has_rewired(before) and @wiring.mode == before.wiring.mode and every wire: Test {
    @wiring.wires.has(wire)
      == (before.wiring.wires.has(wire) or before.is_between(wire, tester, subjects))
  }
}

// Whether the only change to the wiring is that these wires are off the list.
pub spec fn Bench.has_cut(self, before: Bench, tester: Name, subjects: [Name]) -> Bool {
  @has_rewired(before) and @wiring.mode == before.wiring.mode and every wire: Test {
    @wiring.wires.has(wire)
      == (before.wiring.wires.has(wire) and not before.is_between(wire, tester, subjects))
  }
}

// Whether the only change to the wiring is that these two names are exchanged in every wire.
pub spec fn Bench.has_swapped(self, before: Bench, one: Name, other: Name) -> Bool {
  @has_rewired(before) and @wiring.mode == before.wiring.mode and every tester: Name {
    every subject: Name {
      @has_wire(tester, subject)
        == before.has_wire(exchanged(tester, one, other), exchanged(subject, one, other))
    }
  }
}

pub spec fn Bench.has_wire(self, tester: Name, subject: Name) -> Bool {
  any wire in @wiring.wires {
    @boards.get(wire.tester)?.name == tester and @boards.get(wire.subject)?.name == subject
  }
}

spec fn exchanged(name: Name, one: Name, other: Name) -> Name {
  if name == one { other } else if name == other { one } else { name }
}

// Whether the only change to the wiring is that it has this mode.
pub spec fn Bench.has_switched(self, before: Bench, mode: Mode) -> Bool {
  @has_rewired(before) and @wiring.mode == mode and identical(@wiring.wires, before.wiring.wires)
}

// Whether the only change, apart from the wiring, is that the tests which aren't possible have lost
// their tickets.
pub spec fn Bench.has_rewired(self, before: Bench) -> Bool {
  identical(@boards, before.boards)
    and @fault_limit == before.fault_limit
    and @verdicts == before.verdicts
    and (every ticket, test in @assignments { before.assignments.get(ticket) == test })
    and every ticket, test in before.assignments {
      @assignments.has(ticket) == @wiring.allows(test)
    }
}

// Whether the only change is that every verdict and ticket is gone. Their numbers stay used.
pub spec fn Bench.has_started_round(self, before: Bench) -> Bool {
  @has_same_setup(before)
    and @verdicts.is_empty()
    and @assignments.is_empty()
    and @tickets_issued == before.tickets_issued
}

// Whether the only change is that this ticket stands for this test. If the test already had a
// ticket, there's no change at all.
pub spec fn Bench.has_assigned(self, before: Bench, ticket: Ticket, test: Test) -> Bool {
  @has_same_setup(before)
    and @verdicts == before.verdicts
    and @assignments.get(ticket) == test
    and if any _, assigned in before.assignments { assigned == test } {
      identical(self, before)
    } else {
      Int(ticket) > before.tickets_issued and every other: Ticket {
        other == ticket or @assignments.get(other) == before.assignments.get(other)
      }
    }
}

// Whether the only change is that this ticket's test has this verdict, after all the others. If it
// already had it, there's no change at all.
pub spec fn Bench.has_recorded(self, before: Bench, ticket: Ticket, outcome: Outcome) -> Bool {
  test = before.assignments.get(ticket) else return false
  verdict = Verdict { test, outcome }
  @has_same_setup(before)
    and identical(@assignments, before.assignments)
    and if before.verdicts.has(verdict) {
      @verdicts == before.verdicts
    } else {
      @verdicts == before.verdicts + [verdict]
    }
}

// Whether this seat has this occupant, and the other seats and the fault limit are as they were.
spec fn Bench.has_seated(self, before: Bench, seat: Seat, occupant: Board?) -> Bool {
  @boards.get(seat) == occupant and @fault_limit == before.fault_limit and every other: Seat {
    other == seat or @boards.get(other) == before.boards.get(other)
  }
}

// Whether just the verdicts and tickets that were by or about this seat's board are gone, and none
// is new.
spec fn Bench.has_forgotten(self, before: Bench, seat: Seat) -> Bool {
  @verdicts
      == before.verdicts.filter(each => each.test.tester != seat and each.test.subject != seat)
    and (every ticket, test in @assignments {
      test.tester != seat and test.subject != seat and before.assignments.get(ticket) == test
    })
    and every ticket, test in before.assignments {
      test.tester == seat or test.subject == seat or @assignments.get(ticket) == test
    }
}

// Whether the wiring has lost just the wires to and from this seat.
spec fn Bench.has_unwired(self, before: Bench, seat: Seat) -> Bool {
  @wiring.mode == before.wiring.mode and every wire: Test {
    @wiring.wires.has(wire)
      == (before.wiring.wires.has(wire) and wire.tester != seat and wire.subject != seat)
  }
}
