// The boards on the bench, their wiring, the tests that they were given and their verdicts. Other
// modules can't write its fields, and each method makes its own checks.
part bench_proof, bench_terms

import bytes { Bytes }
import ./board_keys { KeyHash }
import ./evidence { Evidence, FaultLimit, Outcome, Test, Verdict }
import ./rejection { Rejection }
import ./seats { Seat, SeatSet, seat_count }
import ./wiring { Mode, Wiring }

pub type Name = Text where is_name(it)

fn is_name(text: Str) -> Bool {
  1 <= text.size <= 32 and text.bytes.all(c => c is 'a'..='z' | '0'..='9' | '-' | '_')
}

pub data Board { name: Name, key: KeyHash }

// Identifies a test that was handed out. No ticket is ever used for a second test.
pub type Ticket = distinct Int

pub type Bench {
  pub readonly boards: Map<Seat, Board> = Map(),
  pub readonly fault_limit: FaultLimit = 3,
  pub readonly assignments: Map<Ticket, Test> = Map(),
  pub readonly verdicts: List<Verdict> = [],
  tickets_issued: Int = 0,
  pub readonly wiring: Wiring = Wiring {},
}
  // Every test is between boards that are on the bench, so an empty seat has no past.
  claim every verdict in @verdicts {
    @boards.has(verdict.test.tester) and @boards.has(verdict.test.subject)
  }
  claim every _, test in @assignments { @boards.has(test.tester) and @boards.has(test.subject) }

  // So is every wire, and none goes from a board to itself.
  claim every wire in @wiring.wires {
    @boards.has(wire.tester) and @boards.has(wire.subject) and wire.tester != wire.subject
  }

  // Only a possible test has a ticket.
  claim every _, test in @assignments { @wiring.allows(test) }

  // No two boards share a name or a key.
  // allow(slow-guard): there are at most 32 boards.
  claim every seat, board in @boards {
    every other_seat, other in @boards {
      seat == other_seat or (board.name != other.name and board.key != other.key)
    }
  }

  // A ticket never changes its test, and once it's discarded it never comes back.
  claim every ticket, _ in @assignments { Int(ticket) <= @tickets_issued }
  claim every method {
    @tickets_issued >= old @tickets_issued and every ticket, test in @assignments {
      Int(ticket) > old @tickets_issued or (old @assignments).get(ticket) == test
    }
  }

  // Verdicts are never taken back, unless one of their boards goes or a new round starts.
  claim every method except [replace, remove, forget, start_round] {
    (old @verdicts).is_prefix_of(@verdicts)
  }

pub Bench is Bytes

pub fn Bench.new() -> Bench { Bench {} }

pub fn Bench.name_at(self, seat: Seat) -> Name { @boards[seat].name }

pub fn Bench.seat_named(self, name: Name) -> Seat? {
  claim every seat: Seat { (result == seat) == (@boards.get(seat)?.name == name) }

  for seat, board in @boards {
    if board.name == name { return seat }
  }

  none
}

pub fn Bench.seat_with_key(self, key: KeyHash) -> Seat? {
  claim every seat: Seat { (result == seat) == (@boards.get(seat)?.key == key) }

  for seat, board in @boards {
    if board.key == key { return seat }
  }

  none
}

pub fn Bench.evidence(self) -> Evidence {
  claim every seat: Seat { result.boards.has(seat) == @boards.has(seat) }
  claim result.fault_limit == @fault_limit and result.verdicts == @verdicts

  var boards = SeatSet {}
  for seat, _ in @boards { boards = boards.plus(seat) }

  Evidence { boards, fault_limit: @fault_limit, verdicts: @verdicts }
}

pub fn Bench.set_fault_limit(edit self, fault_limit: FaultLimit) {
  claim @fault_limit == fault_limit
  claim identical(@boards, old @boards) and @has_same_tests(old self) and @has_same_wiring(old self)

  @fault_limit = fault_limit
}

pub fn Bench.add(edit self, take board: Board) {
  claim succeeds == (old self).can_add(old board)
  claim if succeeds { @has_added(old self, old board) } else { identical(self, old self) }

  if @seat_named(board.name) is not none { fail Rejection.exists }
  if @seat_with_key(board.key) is not none { fail Rejection.taken }
  seat = @free_seat() else fail Rejection.full
  @boards[seat] = board
}

fn Bench.free_seat(self) -> Seat? {
  for seat in 0..seat_count {
    if not @boards.has(seat) { return seat }
  }

  none
}

// Puts a board in the place of the one that has its name. It may keep the key, as after a repair.
pub fn Bench.replace(edit self, take board: Board) {
  claim succeeds == (old self).can_replace(old board)
  claim if succeeds {
    @has_unseated(old self, (old board).name, old board)
  } else {
    identical(self, old self)
  }

  seat = @seat_named(board.name) else fail Rejection.missing
  if @seat_with_key(board.key) is some(holder) and holder != seat { fail Rejection.taken }
  @forget(seat)
  @boards[seat] = board
}

pub fn Bench.remove(edit self, name: Name) {
  claim succeeds == (old self).has_board_named(name)
  claim if succeeds { @has_unseated(old self, name, none) } else { identical(self, old self) }

  seat = @seat_named(name) else fail Rejection.missing
  @forget(seat)
  @wiring.wires.retain(wire => not wire.involves(seat))
  _ = @boards.swap_remove(seat)
}

// The assignments go too, or a late report on the old board would count against the new one.
fn Bench.forget(edit self, seat: Seat) {
  @verdicts.retain(verdict => not verdict.test.involves(seat))
  @assignments.retain((_, test) => not test.involves(seat))
}

pub fn Bench.wire(edit self, tester: Name, subjects: [Name]) {
  claim succeeds == (old self).can_wire(tester, subjects)
  claim if succeeds { @has_wired(old self, tester, subjects) } else { identical(self, old self) }

  wires = @wires_between(tester, subjects)
  @wiring.wires.extend(wires)
}

pub fn Bench.cut(edit self, tester: Name, subjects: [Name]) {
  claim succeeds == (old self).can_wire(tester, subjects)
  claim if succeeds { @has_cut(old self, tester, subjects) } else { identical(self, old self) }

  wires = @wires_between(tester, subjects)
  @rewire(Wiring { ..@wiring, wires: @wiring.wires.filter(wire => not wires.has(wire)) })
}

pub fn Bench.set_wiring_mode(edit self, mode: Mode) {
  claim @has_switched(old self, mode)

  @rewire(Wiring { ..@wiring, mode })
}

// Two boards trade sockets, and so wires. A seat isn't a socket: each keeps its own, and with it
// its verdicts and connections.
pub fn Bench.swap(edit self, one: Name, other: Name) {
  claim succeeds == (old self).can_swap(one, other)
  claim if succeeds { @has_swapped(old self, one, other) } else { identical(self, old self) }
  claim succeeds or if one == other { fails :bad } else { fails :missing }

  if one == other { fail Rejection.bad }
  seat = @seat_named(one) else fail Rejection.missing
  other_seat = @seat_named(other) else fail Rejection.missing
  @rewire(@wiring.swapped(seat, other_seat))
}

// A test that's no longer possible loses its ticket, since its tester may have found the subject
// out of reach. Its verdicts stay.
fn Bench.rewire(edit self, take changed: Wiring) {
  proved require every wire in changed.wires {
    @boards.has(wire.tester) and @boards.has(wire.subject) and wire.tester != wire.subject
  }

  @assignments.retain((_, test) => changed.allows(test))
  @wiring = changed
}

fn Bench.wires_between(self, tester: Name, subjects: [Name]) -> List<Test> {
  claim if succeeds {
    every wire: Test { result.has(wire) == @is_between(wire, tester, subjects) }
  }

  if subjects.is_empty() or subjects.has(tester) { fail Rejection.bad }
  from = @seat_named(tester) else fail Rejection.missing
  subjects.map(name => Test {
    tester: from,
    subject: @seat_named(name) else fail Rejection.missing,
  })
}

// Tickets go on from the last number, so that a late report can't count in the new round.
pub fn Bench.start_round(edit self) {
  claim @has_started_round(old self)

  @verdicts = []
  @assignments = Map()
}

// Returns the ticket for a test. A test that was handed out before keeps its ticket, so a board
// that asks over and over can't fill the bench.
pub fn Bench.assign(edit self, test: Test) -> Ticket {
  require @boards.has(test.tester), @boards.has(test.subject)
  proved require @wiring.allows(test)
  claim @has_assigned(old self, result, test)

  for ticket, assigned in @assignments {
    if assigned == test { return ticket }
  }

  @tickets_issued += 1
  ticket = Ticket(@tickets_issued)
  @assignments[ticket] = test
  ticket
}

// A report may be repeated safely. If a board changes its story, both verdicts stand.
pub fn Bench.record(edit self, reporter: Seat, ticket: Ticket, outcome: Outcome) {
  claim succeeds == ((old @assignments).get(ticket) is some(test) and test.tester == reporter)
  claim if succeeds { @has_recorded(old self, ticket, outcome) } else { identical(self, old self) }

  test = @assignments.get(ticket) else fail Rejection.stale
  if test.tester != reporter { fail Rejection.stale }
  @verdicts.push_unique(Verdict { test, outcome })
}
