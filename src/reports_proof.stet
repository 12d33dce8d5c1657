// Why STATUS misjudges nobody, and why a swap leaves the reply to TOLERANCE alone.
part of reports

// Whatever the broken boards said, the owner never reads a good board's name after "condemned", or
// a bad one's after "cleared".
pub proof fn status_misjudges_nobody(bench: Bench, broken: SeatSet, seat: Seat) {
  require bench.evidence().is_explained_by(broken), bench.boards.has(seat)

  claim status(bench).parts('\n') is [_, _, _, cleared, condemned, _]
    and not mentions(if broken.has(seat) { cleared } else { condemned }, name_of(bench, seat))

  // The diagnosis has the right seats, and no two boards share a name.
  diagnosis.nobody_is_misjudged(bench.evidence(), broken)
  if diagnose(bench.evidence()) is some(found) and status(bench) returns reply {
    lines = reply.parts('\n')
    only_those_are_mentioned(lines[3], "cleared", bench, found.cleared, seat)

    // The same goes for the next line.
    only_those_are_mentioned(lines[4], "condemned", bench, found.condemned, seat)
  }
}

proof fn only_those_are_mentioned(
  line: [u8],
  label: [u8],
  bench: Bench,
  seats: [Seat],
  seat: Seat,
) {
  require names_exactly(line, label, bench, seats), bench.boards.has(seat)
  claim if mentions(line, name_of(bench, seat)) { seats.has(seat) }

  prove every other in seats {
    other == seat or name_of(bench, other) != name_of(bench, seat)
  }
}

// No swap changes the reply to TOLERANCE.
pub proof fn swap_keeps_tolerated_faults(before: Bench, after: Bench, one: Name, other: Name) {
  require before.can_swap(one, other), after.has_swapped(before, one, other)

  claim tolerated_faults(after) == tolerated_faults(before)

  prove every seat, board in before.boards { before.seat_named(board.name) == seat }

  if before.seat_named(one) is some(seat) and before.seat_named(other) is some(other_seat) {
    prove every wire: Test {
      after.wiring.wires.has(wire) == before.wiring.wires.has(wire.swapped(seat, other_seat))
    } by {
      if after.boards.get(wire.tester) is some(tester)
          and after.boards.get(wire.subject) is some(subject) {
        prove after.has_wire(tester.name, subject.name) == after.wiring.wires.has(wire)
      }
    }

    prove after.evidence().boards == before.evidence().boards
    tolerance.swapping_keeps_tolerance(
      before.evidence().boards,
      before.wiring,
      after.wiring,
      seat,
      other_seat,
    )
  }
}
