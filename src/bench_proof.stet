// What follows from the claims on the bench's changes.
part of bench

// A second swap of the same two boards, in either order, puts the wiring back.
pub proof fn second_swap_undoes_first(
  start: Bench,
  once: Bench,
  twice: Bench,
  one: Name,
  other: Name,
) {
  require once.has_swapped(start, one, other)
  require twice.has_swapped(once, one, other) or twice.has_swapped(once, other, one)

  claim twice.wiring.mode == start.wiring.mode
  claim every wire: Test { twice.wiring.wires.has(wire) == start.wiring.wires.has(wire) } by {
    if start.boards.get(wire.tester) is some(tester)
        and start.boards.get(wire.subject) is some(subject) {
      prove twice.has_wire(tester.name, subject.name) == start.has_wire(tester.name, subject.name)
    }
  }
}
