// Which boards can test which.
import ./evidence { Test }
import ./seats { Seat }

// Whether every test is possible, or only those along a listed wire.
pub type Mode = all | listed

// A wire goes one way, so it's listed as the test that can run along it.
pub data Wiring { mode: Mode = :all, wires: Set<Test> = Set() }

pub fn Wiring.allows(self, test: Test) -> Bool {
  claim result == match @mode {
    :all => true
    :listed => @wires.has(test)
  }

  @mode is :all or @wires.has(test)
}

// Returns the wiring in which each of these two boards has the other's place in every wire.
pub fn Wiring.swapped(self, one: Seat, other: Seat) -> Wiring {
  claim result.mode == @mode
  claim every wire: Test {
    result.wires.has(wire) == @wires.has(wire.swapped(one, other))
  }

  Wiring { ..self, wires: Set.of(@wires.map(wire => wire.swapped(one, other))) }
}
