// Keeps each board to a few of the server's connections, so that a broken one can't crowd out its
// neighbors or its owner. The oldest gives way, since a board that restarts leaves its connection
// open and needs a new one.
must only panic explicitly

import tasks
import ./seats { Seat }

// A full bench then takes half of the server's connections.
const max_per_seat = 4

pub shared port Places = Roster { admit, release, has }

// Each connection is known by the signal that wakes it when it's displaced. The oldest comes first.
pub type Roster { by_seat: Map<Seat, List<tasks.Notify>> = Map() }
  claim every _, held in @by_seat { held.size <= 4 }

pub fn Roster.new() -> Roster { Roster {} }

fn Roster.admit(edit self, seat: Seat, newcomer: tasks.Notify) {
  // The newcomer always gets a place, and never one of another board's.
  claim @has(seat, newcomer)
  claim every other: Seat {
    other == seat or @by_seat.get(other) == (old @by_seat).get(other)
  }

  edit held = @by_seat.get_or_insert(seat, [])
  if held.size == max_per_seat { held.remove(0).wake_all() }
  held.push(newcomer)
}

fn Roster.release(edit self, seat: Seat, leaver: tasks.Notify) {
  if edit @by_seat.get(seat) is some(held) { held.retain(each => each != leaver) }
}

fn Roster.has(self, seat: Seat, signal: tasks.Notify) -> Bool {
  @by_seat.get(seat) is some(held) and held.has(signal)
}

unique type Place { seat: Seat, signal: tasks.Notify } cleanup Places.release(seat, signal)

// Runs `work` in one of the seat's places, and cancels it if a newer connection takes that place.
pub fn hold<E>(seat: Seat, work: fn() fails E) fails E {
  place = Place { seat, signal: tasks.Notify.new() }
  Places.admit(seat, place.signal)
  tasks.cancel_when(
    work,
    () => _ = place.signal.wait_until(() => not Places.has(seat, place.signal)),
  )
}
