// Says which of the open connections the owner's changes have left behind.
import ./arrivals { Arrival }
import ./bench { Bench, Board }
import ./board_keys { KeyHash }
import ./seats { Seat, seat_count }

pub type Cutoffs {
  // The newest connection on which the owner has made a change.
  pub readonly newest_changer: Arrival = Arrival(0),
  // How many times each seat has gained, lost or changed its key.
  pub readonly key_changes: [Int; seat_count] = [0; seat_count],
}
  // A connection that's left behind never catches up.
  claim every method {
    @newest_changer >= old @newest_changer
      and every seat: Seat { @key_changes[seat] >= (old @key_changes)[seat] }
  }

pub fn Cutoffs.new() -> Cutoffs { Cutoffs {} }

// Notes a change that the owner made on this connection, given the boards before and after it.
pub fn Cutoffs.note_change(
  edit self,
  arrival: Arrival,
  before: Map<Seat, Board>,
  after: Map<Seat, Board>,
) {
  claim @has_noted(old self, arrival, before, after)

  @newest_changer = max(@newest_changer, arrival)
  for seat in 0..seat_count {
    if before.get(seat)?.key != after.get(seat)?.key { @key_changes[seat] += 1 }
  }
}

// Whether the connections that are newly left behind are just the owner's older ones, and those of
// each seat whose key isn't what it was.
pub spec fn Cutoffs.has_noted(
  self,
  was: Cutoffs,
  arrival: Arrival,
  before: Map<Seat, Board>,
  after: Map<Seat, Board>,
) -> Bool {
  @newest_changer == max(was.newest_changer, arrival) and every seat: Seat {
    if before.get(seat)?.key == after.get(seat)?.key {
      @key_changes[seat] == was.key_changes[seat]
    } else {
      @key_changes[seat] > was.key_changes[seat]
    }
  }
}

// What a board's connection gets by signing in. The key alone wouldn't do, since it can leave the
// bench and come back, even to the same seat.
pub type Badge { pub readonly key: KeyHash, pub readonly seat: Seat, pub readonly key_changes: Int }

pub fn Cutoffs.badge_for(self, bench: Bench, key: KeyHash) -> Badge? {
  claim every badge: Badge {
    (result == badge) == (badge.key == key and @honors(bench, badge))
  }

  seat = try bench.seat_with_key(key)
  Badge { key, seat, key_changes: @key_changes[seat] }
}

// Whether the badge's key has stayed in its seat ever since the badge was given out.
pub spec fn Cutoffs.honors(self, bench: Bench, badge: Badge) -> Bool {
  bench.boards.get(badge.seat)?.key == badge.key and @key_changes[badge.seat] == badge.key_changes
}
