// Shuts out the connections that are left over when a board is removed or its key changes. Checking
// the key alone wouldn't do, since it can leave the bench and come back, even to the same seat. So
// a connection gets a badge by signing in, which is good until its seat's key next changes.
import ./bench { Bench, Board }
import ./board_keys { KeyHash }
import ./seats { Seat, seat_count }

pub type Badge { pub readonly key: KeyHash, pub readonly seat: Seat, pub readonly generation: Int }

// A seat starts a new generation of badges each time that it gains, loses or changes its key.
pub type Badges { pub readonly generations: [Int; seat_count] = [0; seat_count] }
  // A badge that's revoked is never good again.
  claim every method {
    every seat: Seat { @generations[seat] >= (old @generations)[seat] }
  }

pub fn Badges.new() -> Badges { Badges {} }

pub fn Badges.for_key(self, bench: Bench, key: KeyHash) -> Badge? {
  claim every badge: Badge {
    (result == badge) == (badge.key == key and @is_good(bench, badge))
  }

  seat = try bench.seat_with_key(key)
  Badge { key, seat, generation: @generations[seat] }
}

// Takes the boards as they were before and after a change.
pub fn Badges.revoke_for_changed_keys(
  edit self,
  before: Map<Seat, Board>,
  after: Map<Seat, Board>,
) {
  claim @has_revoked(old self, before, after)

  for seat in 0..seat_count {
    if before.get(seat)?.key != after.get(seat)?.key { @generations[seat] += 1 }
  }
}

// ## The terms of the claims

// Whether the badge's key has stayed in its seat ever since the badge was given out.
pub spec fn Badges.is_good(self, bench: Bench, badge: Badge) -> Bool {
  bench.boards.get(badge.seat)?.key == badge.key and @generations[badge.seat] == badge.generation
}

// Whether the badges that are newly revoked are just those of each seat whose key has changed.
pub spec fn Badges.has_revoked(
  self,
  was: Badges,
  before: Map<Seat, Board>,
  after: Map<Seat, Board>,
) -> Bool {
  every seat: Seat {
    if before.get(seat)?.key == after.get(seat)?.key {
      @generations[seat] == was.generations[seat]
    } else {
      @generations[seat] > was.generations[seat]
    }
  }
}
