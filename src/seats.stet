// Each board on the bench has a numbered seat, so that a set of boards fits in one word.

pub const seat_count = 32

pub type Seat = Int where 0 <= it < seat_count

pub data SeatSet { bits: u32 = 0 }

pub fn SeatSet.has(self, seat: Seat) -> Bool { (@bits >> seat) & 1 == 1 }

pub fn SeatSet.seats(self) -> List<Seat> {
  var found = List<Seat>()
  for seat in 0..seat_count {
    if @has(seat) { found.push(seat) }
  }

  found
}

pub fn SeatSet.size(self) -> Int { @bits.count_ones() }

pub fn SeatSet.is_subset_of(self, other: SeatSet) -> Bool { @bits & ~other.bits == 0 }

pub fn SeatSet.plus(self, seat: Seat) -> SeatSet { SeatSet { bits: @bits | (u32(1) << seat) } }

// Returns each subset that has at most `max_size` seats, once.
pub fn SeatSet.subsets(self, max_size: Size) -> List<SeatSet> {
  var found: List<SeatSet> = [SeatSet {}]
  for seat in 0..seat_count {
    if @has(seat) {
      found += found.filter(set => set.size() < max_size).map(set => set.plus(seat))
    }
  }

  found
}
