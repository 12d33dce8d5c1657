// Each board on the bench has a numbered seat, so that a set of boards fits in one word.

pub const seat_count = 32

pub type Seat = Int where 0 <= it < seat_count

// Returns the seat that takes this one's place when `one` and `other` are exchanged.
pub fn swapped_seat(seat: Seat, one: Seat, other: Seat) -> Seat {
  if seat == one { other } else if seat == other { one } else { seat }
}

pub data SeatSet { bits: u32 = 0 }

pub fn SeatSet.has(self, seat: Seat) -> Bool { (@bits >> seat) & 1 == 1 }

pub fn SeatSet.seats(self) -> List<Seat> {
  claim every seat: Seat { result.has(seat) == @has(seat) }
  claim result.all_distinct(seat => seat)

  var found = List<Seat>()
  for seat in 0..seat_count {
    invariant found.all_distinct(each => each) and every each in found { each < seat }

    if @has(seat) { found.push(seat) }
  }

  found
}

pub fn SeatSet.size(self) -> Int { @bits.count_ones() }

pub spec fn SeatSet.is_subset_of(self, other: SeatSet) -> Bool { @bits & ~other.bits == 0 }

pub fn SeatSet.plus(self, seat: Seat) -> SeatSet {
  claim every other: Seat { result.has(other) == (other == seat or @has(other)) }

  SeatSet { bits: @bits | (u32(1) << seat) }
}

// Returns each subset that has at most `max_size` seats, once.
pub fn SeatSet.subsets(self, max_size: Size) -> List<SeatSet> {
  claim every set: SeatSet {
    result.has(set) == (set.is_subset_of(self) and set.size() <= max_size)
  }

  claim result.all_distinct(set => set)

  var found: List<SeatSet> = [SeatSet {}]
  for seat in 0..seat_count {
    // So far, `found` has the answer's sets that use only the earlier seats.
    invariant every set: SeatSet { found.has(set) == is_found_before(seat, set, self, max_size) }

    if @has(seat) { found = with_and_without(found, seat, max_size) }
    prove every set: SeatSet {
      found.has(set) == is_found_before(seat + 1, set, self, max_size)
    } by {
      one_more_seat(seat, set, self, max_size)
    }
  }

  found
}

// Adds to `sets` a copy of each one that has room for `seat`, with that seat in it.
fn with_and_without(sets: [SeatSet], seat: Seat, max_size: Size) -> List<SeatSet> {
  proved require every set in sets { not set.has(seat) }
  claim every set: SeatSet {
    result.has(set)
      == if set.has(seat) {
        sets.has(set.minus(seat)) and set.minus(seat).size() < max_size
      } else {
        sets.has(set)
      }
  }

  claim if sets.all_distinct(set => set) { result.all_distinct(set => set) }

  larger = sets.filter(set => set.size() < max_size).map(set => set.plus(seat))
  prove every set: SeatSet {
    if set.has(seat) {
      set.minus(seat).plus(seat) == set
    } else {
      set.plus(seat).minus(seat) == set
    }
  }

  sets + larger
}

// ## The proof of `subsets`

spec fn SeatSet.minus(self, seat: Seat) -> SeatSet { SeatSet { bits: @bits & ~(u32(1) << seat) } }

spec fn is_found_before(seat: Int, set: SeatSet, whole: SeatSet, max_size: Int) -> Bool {
  set.is_subset_of(whole) and set.size() <= max_size and set.bits < 1 << seat
}

proof fn one_more_seat(seat: Seat, set: SeatSet, whole: SeatSet, max_size: Size) {
  claim if is_found_before(seat, set, whole, max_size) { not set.has(seat) }
  claim is_found_before(seat + 1, set, whole, max_size)
    == if set.has(seat) {
      whole.has(seat)
        and is_found_before(seat, set.minus(seat), whole, max_size)
        and set.minus(seat).size() < max_size
    } else {
      is_found_before(seat, set, whole, max_size)
    }
}

// The two tricks with bits that claims rely on mean what their names say.
pub proof fn bits_stand_for_seats(set: SeatSet, other: SeatSet) {
  claim set.size()
    == range_list(0, seat_count).count(seat => 0 <= seat < seat_count and set.has(seat))
  claim set.is_subset_of(other) == every seat in 0..32 { other.has(seat) or not set.has(seat) }
}
