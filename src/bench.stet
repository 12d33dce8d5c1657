// The boards on the bench. Other modules can't write its fields, and each method makes its own
// checks.
import bytes { Bytes }
import ./board_keys { KeyHash }
import ./evidence { Evidence, FaultLimit }
import ./rejection { Rejection }
import ./seats { Seat, SeatSet, seat_count }

pub type Name = Text where is_name(it)

fn is_name(text: Str) -> Bool {
  1 <= text.size <= 32 and text.bytes.all(c => c is 'a'..='z' | '0'..='9' | '-' | '_')
}

pub data Board { name: Name, key: KeyHash }

pub type Bench {
  pub readonly boards: Map<Seat, Board> = Map(),
  pub readonly fault_limit: FaultLimit = 3,
}

pub Bench is Bytes

pub fn Bench.new() -> Bench { Bench {} }

pub fn Bench.name_at(self, seat: Seat) -> Name { @boards[seat].name }

pub fn Bench.seat_with_key(self, key: KeyHash) -> Seat? {
  for seat, board in @boards {
    if board.key == key { return seat }
  }

  none
}

pub fn Bench.evidence(self) -> Evidence {
  var boards = SeatSet {}
  for seat, _ in @boards { boards = boards.plus(seat) }

  Evidence { boards, fault_limit: @fault_limit, verdicts: [] }
}

pub fn Bench.set_fault_limit(edit self, fault_limit: FaultLimit) { @fault_limit = fault_limit }

pub fn Bench.add(edit self, take board: Board) {
  if @boards.any((_, other) => other.name == board.name) { fail Rejection.exists }
  if @seat_with_key(board.key) is not none { fail Rejection.taken }
  seat = @free_seat() else fail Rejection.full
  @boards[seat] = board
}

fn Bench.free_seat(self) -> Seat? {
  for seat in 0..seat_count {
    if not @boards.has(seat) { return seat }
  }

  none
}
