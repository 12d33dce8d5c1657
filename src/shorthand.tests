// A shorthand for writing small benches in tests. The boards are the letters a, b, c and so on.
import ./evidence { Evidence, FaultLimit, Test, Verdict }
import ./seats { Seat, SeatSet }

pub fn seat_of(letter: u8) -> Seat { Int(letter - 'a') }

pub fn letters_of(seats: [Seat]) -> Text { seats.map(seat => "{Char(u8(seat) + 'a')}").join("") }

pub fn set_of(seats: [Seat]) -> SeatSet {
  var set = SeatSet {}
  for seat in seats { set = set.plus(seat) }
  set
}

// In `verdicts`, "a+b" means that a passed b, and "a-b" that a failed it.
pub fn evidence_of(boards: Str, fault_limit: FaultLimit, verdicts: Str) -> Evidence {
  Evidence {
    boards: set_of(boards.bytes.map(seat_of)),
    fault_limit,
    verdicts: verdicts.words().map(verdict_of),
  }
}

fn verdict_of(word: Str) -> Verdict {
  outcome: evidence.Outcome = if word[1] == '+' { :passed } else { :failed }
  Verdict { test: Test { tester: seat_of(word[0]), subject: seat_of(word[2]) }, outcome }
}
