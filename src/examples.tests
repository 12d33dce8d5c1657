// Helpers for writing small benches in tests. The boards are the letters a, b, c and so on.
import ./evidence { Evidence, FaultLimit, Test, Verdict }
import ./seats { Seat, SeatSet, seat_count }

pub fn seat_of(letter: u8) -> Seat { Int(letter - 'a') }

pub fn set_of(letters: Str) -> SeatSet {
  var set = SeatSet {}
  for letter in letters.bytes { set = set.plus(seat_of(letter)) }
  set
}

pub fn letters_of(set: SeatSet) -> Text {
  var letters = ""
  for seat in 0..seat_count {
    if set.has(seat) { letters.push(u8(seat) + 'a') }
  }

  letters
}

// In `verdicts`, "a+b" means that a passed b, and "a-b" that a failed it.
pub fn evidence_of(boards: Str, fault_limit: FaultLimit, verdicts: Str) -> Evidence {
  Evidence { boards: set_of(boards), fault_limit, verdicts: verdicts.words().map(verdict_of) }
}

fn verdict_of(word: Str) -> Verdict {
  outcome: evidence.Outcome = if word[1] == '+' { :passed } else { :failed }
  Verdict { test: Test { tester: seat_of(word[0]), subject: seat_of(word[2]) }, outcome }
}
