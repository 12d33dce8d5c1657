// The commands of a board. README.md lists them.
import ./bench { Bench, Ticket }
import ./board_keys { KeyHash }
import ./evidence { Outcome }
import ./planning
import ./rejection { Rejection }
import ./seats { Seat, SeatSet }
import ./state

// Carries out a request, and returns the reply.
pub fn respond(key: KeyHash, words: [Str]) -> Text {
  state.change(bench => carry_out(edit bench, key, words))
}

// The key is looked up first in each request, since a connection can outlive its board.
fn carry_out(edit bench: Bench, key: KeyHash, words: [Str]) -> Text {
  seat = bench.seat_with_key(key) else fail Rejection.denied
  match words {
    ["NEXT"] => next_test(edit bench, seat)
    ["REPORT", ticket, outcome] => {
      bench.record(seat, parse_ticket(ticket), parse_outcome(outcome))
      "OK"
    }
    ["NEXT" | "REPORT", ..] => fail Rejection.bad
    else => fail Rejection.unknown
  }
}

fn parse_ticket(word: Str) -> Ticket { Ticket(word.parse_digits(10) else fail Rejection.bad) }

fn parse_outcome(word: Str) -> Outcome {
  match word {
    "PASS" => :passed
    "FAIL" => :failed
    else => fail Rejection.bad
  }
}

fn next_test(edit bench: Bench, tester: Seat) -> Text {
  match planning.plan(bench.evidence(), SeatSet {}.plus(tester)) {
    :run(test, _) => "TEST {bench.assign(test)} {bench.name_at(test.subject)}"
    :nothing_useful | :unexplained => "WAIT"
  }
}
