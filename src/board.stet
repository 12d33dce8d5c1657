// The commands of a board. README.md lists them.
import ./bench { Bench, Ticket }
import ./board_keys { KeyHash }
import ./evidence { Outcome }
import ./planning
import ./rejection { Rejection }
import ./seats { Seat, SeatSet }
import ./state

// Carries out a request, and returns the reply.
pub fn respond(key: KeyHash, words: [Str]) -> Text {
  match words {
    ["NEXT"] => change_as(key, next_test)
    ["REPORT", ticket, "PASS"] => report(key, parse_ticket(ticket), :passed)
    ["REPORT", ticket, "FAIL"] => report(key, parse_ticket(ticket), :failed)
    ["NEXT" | "REPORT", ..] => fail Rejection.bad
    else => fail Rejection.unknown
  }
}

fn parse_ticket(word: Str) -> Ticket { Ticket(word.parse_digits(10) else fail Rejection.bad) }

// The key is looked up in each change, since a connection can outlive its board.
fn change_as(
  key: KeyHash,
  apply: pure fn(edit Bench, Seat) -> Text fails Rejection uses nothing,
) -> Text {
  state.change(bench => {
    seat = bench.seat_with_key(key) else fail Rejection.denied
    apply(edit bench, seat)
  })
}

fn next_test(edit bench: Bench, tester: Seat) -> Text {
  match planning.plan(bench.evidence(), SeatSet {}.plus(tester)) {
    :run(test, _) => "TEST {bench.assign(test)} {bench.name_at(test.subject)}"
    :nothing_useful | :unexplained => "WAIT"
  }
}

fn report(key: KeyHash, ticket: Ticket, outcome: Outcome) -> Text {
  change_as(key, (bench, tester) => {
    bench.record(tester, ticket, outcome)
    "OK"
  })
}
