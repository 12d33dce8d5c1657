// The commands of a board. README.md lists them.
import ./badges { Badge, Badges }
import ./bench { Bench, Ticket }
import ./diagnosis { diagnose }
import ./evidence { Outcome, Test }
import ./planning
import ./rejection { Rejection }
import ./seats { Seat, SeatSet }
import ./state
import ./tolerance { tolerance_of }

// Carries out a request, and returns the reply.
pub fn respond(badge: Badge, words: [Str]) -> Text {
  claim before carry_out(_, _, used_badge, used_words) {
    used_badge == badge and used_words == words
  }

  claim if succeeds {
    state.change_as_board returned _
      and any carry_out(_, _, _, _) returned reply { reply == result }
  }

  // No request is skipped or run twice, and none is refused once it has run.
  claim state.change_as_board.calls.size == 1
  claim if state.change_as_board returned _ { succeeds }

  state.change_as_board((bench, badges) => carry_out(edit bench, badges, badge, words))
}

// The badge is checked first in each request, since a connection can outlive its board.
fn carry_out(edit bench: Bench, badges: Badges, badge: Badge, words: [Str]) -> Text {
  // Whatever a board sends, it speaks only for itself.
  claim bench.has_same_setup(old bench)
  claim spoke_only_for(badge.seat, old bench, bench)
  claim (fails :denied) == not badges.is_good(old bench, badge)
  claim if fails { identical(bench, old bench) }

  // Each command is carried out for the board that the badge was given to.
  claim if badges.is_good(old bench, badge) {
    match words {
      ["NEXT"] => succeeds and was_given_best_test(badge.seat, old bench, bench, result)
      ["REPORT", number, "PASS" | "FAIL"] if number.parse_digits(10) is some(ticket) => {
        spec outcome: Outcome = if words[2] == "PASS" { :passed } else { :failed }
        if (old bench).assignments.get(Ticket(ticket))?.tester == badge.seat {
          succeeds and result == "OK" and bench.has_recorded(old bench, Ticket(ticket), outcome)
        } else {
          fails :stale
        }
      }
      ["NEXT" | "REPORT", ..] => fails :bad
      else => fails :unknown
    }
  }

  if badges.for_key(bench, badge.key) != badge { fail Rejection.denied }
  match words {
    ["NEXT"] => next_test(edit bench, badge.seat)
    ["REPORT", ticket, outcome] => {
      bench.record(badge.seat, parse_ticket(ticket), parse_outcome(outcome))
      "OK"
    }
    ["NEXT" | "REPORT", ..] => fail Rejection.bad
    else => fail Rejection.unknown
  }
}

fn parse_ticket(word: Str) -> Ticket { Ticket(word.parse_digits(10) else fail Rejection.bad) }

fn parse_outcome(word: Str) -> Outcome {
  match word {
    "PASS" => :passed
    "FAIL" => :failed
    else => fail Rejection.bad
  }
}

fn next_test(edit bench: Bench, tester: Seat) -> Text {
  claim was_given_best_test(tester, old bench, bench, result)

  match planning.plan(bench.evidence(), bench.wiring, :possible_for(tester)) {
    :run(test, _) => "TEST {bench.assign(test)} {bench.name_at(test.subject)}"
    :nothing_useful | :unexplained => "WAIT"
  }
}

// ## What WAIT promises

// If the wiring tolerates the limit, and every healthy board is told to wait, nobody is uncertain.
pub proof fn waiting_means_settled(bench: Bench, broken: SeatSet) {
  require bench.fault_limit <= tolerance_of(bench.evidence().boards, bench.wiring)
  require bench.evidence().is_explained_by(broken)
  require every seat, _ in bench.boards {
    broken.has(seat) or was_given_best_test(seat, bench, bench, "WAIT")
  }

  claim diagnose(bench.evidence()) is some(found) and found.uncertain.is_empty()

  prove every test: Test {
    if tolerance.is_possible(test, bench.evidence().boards, bench.wiring)
        and not broken.has(test.tester) {
      any verdict in bench.verdicts { verdict.test == test }
    }
  } by {
    prove was_given_best_test(test.tester, bench, bench, "WAIT")
    prove planning.plan(bench.evidence(), bench.wiring, :possible_for(test.tester))
      is not :run(_, _)
  }

  tolerance.tolerance_is_enough(bench.evidence(), bench.wiring, broken)
}

// ## The terms of the claims

// Whether every verdict and ticket is still there, and any new one is this board's own.
spec fn spoke_only_for(seat: Seat, before: Bench, after: Bench) -> Bool {
  before.verdicts.is_prefix_of(after.verdicts)
    and (every verdict in after.verdicts {
      verdict.test.tester == seat or before.verdicts.has(verdict)
    })
    and (every ticket, test in before.assignments { after.assignments.get(ticket) == test })
    and every ticket, test in after.assignments {
      test.tester == seat or before.assignments.get(ticket) == test
    }
}

// Whether the reply has the ticket and the subject of the test that's planned for this board alone.
spec fn was_given_best_test(seat: Seat, before: Bench, after: Bench, reply: Str) -> Bool {
  match planning.plan(before.evidence(), before.wiring, :possible_for(seat)) {
    :run(test, _) => any ticket, _ in after.assignments {
      after.has_assigned(before, ticket, test)
        and before.boards.get(test.subject) is some(subject)
        and reply == "TEST {ticket} {subject.name}"
    }
    :nothing_useful | :unexplained => reply == "WAIT" and identical(after, before)
  }
}
