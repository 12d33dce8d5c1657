import random
import sim
import ./diagnosis { diagnose }
import ./evidence { FaultLimit }
import ./shorthand { evidence_of, letters_of, seat_of, set_of }

// Returns the tester, the subject, and how many explanations the test is sure to rule out.
fn pick(boards: Str, fault_limit: FaultLimit, verdicts: Str, scope: Scope = :possible) -> Text {
  match plan(evidence_of(boards, fault_limit, verdicts), Wiring {}, scope) {
    :run(test, count) => "{letters_of([test.tester, test.subject])} {count}"
    :nothing_useful => "nothing"
    :unexplained => "unexplained"
  }
}

expect pick("", 1, "") == "nothing"
expect pick("a", 1, "") == "nothing"
expect pick("ab", 0, "a-b") == "unexplained"

test "a quarrel is settled by a board that's outside it" { expect pick("abc", 1, "a-b") == "ca 1" }

test "a condemned board isn't asked, and no test is repeated" {
  expect pick("abc", 1, "a-b c-b", :possible_for(seat_of('b'))) == "nothing"
  expect pick("abc", 1, "a-b c-b a+c", :possible_for(seat_of('a'))) == "nothing"
}

test "once one explanation is left, the board that was tested least is checked first" {
  expect pick("abcd", 1, "a-b c-b a+c", :possible_for(seat_of('a'))) == "ad 0"
}

type Liar = always_passes | always_fails | shields_the_faulty | tosses_a_coin

// Runs the best test on a dozen boards until `is_done`, or until no test is useful.
fn investigate(
  faulty: SeatSet,
  fault_limit: FaultLimit,
  liar: Liar,
  seed: u64,
  is_done: fn(Evidence) -> Bool,
) -> Evidence {
  var known = evidence_of("abcdefghijkl", fault_limit, ""), rng = random.new(seed)
  while not is_done(known) and plan(known, Wiring {}, :possible) is :run(test, _) {
    passes = if not faulty.has(test.tester) {
      not faulty.has(test.subject)
    } else {
      match liar {
        :always_passes => true
        :always_fails => false
        :shields_the_faulty => faulty.has(test.subject)
        :tosses_a_coin => rng.below(2) == 0
      }
    }

    outcome: Outcome = if passes { :passed } else { :failed }
    known.verdicts.push(Verdict { test, outcome })
  }

  known
}

fn some_of_a_dozen(count: Size, seed: u64) -> SeatSet {
  var letters = copy "abcdefghijkl".bytes, rng = random.new(seed)
  rng.shuffle(edit letters)
  set_of(letters[..count].map(seat_of))
}

test "up to five liars among a dozen boards are found in two dozen tests" (
  fault_limit: FaultLimit,
  liar: Liar,
  seed: u64,
) {
  faulty = some_of_a_dozen(Sim.below(fault_limit + 1), seed)
  known = investigate(faulty, fault_limit, liar, seed, so_far => so_far.explanations().size == 1)
  expect diagnose(known)?.condemned == faulty.seats()
  expect known.verdicts.size <= 24
}

test "one fault more than the limit is noticed" {
  (liar, seed) = (each(Liar.all), u64(each(0..10)))
  known = investigate(some_of_a_dozen(4, seed), 3, liar, seed, _ => false)
  expect diagnose(known) is none
}
