// Picks the next test.
//
// A test is useful if it's new, and one of its outcomes would rule out an explanation. The best is
// the one that rules out the most, whatever its outcome. Those that may rule out none come last,
// but they still matter. The others always leave an explanation standing, so they'd never show that
// more boards are broken than the limit allows.
import ./evidence { Evidence, Outcome, Test, Verdict, every_pair }
import ./seats { Seat, SeatSet }
import ./wiring { Wiring }

// The tests to pick from.
pub type Scope = possible | possible_for(tester: Seat) | impossible

fn Scope.has(self, test: Test, wiring: Wiring) -> Bool {
  match self {
    :possible => wiring.allows(test)
    :possible_for(tester) => test.tester == tester and wiring.allows(test)
    :impossible => not wiring.allows(test)
  }
}

pub type Plan = run(test: Test, sure_to_rule_out: Int) | nothing_useful | unexplained

// How many explanations each outcome of a test would rule out.
data Forecast { test: Test, if_passed: Int, if_failed: Int }

// Picks the best test in `scope`.
pub fn plan(evidence: Evidence, wiring: Wiring, scope: Scope) -> Plan {
  claim (result is :unexplained) == every faulty: SeatSet { not evidence.is_explained_by(faulty) }
  claim if result is :run(test, _) {
    is_in_scope(test, wiring, scope) and is_useful(test, evidence)
  } else {
    every test: Test {
      not (is_in_scope(test, wiring, scope) and is_useful(test, evidence))
    }
  }

  // A condemned board is given no tests.
  claim if result is :run(test, _) {
    any faulty: SeatSet {
      evidence.is_explained_by(faulty) and not faulty.has(test.tester)
    }
  }

  // No other test is sure to rule out more.
  claim if result is :run(best, count) {
    count == ruled_out_at_worst(best, evidence.explanations()) and every test: Test {
      if is_in_scope(test, wiring, scope) and is_useful(test, evidence) {
        ruled_out_at_worst(test, evidence.explanations()) <= count
      }
    }
  }

  explanations = evidence.explanations()
  if explanations.is_empty() { return :unexplained }

  best = best_of(new_tests(evidence, wiring, scope), explanations, evidence.verdicts)
    else return :nothing_useful
  :run(best.test, best.at_worst())
}

// Returns none if no test could rule out any of the explanations.
fn best_of(tests: [Test], explanations: [SeatSet], verdicts: [Verdict]) -> Forecast? {
  claim if result is some(best) {
    tests.has(best.test)
      and could_rule_out(best.test, explanations)
      and best.at_worst() == ruled_out_at_worst(best.test, explanations)
      and every test in tests {
        if could_rule_out(test, explanations) {
          ruled_out_at_worst(test, explanations) <= best.at_worst()
        }
      }
  } else {
    every test in tests { not could_rule_out(test, explanations) }
  }

  tests
    .map(test => forecast(explanations, test))
    .filter(each => each.if_passed > 0 or each.if_failed > 0)
    .max_by(each => each.merit(verdicts))
}

fn new_tests(evidence: Evidence, wiring: Wiring, scope: Scope) -> List<Test> {
  claim every test: Test {
    result.has(test)
      == (is_in_scope(test, wiring, scope)
        and evidence.boards.has(test.tester)
        and evidence.boards.has(test.subject)
        and is_new(test, evidence))
  }

  every_pair(evidence.boards.seats())
    .filter(test => scope.has(test, wiring) and is_new(test, evidence))
}

fn is_new(test: Test, evidence: Evidence) -> Bool {
  test.tester != test.subject and not evidence.verdicts.any(verdict => verdict.test == test)
}

fn forecast(explanations: [SeatSet], test: Test) -> Forecast {
  claim result.test == test and result.at_worst() == ruled_out_at_worst(test, explanations)
  claim (result.if_passed > 0 or result.if_failed > 0) == could_rule_out(test, explanations)

  Forecast {
    test,
    if_passed: count_ruled_out(explanations, test, :passed),
    if_failed: count_ruled_out(explanations, test, :failed),
  }
}

fn count_ruled_out(explanations: [SeatSet], test: Test, outcome: Outcome) -> Int {
  claim result == explanations.count(faulty => rules_out(test, outcome, faulty))

  verdict = Verdict { test, outcome }
  explanations.count(faulty => not verdict.fits(faulty))
}

fn Forecast.at_worst(self) -> Int { min(@if_passed, @if_failed) }

// A tie goes to the tester that's healthy in more explanations, and then to the subject that has
// been tested least.
fn Forecast.merit(self, verdicts: [Verdict]) -> (Int, Int, Int) {
  times_tested = verdicts.count(verdict => verdict.test.subject == @test.subject)
  (@at_worst(), @if_passed + @if_failed, -times_tested)
}

// ## The terms of the claims

spec fn is_in_scope(test: Test, wiring: Wiring, scope: Scope) -> Bool {
  wiring.allows(test) == (scope is not :impossible)
    and if scope is :possible_for(tester) { test.tester == tester }
}

spec fn rules_out(test: Test, outcome: Outcome, faulty: SeatSet) -> Bool {
  not faulty.has(test.tester) and not Verdict { test, outcome }.is_true(faulty)
}

spec fn could_rule_out(test: Test, explanations: [SeatSet]) -> Bool {
  any faulty in explanations {
    rules_out(test, :passed, faulty) or rules_out(test, :failed, faulty)
  }
}

spec fn ruled_out_at_worst(test: Test, explanations: [SeatSet]) -> Int {
  min(
    explanations.count(faulty => rules_out(test, :passed, faulty)),
    explanations.count(faulty => rules_out(test, :failed, faulty)),
  )
}

spec fn is_useful(test: Test, evidence: Evidence) -> Bool {
  evidence.boards.has(test.tester)
    and evidence.boards.has(test.subject)
    and test.tester != test.subject
    and (every verdict in evidence.verdicts { verdict.test != test })
    and any faulty: SeatSet {
      evidence.is_explained_by(faulty)
        and (rules_out(test, :passed, faulty) or rules_out(test, :failed, faulty))
    }
}
