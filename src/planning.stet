// Picks the next test.
//
// A test is useful if it's new, and one of its outcomes would rule out an explanation. The best is
// the one that rules out the most, whatever its outcome. Those that may rule out none come last,
// but they still matter. The others always leave an explanation standing, so they'd never show that
// more boards are broken than the limit allows.
import ./evidence { Evidence, Outcome, Test, Verdict }
import ./seats { SeatSet }

pub type Plan = run(test: Test, sure_to_rule_out: Int) | nothing_useful | unexplained

// How many explanations each outcome of a test would rule out.
data Forecast { test: Test, if_passed: Int, if_failed: Int }

// Picks the best test that one of `testers` could run.
pub fn plan(evidence: Evidence, testers: SeatSet) -> Plan {
  explanations = evidence.explanations()
  if explanations.is_empty() { return :unexplained }

  useful = new_tests(evidence, testers)
    .map(test => forecast(explanations, test))
    .filter(each => each.if_passed > 0 or each.if_failed > 0)
  best = useful.max_by(each => each.merit(evidence)) else return :nothing_useful
  :run(best.test, best.at_worst())
}

fn new_tests(evidence: Evidence, testers: SeatSet) -> List<Test> {
  seats = evidence.boards.seats()
  seats
    .flat_map(tester => seats.map(subject => Test { tester, subject }))
    .filter(test => testers.has(test.tester) and is_new(test, evidence))
}

fn is_new(test: Test, evidence: Evidence) -> Bool {
  test.tester != test.subject and not evidence.verdicts.any(verdict => verdict.test == test)
}

fn forecast(explanations: [SeatSet], test: Test) -> Forecast {
  Forecast {
    test,
    if_passed: count_ruled_out(explanations, test, :passed),
    if_failed: count_ruled_out(explanations, test, :failed),
  }
}

fn count_ruled_out(explanations: [SeatSet], test: Test, outcome: Outcome) -> Int {
  verdict = Verdict { test, outcome }
  explanations.count(faulty => not verdict.fits(faulty))
}

fn Forecast.at_worst(self) -> Int { min(@if_passed, @if_failed) }

// A tie goes to the tester that's healthy in more explanations, and then to the subject that has
// been tested least.
fn Forecast.merit(self, evidence: Evidence) -> (Int, Int, Int) {
  times_tested = evidence.verdicts.count(verdict => verdict.test.subject == @test.subject)
  (@at_worst(), @if_passed + @if_failed, -times_tested)
}
