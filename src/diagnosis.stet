// Decides which boards are cleared, condemned or still uncertain.
import ./evidence { Evidence, Test, Verdict }
import ./seats { Seat, SeatSet }

pub data Diagnosis {
  explanation_count: Size,
  cleared: List<Seat>,
  condemned: List<Seat>,
  uncertain: List<Seat>,
}

// Returns none if no explanation fits. Each board would then be healthy in all of them and faulty
// in all of them, so neither says anything.
pub fn diagnose(evidence: Evidence) -> Diagnosis? {
  claim (result is none) == every faulty: SeatSet { not evidence.is_explained_by(faulty) }
  claim if result is some(found) {
    every seat: Seat {
      spec is_seated = evidence.boards.has(seat)
      spec may_be_faulty = any faulty: SeatSet {
        evidence.is_explained_by(faulty) and faulty.has(seat)
      }

      spec may_be_healthy = any faulty: SeatSet {
        evidence.is_explained_by(faulty) and not faulty.has(seat)
      }

      found.cleared.has(seat) == (is_seated and not may_be_faulty)
        and found.condemned.has(seat) == (is_seated and not may_be_healthy)
        and found.uncertain.has(seat) == (is_seated and may_be_faulty and may_be_healthy)
    }
  }

  claim if result is some(found) { found.explanation_count == evidence.explanations().size }
  claim if result is some(found) {
    found.cleared.all_distinct(seat => seat)
      and found.condemned.all_distinct(seat => seat)
      and found.uncertain.all_distinct(seat => seat)
  }

  explanations = evidence.explanations()
  if explanations.is_empty() { return none }

  // Naming an explanation saves the prover a long search for one.
  prove evidence.is_explained_by(explanations[0])

  seats = evidence.boards.seats()
  cleared = seats.filter(seat => explanations.all(faulty => not faulty.has(seat)))
  condemned = seats.filter(seat => explanations.all(faulty => faulty.has(seat)))
  uncertain = seats.filter(seat => not cleared.has(seat) and not condemned.has(seat))
  Diagnosis { explanation_count: explanations.size, cleared, condemned, uncertain }
}

// The owner never throws out a good board or trusts a bad one, whatever the broken boards said.
pub proof fn nobody_is_misjudged(evidence: Evidence, broken: SeatSet) {
  require broken.is_subset_of(evidence.boards), broken.size() <= evidence.fault_limit
  require every verdict in evidence.verdicts {
    if not broken.has(verdict.test.tester) {
      (verdict.outcome is :failed) == broken.has(verdict.test.subject)
    }
  }

  claim diagnose(evidence) is some(found)
    and (every seat in found.condemned { broken.has(seat) })
    and (every seat in found.cleared { not broken.has(seat) })
}

// A board that changes its story is condemned, unless no explanation fits.
pub proof fn two_stories_condemn(evidence: Evidence, test: Test) {
  require evidence.verdicts.has(Verdict { test, outcome: :passed })
  require evidence.verdicts.has(Verdict { test, outcome: :failed })

  claim if diagnose(evidence) is some(found) { found.condemned.has(test.tester) }
}
