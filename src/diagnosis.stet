// Decides which boards are cleared, condemned or still uncertain.
import ./evidence { Evidence }
import ./seats { Seat }

pub data Diagnosis {
  explanation_count: Size,
  cleared: List<Seat>,
  condemned: List<Seat>,
  uncertain: List<Seat>,
}

// Returns none if no explanation fits. Each board would then be healthy in all of them and faulty
// in all of them, so neither says anything.
pub fn diagnose(evidence: Evidence) -> Diagnosis? {
  explanations = evidence.explanations()
  if explanations.is_empty() { return none }

  seats = evidence.boards.seats()
  cleared = seats.filter(seat => explanations.all(faulty => not faulty.has(seat)))
  condemned = seats.filter(seat => explanations.all(faulty => faulty.has(seat)))
  uncertain = seats.filter(seat => not cleared.has(seat) and not condemned.has(seat))
  Diagnosis { explanation_count: explanations.size, cleared, condemned, uncertain }
}
