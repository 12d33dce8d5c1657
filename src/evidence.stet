// What the boards have said about one another, and the sets of faults that would explain it.
import ./seats { Seat, SeatSet, swapped_seat }

// Five is the most faults that a dozen boards can always pin down. It also bounds the search, at
// 242,825 sets for a full bench.
pub type FaultLimit = Int where 0 <= it <= 5

pub type Outcome = passed | failed

pub data Test { tester: Seat, subject: Seat }

pub fn Test.involves(self, seat: Seat) -> Bool { @tester == seat or @subject == seat }

pub fn Test.swapped(self, one: Seat, other: Seat) -> Test {
  Test { tester: swapped_seat(@tester, one, other), subject: swapped_seat(@subject, one, other) }
}

// Returns a test from each of these seats to each, including itself.
pub fn every_pair(seats: [Seat]) -> List<Test> {
  claim every test: Test {
    result.has(test) == (seats.has(test.tester) and seats.has(test.subject))
  }

  var pairs = List<Test>()
  for at, tester in seats {
    invariant every test: Test {
      pairs.has(test) == (seats[..at].has(test.tester) and seats.has(test.subject))
    }

    pairs += seats.map(subject => Test { tester, subject })
  }

  pairs
}

pub data Verdict { test: Test, outcome: Outcome }

pub data Evidence { boards: SeatSet, fault_limit: FaultLimit, verdicts: List<Verdict> }

// Whether a verdict is what a tester that tells the truth would say, if just these boards are
// faulty.
pub spec fn Verdict.is_true(self, faulty: SeatSet) -> Bool {
  match @outcome {
    :passed => not faulty.has(@test.subject)
    :failed => faulty.has(@test.subject)
  }
}

// What it means to be an explanation: few enough boards are faulty, and the rest told the truth.
pub spec fn Evidence.is_explained_by(self, faulty: SeatSet) -> Bool {
  faulty.is_subset_of(@boards)
    and faulty.size() <= @fault_limit
    and every verdict in @verdicts { faulty.has(verdict.test.tester) or verdict.is_true(faulty) }
}

// Whether this could have been said if just these boards were faulty.
pub fn Verdict.fits(self, faulty: SeatSet) -> Bool {
  faulty.has(@test.tester) or faulty.has(@test.subject) == (@outcome is :failed)
}

// Returns each set of boards, within the fault limit, whose being faulty would explain every
// verdict. None comes twice, so counting the list counts the explanations.
pub fn Evidence.explanations(self) -> List<SeatSet> {
  claim every faulty: SeatSet { result.has(faulty) == @is_explained_by(faulty) }
  claim result.all_distinct(faulty => faulty)

  @boards.subsets(@fault_limit).filter(faulty => @verdicts.all(verdict => verdict.fits(faulty)))
}
