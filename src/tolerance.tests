import random
import ./evidence { Outcome, Verdict }
import ./shorthand { set_of }

fn first_seats(count: Size) -> SeatSet { SeatSet { bits: u32((1 << count) - 1) } }

fn listed(boards: SeatSet, is_wired: fn(Test) -> Bool) -> Wiring {
  Wiring {
    mode: :listed,
    wires: Set.of(
      every_pair(boards.seats()).filter(test => test.tester != test.subject and is_wired(test))
    ),
  }
}

// Each board tests those that are these numbers of places further around the ring.
fn ring(count: Size, steps: [Int]) -> Wiring {
  listed(
    first_seats(count),
    test => steps.any(step => (test.tester + step).floor_mod(count) == test.subject),
  )
}

test "when every test is possible, it takes more than twice as many boards as faults" {
  expect [0, 1, 2, 3, 10, 11, 32].map(count => tolerance_of(first_seats(count), Wiring {}))
    == [5, 0, 0, 1, 4, 5, 5]
}

test "a ring tolerates as many faults as each board has testers" {
  expect tolerance_of(first_seats(12), ring(12, [])) == 0
  expect tolerance_of(first_seats(12), ring(12, [1])) == 1
  expect tolerance_of(first_seats(12), ring(12, [-1, 1])) == 2
  expect tolerance_of(first_seats(12), ring(12, [-2, -1, 1, 2])) == 4
  expect tolerance_of(first_seats(32), ring(32, [1, 2, 3, 4])) == 4
  expect tolerance_of(first_seats(32), ring(32, [1, 2, 3, 4, 5])) == 5
}

test "one cut wire weakens the whole ring" {
  var wiring = ring(12, [-1, 1])
  wiring.wires.swap_remove(Test { tester: 0, subject: 1 })
  expect tolerance_of(first_seats(12), wiring) == 1
}

test "separate groups tolerate no more than the smallest does alone" {
  (count, group_size, expected) = each((12, 4, 1), (30, 10, 4), (22, 11, 5), (32, 11, 4))
  boards = first_seats(count)
  wiring = listed(boards, test => test.tester / group_size == test.subject / group_size)
  expect tolerance_of(boards, wiring) == expected
}

// Tries every two sets of faults, to see whether each test has an outcome that fits both.
fn slow_tolerance(boards: SeatSet, tests: [Test]) -> Int {
  sets = boards.subsets(5).sorted_by(set => set.size())
  for at, larger in sets {
    for smaller in sets[..at] {
      could_both_fit = tests.all(test => Outcome.all.any(outcome => {
        verdict = Verdict { test, outcome }
        verdict.fits(larger) and verdict.fits(smaller)
      }))

      if could_both_fit { return larger.size() - 1 }
    }
  }

  5
}

test "on up to a dozen boards, the tolerance is what trying every two sets finds" (seed: u64) {
  var rng = random.new(seed), seats = first_seats(32).seats()
  rng.shuffle(edit seats)
  boards = set_of(seats[..rng.below(13)])
  percent_wired = 30 + rng.below(70)
  wiring = listed(boards, _ => rng.below(100) < percent_wired)
  expect tolerance_of(boards, wiring) == slow_tolerance(boards, wiring.wires.keys())
}
