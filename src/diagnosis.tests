import ./evidence { FaultLimit }
import ./shorthand { evidence_of, letters_of }

// Returns the boards that are cleared, condemned and uncertain, with slashes between.
fn judge(boards: Str, fault_limit: FaultLimit, verdicts: Str) -> Text {
  found = diagnose(evidence_of(boards, fault_limit, verdicts)) else return "unexplained"
  [found.cleared, found.condemned, found.uncertain].map(seats => letters_of(seats)).join("/")
}

expect judge("", 3, "") == "//"
expect judge("abc", 1, "") == "//abc"
expect judge("abc", 0, "") == "abc//"

test "one accusation condemns nobody, but may use up the limit" {
  expect judge("abc", 1, "a-b") == "c//ab"
  expect judge("abc", 2, "a-b") == "//abc"
}

test "it takes more accusers than the limit to condemn a board" {
  expect judge("abcde", 2, "a-e b-e") == "//abcde"
  expect judge("abcde", 2, "a-e b-e c-e") == "/e/abcd"
}

test "two liars who vouch for each other can't frame a third board" {
  expect judge("abcde", 2, "a+b b+a a-c b-c d+c e+c") == "cde/ab/"
}

test "an even split stays uncertain, however much is reported" {
  expect judge("abcd", 2, "a+b b+a c+d d+c a-c a-d b-c b-d c-a c-b d-a d-b") == "//abcd"
}

test "when nothing fits, nobody is cleared or condemned" {
  expect judge("ab", 0, "a-b") == "unexplained"
  expect judge("abcde", 1, "a-b c-d") == "unexplained"
}
