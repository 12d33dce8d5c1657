import ./shorthand { evidence_of, letters_of }

fn explain(boards: Str, fault_limit: FaultLimit, verdicts: Str) -> List<Text> {
  evidence_of(boards, fault_limit, verdicts)
    .explanations()
    .map(faulty => letters_of(faulty.seats()))
    .sorted()
}

test "with no verdicts, any set within the limit fits" {
  expect explain("", 3, "") == [""]
  expect explain("ace", 0, "") == [""]
  expect explain("ace", 2, "") == ["", "a", "ac", "ae", "c", "ce", "e"]
}

test "a failure blames the tester, the subject or both" {
  expect explain("abc", 1, "a-b") == ["a", "b"]
  expect explain("abc", 2, "a-b") == ["a", "ab", "ac", "b", "bc"]
}

test "a pass only says that the subject is healthy if the tester is" {
  expect explain("ab", 2, "a+b") == ["", "a", "ab"]
}

test "a board that contradicts itself is faulty" { expect explain("abc", 1, "a+b a-b") == ["a"] }

test "two separate quarrels need two faults" {
  expect explain("abcd", 1, "a-b c-d").is_empty()
  expect explain("abcd", 2, "a-b c-d") == ["ac", "ad", "bc", "bd"]
}
