// The commands of the bench's owner. README.md lists them.
import ./bench { Board, Name }
import ./board_keys
import ./evidence { FaultLimit }
import ./rejection { Rejection }
import ./reports
import ./state

// Carries out a request, and returns the reply.
pub fn respond(words: [Str]) -> Text {
  match words {
    ["ADD", name, key] => add(parse_board(name, key))
    ["LIMIT", limit] => set_fault_limit(FaultLimit.of(parse_number(limit)) else fail Rejection.bad)
    ["STATUS"] => state.query(reports.status)
    ["EXPLAIN"] => explain(0)
    ["EXPLAIN", skipped] => explain(Size.of(parse_number(skipped)) else fail Rejection.bad)
    ["SUGGEST"] => state.query(reports.suggestion)
    ["VERDICTS"] => state.query(reports.verdicts)
    ["ADD" | "LIMIT" | "STATUS" | "EXPLAIN" | "SUGGEST" | "VERDICTS", ..] => fail Rejection.bad
    else => fail Rejection.unknown
  }
}

fn parse_name(word: Str) -> Name { Name.of(word) else fail Rejection.bad }

fn parse_board(name: Str, key: Str) -> Board {
  Board { name: parse_name(name), key: board_keys.hash_of(key) else fail Rejection.bad }
}

fn parse_number(word: Str) -> Int { word.parse_digits(10) else fail Rejection.bad }

fn add(board: Board) -> Text {
  state.change(bench => bench.add(board))
  "OK"
}

fn set_fault_limit(fault_limit: FaultLimit) -> Text {
  state.change(bench => bench.set_fault_limit(fault_limit))
  "OK"
}

fn explain(skipped: Size) -> Text { state.query(bench => reports.explanations(bench, skipped)) }
