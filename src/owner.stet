// The commands of the bench's owner. README.md lists them.
import ./bench { Bench, Board, Name }
import ./board_keys
import ./evidence { FaultLimit }
import ./rejection { Rejection }
import ./reports
import ./state

// Carries out a request, and returns the reply.
pub fn respond(words: [Str]) -> Text {
  match words {
    ["ADD", name, key] => update(bench => bench.add(parse_board(name, key)))
    ["REPLACE", name, key] => update(bench => bench.replace(parse_board(name, key)))
    ["REMOVE", name] => update(bench => bench.remove(parse_name(name)))
    ["LIMIT", limit] => update(bench => bench.set_fault_limit(parse_fault_limit(limit)))
    ["STATUS"] => state.query(reports.status)
    ["EXPLAIN"] => explain(0)
    ["EXPLAIN", skipped] => explain(Size.of(parse_number(skipped)) else fail Rejection.bad)
    ["SUGGEST"] => state.query(reports.suggestion)
    ["VERDICTS"] => state.query(reports.verdicts)
    ["ADD" | "REPLACE" | "REMOVE" | "LIMIT" | "STATUS" | "EXPLAIN" | "SUGGEST" | "VERDICTS", ..] =>
      fail Rejection.bad
    else => fail Rejection.unknown
  }
}

fn parse_name(word: Str) -> Name { Name.of(word) else fail Rejection.bad }

fn parse_board(name: Str, key: Str) -> Board {
  Board { name: parse_name(name), key: board_keys.hash_of(key) else fail Rejection.bad }
}

fn parse_number(word: Str) -> Int { word.parse_digits(10) else fail Rejection.bad }

fn parse_fault_limit(word: Str) -> FaultLimit {
  FaultLimit.of(parse_number(word)) else fail Rejection.bad
}

fn update(make_edit: pure fn(edit Bench) fails Rejection uses nothing) -> Text {
  state.change(make_edit)
  "OK"
}

fn explain(skipped: Size) -> Text { state.query(bench => reports.explanations(bench, skipped)) }
