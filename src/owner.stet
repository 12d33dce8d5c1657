// The commands of the bench's owner. README.md lists them.
import ./bench { Board, Name }
import ./rejection { Rejection }
import ./state

// Carries out a request, and returns the reply.
pub fn respond(words: [Str]) -> Text {
  match words {
    ["ADD", name] => add(parse_name(name))
    ["ADD", ..] => fail Rejection.bad
    else => fail Rejection.unknown
  }
}

fn parse_name(word: Str) -> Name { Name.of(word) else fail Rejection.bad }

fn add(name: Name) -> Text {
  state.change(bench => bench.add(Board { name }))
  "OK"
}
