// The owner starts a new round, with RETEST.
import tasks
import server/scenarios
import ./helpers {
  add_board, command, have_ada_fail_bo, is_open, last_words, run_tests, send, standings,
  with_server, with_three_boards, work,
}

with scenarios

test "a new round discards every verdict and ticket, and keeps the rest" {
  with_three_boards(() => {
    have_ada_fail_bo()
    expect send("cy", "NEXT") == "TEST 2 ada"
    expect send("cy", "REPORT 2 PASS") == "OK"
    expect standings() == "cleared ada cy/condemned bo/uncertain"

    command(["RETEST"])
    expect send("owner", "VERDICTS") == "OK 0"
    expect send("owner", "STATUS")
      == "OK 5\nlimit 1\nexplanations 4\ncleared\ncondemned\nuncertain ada bo cy"

    expect send("ada", "NEXT") == "TEST 3 bo"
    expect send("ada", "REPORT 1 FAIL") == "ERR stale"
    expect send("ada", "REPORT 3 PASS") == "OK"
    expect send("owner", "VERDICTS") == "OK 1\nada passed bo"
    expect send("owner", "STATUS")
      == "OK 5\nlimit 1\nexplanations 3\ncleared bo\ncondemned\nuncertain ada cy"
  })
}

test "only the owner's plain RETEST starts a new round, even while no explanation fits" {
  with_three_boards(() => {
    have_ada_fail_bo()
    command(["LIMIT 0"])
    expect send("owner", "STATUS") == "UNEXPLAINED 0"

    expect send("owner", "RETEST bo") == "ERR bad" and is_open("owner")
    expect last_words("bo", "RETEST\n") == "ERR unknown\n"
    expect send("stranger", "RETEST") == "ERR denied"
    expect send("owner", "STATUS") == "UNEXPLAINED 0"

    command(["RETEST"])
    expect send("owner", "STATUS")
      == "OK 5\nlimit 0\nexplanations 1\ncleared ada bo cy\ncondemned\nuncertain"
  })
}

test "a new round finds the board that broke after a dozen had passed every test" {
  with_server(() => {
    for _ in 0..2 { command(["RETEST"]) }
    names = List.filled_by(12, number => "b{number.zero_pad(2)}")
    for name in names { add_board(name) }
    for name in names { work(name, []) }
    expect send("owner", "VERDICTS").starts_with("OK 132\n")

    command(["RETEST"])
    expect send("b00", "NEXT") == "TEST 133 b01"
    for name in names { run_tests(name, subject => subject != "b03") }
    others = names.filter(name => name != "b03").join(" ")
    expect send("owner", "STATUS")
      == "OK 5\nlimit 3\nexplanations 1\ncleared {others}\ncondemned b03\nuncertain"
  })
}

test "reports that race with a new round leave no verdict" {
  with_three_boards(() => {
    expect send("ada", "NEXT") == "TEST 1 bo"
    expect send("cy", "NEXT") == "TEST 2 ada"
    (from_ada, from_cy, retested) = simulate(
      only: [],
      () => tasks.all(
        () => send("ada", "REPORT 1 FAIL"),
        () => send("cy", "REPORT 2 PASS"),
        () => send("owner", "RETEST"),
      ),
    )
    for reported in [from_ada, from_cy] { expect reported is "OK" | "ERR stale" }
    expect retested == "OK"
    expect send("owner", "VERDICTS") == "OK 0"
  })
}
