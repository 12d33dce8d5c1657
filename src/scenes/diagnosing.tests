// Boards run tests and report them, and the owner asks what they add up to.
import tasks
import server/scenarios
import ./helpers {
  add_board, command, have_ada_fail_bo, send, sign_in_owner, standings, with_server,
  with_three_boards, work,
}

with scenarios

// ## The owner's questions

test "before any test, every board is uncertain, unless none may be faulty" {
  with_server(() => {
    for name in ["cy", "ada", "bo"] { add_board(name) }
    expect send("owner", "STATUS")
      == "OK 5\nlimit 3\nexplanations 8\ncleared\ncondemned\nuncertain ada bo cy"

    command(["LIMIT 0"])
    expect send("owner", "STATUS")
      == "OK 5\nlimit 0\nexplanations 1\ncleared ada bo cy\ncondemned\nuncertain"
  })
}

test "explanations are listed a hundred at a time, the smallest first" {
  with_server(() => {
    for number in 1..=9 { add_board("b{number}") }
    first = send("owner", "EXPLAIN")
    second = send("owner", "EXPLAIN 100")
    expect first.starts_with("OK 100\nfaulty\nfaulty b1\nfaulty b2\n")
    expect second.starts_with("OK 30\n") and second.ends_with("\nfaulty b7 b8 b9")
    expect Set.of(first.lines()[1..] + second.lines()[1..]).size == 130
    expect send("owner", "EXPLAIN 131") == "OK 0"
  })
}

test "the owner is told the best test, once there are two boards" {
  with_server(() => {
    add_board("ada")
    expect send("owner", "SUGGEST") == "NONE"
    add_board("bo")
    expect send("owner", "SUGGEST") == "OK ada bo 1"
  })
}

test "when no explanation fits, the server says so until the limit is raised" {
  with_three_boards(() => {
    have_ada_fail_bo()
    command(["LIMIT 0"])
    for request in ["STATUS", "EXPLAIN", "SUGGEST"] {
      expect send("owner", request) == "UNEXPLAINED 0"
    }

    expect send("cy", "NEXT") == "WAIT"

    command(["LIMIT 1"])
    expect standings() == "cleared cy/condemned/uncertain ada bo"
  })
}

// ## Tests and reports

test "two reports condemn a board" {
  with_three_boards(() => {
    have_ada_fail_bo()
    expect standings() == "cleared cy/condemned/uncertain ada bo"
    expect send("owner", "EXPLAIN") == "OK 2\nfaulty ada\nfaulty bo"
    expect send("owner", "SUGGEST") == "OK cy ada 1"

    expect send("cy", "NEXT") == "TEST 2 ada"
    expect send("cy", "REPORT 2 PASS") == "OK"
    expect standings() == "cleared ada cy/condemned bo/uncertain"
    expect send("owner", "VERDICTS") == "OK 2\nada failed bo\ncy passed ada"
    expect send("bo", "NEXT") == "WAIT"
  })
}

test "a request that's repeated changes nothing" {
  with_three_boards(() => {
    for _ in 0..2 { expect send("ada", "NEXT") == "TEST 1 bo" }
    for _ in 0..2 { expect send("ada", "REPORT 1 PASS") == "OK" }
    expect send("owner", "VERDICTS") == "OK 1\nada passed bo"
  })
}

test "a board that changes its story condemns itself" {
  with_three_boards(() => {
    expect send("ada", "NEXT") == "TEST 1 bo"
    for outcome in ["FAIL", "PASS"] { expect send("ada", "REPORT 1 {outcome}") == "OK" }
    expect standings() == "cleared bo cy/condemned ada/uncertain"
  })
}

test "a board can report only its own tests, and only in the right form" {
  with_three_boards(() => {
    expect send("ada", "NEXT") == "TEST 1 bo"
    for ticket in [0, 1, 2] { expect send("cy", "REPORT {ticket} FAIL") == "ERR stale" }
    for request in ["NEXT bo", "REPORT 1", "REPORT 1 MAYBE", "REPORT -1 PASS", "REPORT bo FAIL"] {
      expect send("ada", request) == "ERR bad"
    }

    expect send("owner", "REPORT 1 FAIL") == "ERR unknown"
    sign_in_owner("again")
    expect send("again", "VERDICTS") == "OK 0"
  })
}

test "while no explanation fits, a board is told to wait, but its report still counts" {
  with_three_boards(() => {
    expect send("ada", "NEXT") == "TEST 1 bo"
    expect send("cy", "NEXT") == "TEST 2 ada"
    command(["LIMIT 0"])
    expect send("ada", "REPORT 1 FAIL") == "OK"
    expect send("owner", "EXPLAIN 100") == "UNEXPLAINED 0"
    expect send("cy", "NEXT") == "WAIT"
    expect send("cy", "REPORT 2 PASS") == "OK"

    command(["LIMIT 1"])
    expect send("owner", "EXPLAIN") == "OK 1\nfaulty bo"
  })
}

test "a condemned board is told to wait, but its report still counts" {
  with_three_boards(() => {
    expect send("ada", "NEXT") == "TEST 1 bo"
    expect send("cy", "NEXT") == "TEST 2 ada"
    expect send("bo", "NEXT") == "TEST 3 ada"
    expect send("ada", "REPORT 1 FAIL") == "OK"
    expect send("cy", "REPORT 2 PASS") == "OK"
    expect standings() == "cleared ada cy/condemned bo/uncertain"
    expect send("bo", "NEXT") == "WAIT"
    expect send("bo", "REPORT 3 FAIL") == "OK"

    command(["LIMIT 2"])
    expect send("owner", "STATUS")
      == "OK 5\nlimit 2\nexplanations 3\ncleared\ncondemned\nuncertain ada bo cy"
    expect send("bo", "NEXT") == "TEST 4 cy"
  })
}

test "boards that all work at once find the liar" {
  with_three_boards(() => {
    simulate(only: [], () => {
      _ = tasks.map(["ada", "bo", "cy"], name => work(name, ["bo"]))
    })

    expect standings() == "cleared ada cy/condemned bo/uncertain"
    expect send("owner", "SUGGEST") == "NONE"
  })
}
