// The owner adds, replaces and removes boards.
import tasks
import server/scenarios
import ./helpers {
  add_board, command, have_ada_fail_bo, key_of, owner_token, send, standings, with_server,
  with_three_boards, work,
}

with scenarios

test "a bench holds 32 boards" {
  with_server(() => {
    for number in 0..32 { add_board("b{number}") }
    expect send("owner", "ADD extra {key_of("extra")}") == "ERR full"
  })
}

test "a full bench gives any other reason for a refusal first, and has room after a removal" {
  with_server(() => {
    for number in 0..32 { add_board("b{number}") }
    expect send("owner", "ADD b0 {key_of("b1")}") == "ERR exists"
    expect send("owner", "ADD zed {key_of("b1")}") == "ERR taken"
    expect send("owner", "REPLACE zed {key_of("b1")}") == "ERR missing"
    expect send("owner", "ADD b0 {owner_token}") == "ERR bad"
    expect send("owner", "ADD zed {key_of("zed")}") == "ERR full"
    command(["REMOVE b7", "ADD zed {key_of("zed")}"])
  })
}

test "replacing a board discards the verdicts by and about it, and no others" {
  with_three_boards(() => {
    for name in ["bo", "ada", "cy"] { work(name, ["bo"]) }
    before = send("owner", "VERDICTS").lines().map(line => "{line}")
    expect before.has("bo failed ada") and before.has("ada failed bo")

    command(["REPLACE bo {key_of("new-bo")}"])
    expect send("owner", "VERDICTS") == "OK 2\nada passed cy\ncy passed ada"
    expect standings() == "cleared ada cy/condemned/uncertain bo"

    work("ada", [])
    expect standings() == "cleared ada bo cy/condemned/uncertain"
  })
}

test "a test that began before a replacement doesn't count" {
  with_three_boards(() => {
    expect send("ada", "NEXT") == "TEST 1 bo"
    replaced = each("ada", "bo")
    command(["REPLACE {replaced} {key_of(replaced)}"])
    expect send("ada", "NEXT") == "TEST 2 bo"
    expect send("ada", "REPORT 1 FAIL") == "ERR stale"
    expect send("owner", "VERDICTS") == "OK 0"
  })
}

test "a report that races with a replacement leaves no verdict" {
  with_three_boards(() => {
    expect send("ada", "NEXT") == "TEST 1 bo"
    (reported, replaced) = simulate(
      only: [],
      () => tasks.all(
        () => send("ada", "REPORT 1 FAIL"),
        () => send("owner", "REPLACE bo {key_of("new-bo")}"),
      ),
    )
    expect reported is "OK" | "ERR stale"
    expect replaced == "OK"
    expect send("owner", "VERDICTS") == "OK 0"
  })
}

test "a replacement that's rejected discards nothing" {
  with_three_boards(() => {
    have_ada_fail_bo()
    expect send("owner", "REPLACE bo {key_of("cy")}") == "ERR taken"
    expect send("owner", "REPLACE di {key_of("di")}") == "ERR missing"
    expect send("owner", "REMOVE di") == "ERR missing"
    expect send("owner", "VERDICTS") == "OK 1\nada failed bo"
  })
}

test "a board that takes a removed board's seat inherits nothing" {
  with_three_boards(() => {
    have_ada_fail_bo()
    command(["REMOVE bo"])
    add_board("di")
    expect send("ada", "REPORT 1 FAIL") == "ERR stale"
    expect standings() == "cleared/condemned/uncertain ada cy di"
  })
}
