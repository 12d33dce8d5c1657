// Which connections are let in, which go on working, and when they're closed.
import tasks
import server/scenarios { checkpoint, close, send_sigterm, set_disk_fault, wait, write_bytes }
import ./helpers {
  add_board, command, is_open, is_shut_out, key_of, last_words, owner_token, send, send_key,
  sign_in_board, sign_in_owner, standings, with_server, with_three_boards,
}

with scenarios

// ## A board's four places

test "a board's fifth connection closes its oldest, and those that have ended don't count" {
  with_three_boards(() => {
    for _ in 0..5 {
      sign_in_board("ada briefly")
      close("ada briefly")
      wait(1s)
    }

    for number in 2..=4 { sign_in_board("ada {number}") }
    expect send("ada", "NEXT") == "TEST 1 bo"
    expect write_bytes("ada", each("", "REPORT 1 FA"), 1ms).bytes() == ""

    sign_in_board("ada 5")
    expect not is_open("ada") and is_open("bo")
    for number in 2..=5 { expect send("ada {number}", "REPORT 1 PASS") == "OK" }
    expect send("owner", "VERDICTS") == "OK 1\nada passed bo"
  })
}

test "a displaced connection confirms what it was saving, and runs nothing more" {
  with_three_boards(() => {
    expect send("ada", "NEXT") == "TEST 1 bo"
    since = checkpoint()
    set_disk_fault(:slow(2s))
    expect write_bytes("ada", "REPORT 1 FAIL\nREPORT 1 PASS\n", 200ms).bytes() == ""
    for number in 2..=5 { sign_in_board("ada {number}") }

    expect last_words("ada", "", 10s) == "OK\n"
    expect not since.was_logged("can't save a change")
    expect send("owner", "VERDICTS") == "OK 1\nada failed bo"
  })
}

// A save that's under way has a few seconds to finish, so this disk is slower than that.
test "a change that's canceled gets no reply, and the disk isn't blamed" {
  with_three_boards(() => {
    expect send("ada", "NEXT") == "TEST 1 bo"
    since = checkpoint()
    set_disk_fault(:slow(8s))
    expect write_bytes("ada", "REPORT 1 FAIL\n", 200ms).bytes() == ""
    if each(true, false) {
      send_sigterm()
    } else {
      for number in 2..=5 { sign_in_board("ada {number}") }
    }

    expect last_words("ada", "", 20s) == ""
    expect not since.was_logged("can't save a change")
  })
}

test "a board that leaks connections can't shut the others out" {
  with_three_boards(() => {
    for number in 0..300 { _ = send_key("bo {number}") }
    sign_in_board("ada again")
    expect send("ada again", "NEXT") == "TEST 1 bo"
    expect standings() == "cleared/condemned/uncertain ada bo cy"
  })
}

test "a board that leaks connections in a burst can't shut the owner out" {
  with_three_boards(() => {
    _ = tasks.map_index(300, number => send_key("bo {number}"))
    sign_in_owner("again")
    command(["REMOVE bo"], "again")
  })
}

// What a broken board may do with a connection, which it then leaves open.
type Abuse =
  | says_nothing
  | half_signs_in
  | signs_in
  | half_asks
  | keeps_asking
  | floods
  | guesses
  | babbles

fn abuse(connection: Str, key: Str, how: Abuse) {
  opening = match how {
    :says_nothing => ""
    :half_signs_in => "BOARD {key}"
    :signs_in | :keeps_asking | :floods => "BOARD {key}\n"
    :half_asks => "BOARD {key}\nNE"
    :guesses => "BOARD {key}x\n"
    :babbles => "BOARD {key}\n{"x".repeat(1000)}"
  }

  if write_bytes(connection, opening, 1ms).is_closed() { return }
  match how {
    :keeps_asking => for _ in 0..8 {
      if write_bytes(connection, "NEXT\n", 1s).is_closed() { return }
      wait(1s)
    }
    :floods => _ = write_bytes(connection, "NEXT\n".repeat(10), 0s)
    else => {}
  }
}

test "whatever broken boards do with their connections, the others get in and stay in" {
  (how, gap) = (each(Abuse.all), each(0s, 10ms, 30ms))
  with_three_boards(() => {
    add_board("di")
    expect send("ada", "NEXT") == "TEST 1 bo"
    _ = tasks.all(
      () => tasks.map_index(300, number => {
        wait(gap * number)
        abuse("abused {number}", key_of(if number % 2 == 0 { "bo" } else { "di" }), how)
      }),
      () => for round in 0..10 {
        wait(1s)
        sign_in_owner("owner {round}")
        sign_in_board("cy {round}")
      },
    )

    // These two have been silent all along.
    expect send("ada", "REPORT 1 FAIL") == "OK"
    expect send("owner", "VERDICTS") == "OK 1\nada failed bo"
  })
}

// ## Connections that outlive their board or its key

test "a board that's gone is shut out, even on a connection that it had open" {
  with_three_boards(() => {
    command([each("REPLACE bo {key_of("new-bo")}", "REMOVE bo")])
    request = each("NEXT", "REPORT 1 PASS", "NEXT please", "REPORT x PASS", "HELLO")
    expect is_shut_out("bo", request)
    expect send_key("bo again") == "ERR denied"
  })
}

test "a connection stays shut out when its key comes back to the bench" {
  (own, other, spare) = (key_of("ada"), key_of("bo"), key_of("nobody"))
  requests = each(
    "REMOVE ada/ADD ava {own}",
    "REPLACE ada {spare}/REPLACE bo {own}/REPLACE ada {other}",
    "REPLACE ada {spare}/REPLACE ada {own}",
  )
  with_three_boards(() => {
    command(requests.split('/').list())
    expect is_shut_out("ada")
  })
}

test "a replacement that keeps the key, or is rejected, keeps the connections" {
  (holder, reply) = each(("ada", "OK"), ("bo", "ERR taken"))
  with_three_boards(() => {
    expect send("owner", "REPLACE ada {key_of(holder)}") == reply
    expect send("ada", "NEXT") == "TEST 1 bo"
  })
}

test "a board that takes a seat displaces the connections that the last one left" {
  with_three_boards(() => {
    for number in 2..=4 { sign_in_board("bo {number}") }
    command(["REMOVE bo"])
    add_board("di")
    expect not is_open("bo")
    expect send("di", "NEXT") == "TEST 1 ada"
  })
}

test "a board that's added back signs in again, and then loses no connection to another" {
  (first, second) = each(("bo", "ada"), ("ada", "bo"))
  with_three_boards(() => {
    command(["REMOVE ada", "REMOVE bo"])
    for name in [first, second] { command(["ADD {name} {key_of(name)}"]) }
    expect is_shut_out("ada")

    sign_in_board("ada again")
    expect send("ada again", "NEXT") == "TEST 1 bo"
    for number in 1..=4 { sign_in_board("bo {number}") }
    expect send("ada again", "REPORT 1 PASS") == "OK"
    expect send("owner", "VERDICTS") == "OK 1\nada passed bo"
  })
}

test "a board that signs in as it's removed and added back still works on only four connections" {
  with_three_boards(() => {
    racers = List.filled_by(4, number => "ada racing {number}")
    requests = ["REMOVE ada", "REMOVE bo", "ADD bo {key_of("bo")}", "ADD ada {key_of("ada")}"]
    (greetings, _) = simulate(
      only: [],
      () => tasks.all(
        () => tasks.map(racers, name => send_key(name)),
        () => for request in requests { command([request]) },
      ),
    )
    for number in 0..4 { sign_in_board("ada {number}") }
    for at, name in racers {
      expect greetings[at] == "ERR denied" or not is_open(name) or is_shut_out(name)
    }

    for number in 0..4 { sign_in_board("bo {number}") }
    for number in 0..4 { expect send("ada {number}", "NEXT") == "TEST 1 bo" }
  })
}

test "a board that signs in while its new key is still being saved is shut out too" {
  with_three_boards(() => {
    set_disk_fault(:slow(2s))
    expect write_bytes("owner", "REPLACE ada {key_of("new-ada")}\n", 200ms).bytes() == ""
    sign_in_board("ada again")
    expect write_bytes("owner", "", 10s).bytes() == "OK\n"

    command(["REPLACE ada {key_of("ada")}"])
    expect is_shut_out("ada again")
  })
}

// ## A full server, and silence

test "a full server is busy until a stranger has had five seconds, and drops nobody who signed in" {
  with_server(() => {
    owners = List.filled_by(253, number => "owner {number}")
    for name in owners { sign_in_owner(name) }
    add_board("ada")
    wait(6s)
    expect is_open("stranger")

    wait(4s)
    expect last_words("turned away", "OWNER {owner_token}\nREMOVE ada\n", 500ms) == "ERR busy\n"
    expect is_open("stranger")

    wait(2s)
    sign_in_board("ada again")
    expect write_bytes("stranger", "", 1s).is_closed()
    expect is_open("ada") and is_open("owner") and owners.all(name => is_open(name))
  })
}

test "a connection is closed after ten silent minutes, which each request starts again" {
  with_server(() => {
    add_board("ada")
    (name, request, reply) = each(("ada", "NEXT", "WAIT"), ("owner", "VERDICTS", "OK 0"))
    wait(9m)
    expect send(name, request) == reply

    wait(10m - 2s)
    expect is_open(name)
    wait(4s)
    expect not is_open(name)
  })
}

test "a connection that never signs in is closed after ten minutes too" {
  with_server(() => {
    expect is_open("mute")
    wait(10m - 2s)
    expect is_open("mute")
    wait(4s)
    expect not is_open("mute")
  })
}
