// What the server keeps through a crash, a power cut or a bad disk.
import server/scenarios { kill, power_loss, set_disk_fault, start, wait, write_bytes }
import ./helpers {
  add_board, command, have_ada_fail_bo, is_shut_out, key_of, no_wires, prepare_each_cut, ring,
  ring_with_ada_and_bo_swapped, send, send_key, sign_in_board, sign_in_owner, wires, with_ring,
  with_server, with_three_boards,
}

with scenarios

// Restarts the server with no warning, and signs in the connection called "after".
fn kill_and_restart() {
  kill()
  start([])
  sign_in_owner("after")
}

// Does the same, but also loses what the server hadn't synced.
fn cut_the_power() {
  power_loss()
  start([])
  sign_in_owner("after")
}

// ## A crash between requests

test "a board's name is its own, even after a power cut" {
  with_server(() => {
    add_board("ada")
    expect send("owner", "ADD ada {key_of("ada")}") == "ERR exists"

    cut_the_power()
    expect send("after", "ADD ada {key_of("ada")}") == "ERR exists"
  })
}

test "verdicts, tickets, keys and the limit survive a power cut" {
  with_three_boards(() => {
    have_ada_fail_bo()
    expect send("cy", "NEXT") == "TEST 2 ada"

    cut_the_power()
    sign_in_board("cy again")
    expect send("cy again", "REPORT 2 PASS") == "OK"
    expect send("cy again", "NEXT") == "TEST 3 bo"
    expect send("after", "EXPLAIN") == "OK 1\nfaulty bo"
  })
}

test "a test that began before a new round doesn't count, even after a crash" {
  with_three_boards(() => {
    expect send("ada", "NEXT") == "TEST 1 bo"
    command(["RETEST"])

    kill_and_restart()
    sign_in_board("ada again")
    expect send("ada again", "REPORT 1 PASS") == "ERR stale"
    expect send("ada again", "NEXT") == "TEST 2 bo"
  })
}

test "a ticket whose test was ever impossible is gone for good, even after a crash" {
  with_three_boards(() => {
    expect send("ada", "NEXT") == "TEST 1 bo"
    expect send("bo", "NEXT") == "TEST 2 ada"
    expect send("owner", "SUGGEST WIRE") == "NONE"
    command(["CUT ada bo"])
    expect send("ada", "NEXT") == "TEST 1 bo"
    command(["WIRE bo ada", "WIRING LISTED", "WIRE ada bo"])

    kill_and_restart()
    for name in ["ada", "bo"] { sign_in_board("{name} again") }
    expect send("ada again", "REPORT 1 FAIL") == "ERR stale"
    expect send("ada again", "NEXT") == "TEST 3 bo"
    expect send("bo again", "REPORT 2 PASS") == "OK"
    expect send("after", "VERDICTS") == "OK 1\nbo passed ada"
  })
}

test "a wire between the two boards turns round, and stays so after a crash" {
  with_ring(() => {
    command(["SWAP ada bo"])

    kill_and_restart()
    expect wires("after") == ring_with_ada_and_bo_swapped
    for name in ["ada", "bo"] { sign_in_board("{name} again") }
    expect send("ada again", "NEXT") == "TEST 1 cy"
    expect send("bo again", "NEXT") == "TEST 2 ada"
  })
}

// ## A disk that fails or is slow

test "a verdict that can't be saved doesn't count, and can be sent again" {
  with_three_boards(() => {
    expect send("ada", "NEXT") == "TEST 1 bo"
    set_disk_fault(:full)
    expect send("ada", "REPORT 1 FAIL") == "ERR down"
    expect send("owner", "VERDICTS") == "OK 0"

    set_disk_fault(:ok)
    sign_in_board("ada again")
    expect send("ada again", "REPORT 1 FAIL") == "OK"
    expect send("owner", "VERDICTS") == "OK 1\nada failed bo"
  })
}

test "a verdict that's still being saved isn't shown, and its repeat isn't confirmed" {
  with_three_boards(() => {
    expect send("ada", "NEXT") == "TEST 1 bo"
    sign_in_board("ada again")
    set_disk_fault(:slow(2s))
    for name in ["ada", "ada again"] {
      expect write_bytes(name, "REPORT 1 FAIL\n", 200ms).bytes() == ""
    }

    expect send("owner", "VERDICTS") == "OK 0"

    for name in ["ada", "ada again"] { expect write_bytes(name, "", 10s).bytes() == "OK\n" }
    expect send("owner", "VERDICTS") == "OK 1\nada failed bo"
  })
}

test "a change that can't be saved shuts nobody out, and lets nobody back in" {
  with_three_boards(() => {
    command(["REMOVE bo", "ADD bo {key_of("bo")}"])
    set_disk_fault(each(:full, :error))
    expect send("owner", "REPLACE ada {key_of("new-ada")}") == "ERR down"

    set_disk_fault(:ok)
    expect send("ada", "NEXT") == "TEST 1 bo"
    expect is_shut_out("bo")
  })
}

test "a swap is still stale after the disk has failed and recovered" {
  with_ring(() => {
    sign_in_owner("newer")
    command(["LIMIT 1"], "newer")
    set_disk_fault(each(:full, :error))
    expect send("cy", "NEXT") == "ERR down"

    set_disk_fault(:ok)
    command(["RETEST"])
    expect send("owner", "SWAP ada bo") == "ERR stale"
  })
}

// ## A failure during a change
//
// These run many times, with a crash, a power cut or a bad disk at each write and sync in turn.

test "whatever fails, a confirmed verdict is kept" {
  with_three_boards(() => {
    expect send("ada", "NEXT") == "TEST 1 bo"
    reply = simulate(() => send("ada", "REPORT 1 FAIL"))

    sign_in_owner("after")
    verdicts = send("after", "VERDICTS")
    expect verdicts == "OK 1\nada failed bo" or (verdicts == "OK 0" and reply != "OK")
  })
}

// A repeat changes nothing, so it might be confirmed on the strength of a write that was never
// synced.
test "whatever fails, a report that's confirmed on its second try is kept" {
  with_three_boards(() => {
    expect send("ada", "NEXT") == "TEST 1 bo"
    _ = simulate(() => send("ada", "REPORT 1 FAIL"))
    sign_in_board("ada again")
    expect send("ada again", "REPORT 1 FAIL") == "OK"

    cut_the_power()
    expect send("after", "VERDICTS") == "OK 1\nada failed bo"
  })
}

test "whatever fails, a ticket that was handed out keeps its test" {
  with_three_boards(() => {
    reply = simulate(() => send("ada", "NEXT"))
    expect reply is "TEST 1 bo" | "ERR down" | ""

    cut_the_power()
    for name in ["ada", "cy"] { sign_in_board("{name} again") }
    found = [
      send("cy again", "NEXT"),
      send("ada again", "REPORT 1 FAIL"),
      send("after", "VERDICTS"),
    ].join("/")
    expect found == "TEST 2 ada/OK/OK 1\nada failed bo"
      or (found == "TEST 1 ada/ERR stale/OK 0" and reply != "TEST 1 bo")
  })
}

test "whatever fails, a board is added whole or not at all, and a confirmed one is kept" {
  with_server(() => {
    reply = simulate(() => send("owner", "ADD ada {key_of("ada")}"))

    cut_the_power()
    found = [send("after", "EXPLAIN"), send_key("ada")].join("/")
    expect found == "OK 2\nfaulty\nfaulty ada/OK"
      or (found == "OK 1\nfaulty/ERR denied" and reply != "OK")
  })
}

test "whatever fails, a replacement happens whole or not at all, and a confirmed one is kept" {
  with_three_boards(() => {
    have_ada_fail_bo()
    reply = simulate(() => send("owner", "REPLACE bo {key_of("new-bo")}"))

    wait(1m)  // A slow save can outlive its connection, and mustn't land between the two reads.
    sign_in_owner("after")
    found = (send("after", "VERDICTS"), send_key("new-bo"))
    was_saved = found.0 == "OK 0" and found.1 == "OK"
    was_dropped = found.0 == "OK 1\nada failed bo" and found.1 == "ERR denied"
    expect was_saved or (was_dropped and reply != "OK")
  })
}

test "whatever fails, a removal happens whole or not at all, and a confirmed one is kept" {
  with_three_boards(() => {
    have_ada_fail_bo()
    reply = simulate(() => send("owner", "REMOVE bo"))

    cut_the_power()
    sign_in_board("ada again")
    found = [
      send("after", "VERDICTS"),
      send_key("bo again"),
      send("ada again", "REPORT 1 FAIL"),
    ].join("/")
    expect found == "OK 0/ERR denied/ERR stale"
      or (found == "OK 1\nada failed bo/OK/OK" and reply != "OK")
  })
}

test "whatever fails, a confirmed limit is kept" {
  with_server(() => {
    reply = simulate(() => send("owner", "LIMIT 5"))

    cut_the_power()
    status = send("after", "STATUS")
    expect status.lines()[1] == "limit 5" or (status.lines()[1] == "limit 3" and reply != "OK")
  })
}

test "whatever fails, a new round starts whole or not at all, and a confirmed one is kept" {
  with_three_boards(() => {
    have_ada_fail_bo()
    is_repeated = each(false, true)
    reply = simulate(() => send("owner", "RETEST"))
    if is_repeated {
      sign_in_owner("again")
      command(["RETEST"], "again")
    }

    cut_the_power()
    sign_in_board("ada again")
    found = [
      send("after", "VERDICTS"),
      send("ada again", "NEXT"),
      send("ada again", "REPORT 1 FAIL"),
    ].join("/")
    expect found == "OK 0/TEST 2 bo/ERR stale"
      or (found == "OK 1\nada failed bo/TEST 2 cy/OK" and reply != "OK" and not is_repeated)
  })
}

// A repeat has nothing to change, but still mustn't be confirmed before the wires are on disk.
test "whatever fails, wires are listed all together or not at all, and confirmed ones are kept" {
  with_three_boards(() => {
    is_repeated = each(false, true)
    reply = simulate(() => send("owner", "WIRE ada bo cy"))
    if is_repeated {
      sign_in_owner("again")
      command(["WIRE ada bo cy"], "again")
    }

    cut_the_power()
    found = wires("after")
    expect found == "OK 4/wiring all/ada tests bo cy/bo tests/cy tests"
      or (found == no_wires and reply != "OK" and not is_repeated)
  })
}

test "whatever fails, a test and its ticket go together, and a confirmed cut is kept" {
  with_three_boards(() => {
    cut = prepare_each_cut()
    before = wires()
    reply = simulate(() => send("owner", cut))

    cut_the_power()
    sign_in_board("ada again")
    found = "{wires("after")}/{send("ada again", "REPORT 1 FAIL")}"
    expect found == "OK 4/wiring listed/ada tests/bo tests/cy tests/ERR stale"
      or (found == "{before}/OK" and reply != "OK")
  })
}

test "whatever fails, a swap happens whole or not at all, and a confirmed one is kept" {
  with_ring(() => {
    expect send("ada", "NEXT") == "TEST 1 bo"
    expect send("cy", "NEXT") == "TEST 2 di"
    reply = simulate(() => send("owner", "SWAP ada bo"))

    cut_the_power()
    for name in ["ada", "cy"] { sign_in_board("{name} again") }
    found = "{wires("after")}/{send("ada again", "REPORT 1 FAIL")}"
    expect found == "{ring_with_ada_and_bo_swapped}/ERR stale"
      or (found == "{ring}/OK" and reply != "OK")
    expect send("cy again", "REPORT 2 PASS") == "OK"
  })
}

test "whatever fails, once a later change gets OK, WIRES says for good whether a swap happened" {
  with_ring(() => {
    _ = simulate(() => send("owner", "SWAP ada bo"))
    sign_in_owner("again")
    command(["LIMIT 1"], "again")
    seen = wires("again")

    wait(1m)
    expect wires("again") == seen
    cut_the_power()
    expect wires("after") == seen
  })
}
