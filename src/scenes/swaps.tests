// Two boards trade sockets, with SWAP.
import tasks
import server/scenarios { close, set_disk_fault, wait, write_bytes }
import ./helpers {
  add_board, command, have_ada_fail_bo, is_open, key_of, ring, ring_with_ada_and_bo_swapped, send,
  sign_in_board, sign_in_owner, spare_token, standings, wires, with_ring, with_three_boards,
}

with scenarios

// ## The wires

test "a swap trades two boards' wires and keeps the tolerance, and a second trades them back" {
  with_ring(() => {
    expect send("owner", "TOLERANCE") == "TOLERATES 1"
    command(["SWAP ada cy"])
    expect wires() == "OK 5/wiring listed/ada tests di/bo tests ada/cy tests bo/di tests cy"
    expect send("owner", "TOLERANCE") == "TOLERATES 1"

    command([each("SWAP cy ada", "SWAP ada cy")])
    expect wires() == ring
  })
}

test "a swap edits the list under WIRING ALL too, even while no explanation fits" {
  with_ring(() => {
    command(["WIRING ALL"])
    before = wires()
    expect send("ada", "NEXT") == "TEST 1 bo"
    command(["SWAP bo di"])
    expect wires() == "OK 5/wiring all/ada tests di/bo tests ada/cy tests bo/di tests cy"
    expect send("ada", "REPORT 1 FAIL") == "OK"
    expect send("owner", "VERDICTS") == "OK 1\nada failed bo"

    command(["LIMIT 0"])
    expect send("owner", "STATUS") == "UNEXPLAINED 0"
    command(["SWAP bo di"])
    expect wires() == before
    expect send("owner", "STATUS") == "UNEXPLAINED 0"
  })
}

test "a board with no wires can trade sockets too" {
  with_ring(() => {
    for name in ["ed", "flo"] { add_board(name) }
    before = wires()
    command(["SWAP ed flo"])
    expect wires() == before

    command(["SWAP ed bo"])
    expect wires()
      == "OK 7/wiring listed/ada tests ed/bo tests/cy tests di/di tests ada/ed tests cy/flo tests"
    expect send("bo", "NEXT") == "WAIT"
  })
}

test "only the owner can swap, and only two different boards that are on the bench" {
  with_ring(() => {
    for request in [
      "SWAP", "SWAP ada", "SWAP ada ada", "SWAP zed zed", "SWAP zed BO", "SWAP BO zed",
      "SWAP ada bo cy",
    ] {
      expect send("owner", request) == "ERR bad"
    }

    for request in ["SWAP ada zed", "SWAP zed ada"] {
      expect send("owner", request) == "ERR missing"
    }

    expect send("ada", "SWAP ada bo") == "ERR unknown"
    expect send("stranger", "SWAP ada bo") == "ERR denied"
    expect is_open("owner") and wires() == ring
  })
}

// ## The round that's under way

test "after a swap the round carries on, over the same connections" {
  with_ring(() => {
    expect send("cy", "NEXT") == "TEST 1 di"
    command(["SWAP ada bo"])
    expect send("cy", "REPORT 1 FAIL") == "OK"
    expect send("ada", "NEXT") == "TEST 2 cy"
    expect send("owner", "STATUS")
      == "OK 5\nlimit 1\nexplanations 2\ncleared ada bo\ncondemned\nuncertain cy di"
  })
}

test "verdicts go with the boards, and not with their sockets" {
  with_three_boards(() => {
    command(["WIRING LISTED", "WIRE ada bo", "WIRE bo ada", "WIRE cy ada"])
    have_ada_fail_bo()
    status = send("owner", "STATUS")

    command(["SWAP ada bo"])
    expect send("owner", "VERDICTS") == "OK 1\nada failed bo"
    expect send("owner", "STATUS") == status
    expect send("ada", "NEXT") == "WAIT"
    expect send("cy", "NEXT") == "TEST 2 bo"
    expect send("cy", "REPORT 2 FAIL") == "OK"
    expect standings() == "cleared ada cy/condemned bo/uncertain"
  })
}

test "a test in hand keeps its ticket if its boards are still wired after they move" {
  with_ring(() => {
    expect send("ada", "NEXT") == "TEST 1 bo"
    (wire, trade) = each(
      ("WIRE bo ada", "SWAP ada bo"),
      ("WIRE cy bo", "SWAP ada cy"),
      ("WIRE ada di", "SWAP bo di"),
    )
    command([wire, trade])
    expect send("ada", "REPORT 1 FAIL") == "OK"
    expect send("owner", "VERDICTS") == "OK 1\nada failed bo"
  })
}

// Or a healthy ada could fail a healthy bo, just for being out of reach.
test "a test that a swap makes impossible loses its ticket, even if the boards trade back" {
  with_ring(() => {
    expect send("ada", "NEXT") == "TEST 1 bo"
    trade = each("SWAP ada bo", "SWAP ada cy", "SWAP bo di")
    for _ in 0..2 {
      command([trade])
      expect send("ada", "REPORT 1 FAIL") == "ERR stale"
    }

    expect send("owner", "VERDICTS") == "OK 0"
    expect send("ada", "NEXT") == "TEST 2 bo"
  })
}

test "boards that race with a swap keep a confirmed verdict, and no ticket for a lost wire" {
  with_ring(() => {
    expect send("ada", "NEXT") == "TEST 1 bo"
    expect send("cy", "NEXT") == "TEST 2 di"
    (from_ada, from_cy, for_di, swapped) = simulate(
      only: [],
      () => tasks.all(
        () => send("ada", "REPORT 1 FAIL"),
        () => send("cy", "REPORT 2 PASS"),
        () => send("di", "NEXT"),
        () => send("owner", "SWAP ada bo"),
      ),
    )
    expect swapped == "OK" and from_cy == "OK"
    verdicts = send("owner", "VERDICTS").lines()[1..].sorted().join("/")
    expect "{from_ada}/{verdicts}" is "OK/ada failed bo/cy passed di" | "ERR stale/cy passed di"
    expect send("ada", "REPORT 1 PASS") == "ERR stale"
    expect "{for_di}/{send("di", "REPORT 3 PASS")}" is "TEST 3 ada/ERR stale" | "TEST 3 bo/OK"
  })
}

// ## Stale swaps

test "only the owner's change on a newer connection makes a swap stale, and nothing but a swap" {
  with_ring(() => {
    for name in ["older", "newer"] { sign_in_owner(name) }
    expect wires("newer") == ring
    expect send("newer", "LIMIT 9") == "ERR bad"
    sign_in_board("cy again")
    expect send("cy again", "NEXT") == "TEST 1 di"
    for name in ["older", "newer"] { command(["SWAP ada bo"], name) }

    for request in ["SWAP ada bo", "SWAP ada zed", "SWAP ada ada", "SWAP ada bo cy", "SWAP"] {
      expect send("older", request) == "ERR stale"
    }

    command(["LIMIT 2"], "older")
    expect send("older", "SWAP ada bo") == "ERR stale"
    expect wires("older") == ring
    expect send("cy again", "REPORT 1 PASS") == "OK"
  })
}

test "any change makes swaps stale on a connection that was opened earlier, whenever it signs in" {
  change = each(
    "ADD ed {key_of("ed")}",
    "REPLACE di {key_of("di")}",
    "REMOVE di",
    "LIMIT 1",
    "RETEST",
    "WIRE ada bo",
    "CUT ada cy",
    "SWAP cy di",
    "WIRING LISTED",
  )
  with_ring(() => {
    expect is_open("older")
    sign_in_owner("newer")
    command([change], "newer")
    close("newer")

    sign_in_owner("older", spare_token)
    expect send("older", "SWAP ada bo") == "ERR stale"
  })
}

test "two swaps that race both happen, unless the newer connection's goes first" {
  with_ring(() => {
    sign_in_owner("again")
    (first, second) = simulate(
      only: [],
      () => tasks.all(() => send("owner", "SWAP ada bo"), () => send("again", "SWAP bo cy")),
    )
    expect second == "OK"
    found = "{first}/{wires().trim_prefix("OK 5/wiring listed/")}"
    expect found == "OK/ada tests bo/bo tests di/cy tests ada/di tests cy"
      or found == "ERR stale/ada tests cy/bo tests di/cy tests bo/di tests ada"
  })
}

// ## The owner's check after an unanswered swap

// README.md tells the owner to do this before resending a SWAP.
test "WIRES doesn't show a swap that's still being saved, but does once a later change gets OK" {
  with_ring(() => {
    set_disk_fault(:slow(2s))
    expect write_bytes("owner", "SWAP ada bo\n", 200ms).bytes() == ""
    close("owner")
    sign_in_owner("again")
    expect wires("again") == ring

    command(["LIMIT 1"], "again")
    expect wires("again") == ring_with_ada_and_bo_swapped
  })
}

test "a swap that arrives after the owner has checked and resent it is stale" {
  with_ring(() => {
    sign_in_owner("older")
    expect write_bytes("older", "SWAP ada", 1s).bytes() == ""
    sign_in_owner("newer")
    command(["LIMIT 1"], "newer")
    expect wires("newer") == ring
    command(["SWAP ada bo"], "newer")

    expect send("older", " bo") == "ERR stale"
    expect wires("older") == ring_with_ada_and_bo_swapped
    expect send("di", "NEXT") == "TEST 1 bo"
  })
}

// What README.md tells the owner to do when SWAP ada bo gets no reply. `meanwhile` runs before each
// step, and after the last.
fn check_and_resend(meanwhile: fn(Int)) {
  meanwhile(0)
  sign_in_owner("checker", spare_token)
  meanwhile(1)
  command(["LIMIT 1"], "checker")
  meanwhile(2)
  seen = wires("checker")
  meanwhile(3)
  if seen == ring { command(["SWAP ada bo"], "checker") }
  meanwhile(4)
}

test "wherever in the owner's check a late swap arrives, the wires trade exactly once" {
  (arrival, disk_delay) = (each(0..=4), each(0s, 2s))
  with_ring(() => {
    set_disk_fault(:slow(disk_delay))
    check_and_resend(step => {
      if step == arrival { _ = write_bytes("owner", "SWAP ada bo\n", 0s) }
    })

    wait(1m)
    expect wires("checker") == ring_with_ada_and_bo_swapped
  })
}

test "however a late swap races with the owner's check, the wires trade exactly once" {
  with_ring(() => {
    sign_in_owner("checker")
    (late, seen) = simulate(
      only: [],
      () => tasks.all(
        () => send("owner", "SWAP ada bo"),
        () => send("checker", "LIMIT 1\nWIRES").replace("\n", "/"),
      ),
    )
    expect late == if seen == "OK/{ring}" { "ERR stale" } else { "OK" }
    if seen == "OK/{ring}" { command(["SWAP ada bo"], "checker") }
    expect wires("checker") == ring_with_ada_and_bo_swapped
  })
}
