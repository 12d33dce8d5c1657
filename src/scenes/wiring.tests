// The owner lists and cuts wires, and the boards test only along them.
import random
import tasks
import server/scenarios
import ./helpers {
  add_board, command, have_ada_fail_bo, key_of, no_wires, prepare_each_cut, run_tests, send,
  sign_in_board, standings, wires, with_server, with_three_boards, work,
}

with scenarios

// ## The list of wires

test "a wire stays until it's cut, or one of its boards is removed" {
  with_three_boards(() => {
    command(["WIRE ada cy bo cy", "WIRE bo ada", "WIRE cy bo"])
    expect wires() == "OK 4/wiring all/ada tests bo cy/bo tests ada/cy tests bo"

    command(["WIRING LISTED", "REPLACE bo {key_of("new-bo")}", "RETEST", "LIMIT 2"])
    expect wires() == "OK 4/wiring listed/ada tests bo cy/bo tests ada/cy tests bo"

    command(["REMOVE bo", "ADD bo {key_of("bo")}"])
    expect wires() == "OK 4/wiring listed/ada tests cy/bo tests/cy tests"
    sign_in_board("bo again")
    for name in ["bo again", "cy"] { expect send(name, "NEXT") == "WAIT" }

    command(["WIRING ALL", "CUT ada cy bo cy"])
    expect wires() == no_wires
  })
}

test "wires are listed in order of name" {
  with_server(() => {
    expect wires() == "OK 1/wiring all"
    for name in ["b", "a_", "a-", "a"] { add_board(name) }
    command(["WIRE b a_ a a-"])
    expect wires() == "OK 5/wiring all/a tests/a- tests/a_ tests/b tests a a- a_"
  })
}

test "a wiring command that's rejected changes nothing, and the connection carries on" {
  with_three_boards(() => {
    for request in [
      "WIRE", "WIRE ada", "WIRE dee", "WIRE ada bo ada", "WIRE dee BO", "CUT", "CUT ada",
      "CUT ADA dee", "CUT dee dee", "WIRES ada", "SUGGEST WIRE ada", "SUGGEST ada", "TOLERANCE 2",
      "WIRING", "WIRING listed", "WIRING LISTED ada",
    ] {
      expect send("owner", request) == "ERR bad"
    }

    for request in ["WIRE ada bo dee", "CUT dee ada"] {
      expect send("owner", request) == "ERR missing"
    }

    expect wires() == no_wires
  })
}

test "while no explanation fits, no wire is suggested, but the wiring can be asked about" {
  with_three_boards(() => {
    have_ada_fail_bo()
    command(["LIMIT 0"])
    expect send("owner", "SUGGEST WIRE") == "UNEXPLAINED 0"
    expect send("owner", "TOLERANCE") == "TOLERATES 1"
    expect wires() == no_wires
  })
}

// ## Testing along them

test "boards test only along listed wires, and a verdict outlasts its wire" {
  with_three_boards(() => {
    command(["WIRING LISTED"])
    for name in ["ada", "bo", "cy"] { expect send(name, "NEXT") == "WAIT" }
    expect send("owner", "SUGGEST") == "NONE"

    command(["WIRE ada cy"])
    expect send("cy", "NEXT") == "WAIT"
    expect send("ada", "NEXT") == "TEST 1 cy"
    expect send("ada", "REPORT 1 FAIL") == "OK"
    status = send("owner", "STATUS")
    expect status == "OK 5\nlimit 1\nexplanations 2\ncleared bo\ncondemned\nuncertain ada cy"
    expect send("owner", "SUGGEST") == "NONE"
    expect send("owner", "SUGGEST WIRE") == "OK bo ada 1"

    command(["CUT ada cy"])
    expect send("owner", "STATUS") == status
    command(["WIRE bo ada"])
    expect send("bo", "NEXT") == "TEST 2 ada"
    expect send("bo", "REPORT 2 PASS") == "OK"
    expect standings() == "cleared ada bo/condemned cy/uncertain"
    expect send("ada", "REPORT 1 FAIL") == "ERR stale"
    expect send("owner", "VERDICTS") == "OK 2\nada failed cy\nbo passed ada"

    command(["WIRE ada cy"])
    expect send("ada", "NEXT") == "WAIT"
  })
}

test "boards that race with a cut keep a confirmed verdict, and no ticket" {
  with_three_boards(() => {
    cut = prepare_each_cut()
    sign_in_board("ada again")
    (reported, next, was_cut) = simulate(
      only: [],
      () => tasks.all(
        () => send("ada", "REPORT 1 FAIL"),
        () => send("ada again", "NEXT"),
        () => send("owner", cut),
      ),
    )
    expect was_cut == "OK" and next is "TEST 1 bo" | "TEST 2 cy" | "WAIT"
    for ticket in 1..=2 { expect send("ada", "REPORT {ticket} PASS") == "ERR stale" }
    expect send("ada", "NEXT") == "WAIT"
    expect "{reported}/{send("owner", "VERDICTS")}" is "OK/OK 1\nada failed bo" | "ERR stale/OK 0"
  })
}

// ## The tolerance

test "a ring of twelve finds two broken neighbors, whether they lie or never call" {
  names = List.filled_by(12, number => "b{number.zero_pad(2)}")
  broken = ["b03", "b04"]
  healthy = names.filter(name => not broken.has(name))
  settled =
    "OK 5\nlimit 2\nexplanations 1\ncleared {healthy.join(" ")}\ncondemned b03 b04\nuncertain"
  with_server(() => {
    command(["WIRING LISTED", "LIMIT 2"])
    for name in names { add_board(name) }
    neighbors = List.filled_by(12, at => "{names[(at + 1) % 12]} {names[(at + 11) % 12]}")
    for at, name in names { command(["WIRE {name} {neighbors[at]}"]) }
    expect send("owner", "TOLERANCE") == "TOLERATES 2"

    _ = tasks.map_index(12, at => run_tests(names[at], subject => {
      expect neighbors[at].words().has(subject)
      broken.has(names[at]) == broken.has(subject)
    }))

    expect send("owner", "VERDICTS").lines()[1..].size <= 24
    expect send("owner", "STATUS") == settled

    command(["RETEST"])
    _ = tasks.map(healthy, name => work(name, broken))
    expect send("owner", "STATUS") == settled
  })
}

test "on any wiring, as many faults as it tolerates are all found" (seed: u64) {
  with_server(() => {
    var rng = random.new(seed), names = List.filled_by(3 + rng.below(5), number => "b{number}")
    command(["WIRING LISTED"])
    for name in names { add_board(name) }
    for name in names {
      subjects = names.filter(other => other != name and rng.below(4) > 0)
      if not subjects.is_empty() { command(["WIRE {name} {subjects.join(" ")}"]) }
    }

    reply = send("owner", "TOLERANCE")
    limit = reply.strip_prefix("TOLERATES ")?.to_int() else panic("the reply was {reply}")
    command(["LIMIT {limit}"])
    rng.shuffle(edit names)
    broken = names[..limit].sorted()

    // A broken board either never calls, or tosses a coin.
    for name in names.sorted() {
      if not broken.has(name) {
        run_tests(name, subject => not broken.has(subject))
      } else if rng.below(2) == 0 {
        run_tests(name, _ => rng.below(2) == 0)
      }
    }

    status = send("owner", "STATUS")
    expect status.lines()[4] == "condemned {broken.join(" ")}".trim_end()
    expect status.lines()[5] == "uncertain"
  })
}
