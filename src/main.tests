// These tests run the real main on a simulated network, disk and clock.
import json
import random
import shlex
import tasks
import server/scenarios {
  checkpoint, close, kill, main_host, power_loss, send_sigterm, set_disk_fault, start,
  start_command, wait, write_bytes,
}
import ./scenes/helpers {
  add_board, command, have_ada_fail_bo, is_open, key_of, no_wires, owner_token, ring,
  ring_with_ada_and_bo_swapped, send, sign_in_board, sign_in_owner, spare_token, standings, wires,
  with_ring, with_server, with_three_boards,
}
import ./model { Model }

with scenarios

test "a shutdown doesn't wait for an idle client" {
  with_server(() => {
    add_board("ada")
    since = checkpoint()
    send_sigterm()
    expect since.exit_codes() == [0]
    expect checkpoint().at - since.at < 1000
  })
}

// ## Wiring

// The last server that had no wiring saved this. On the bench of three, ada has failed bo under
// ticket 1, and cy holds ticket 2, to test ada.
const saved_before_wiring = embed "../test/before_wiring/"

test "a bench that was saved before there was wiring carries on, with every test possible" {
  with_server(saved_before_wiring, () => {
    expect wires() == no_wires
    sign_in_board("cy")
    expect send("cy", "REPORT 2 PASS") == "OK"
    expect send("owner", "STATUS")
      == "OK 5\nlimit 1\nexplanations 1\ncleared ada cy\ncondemned bo\nuncertain"
  })
}

// ## Trading sockets

test "a swap trades two boards' wires and keeps the tolerance, and a second trades them back" {
  with_ring(() => {
    expect send("owner", "TOLERANCE") == "TOLERATES 1"
    command(["SWAP ada cy"])
    expect wires() == "OK 5/wiring listed/ada tests di/bo tests ada/cy tests bo/di tests cy"
    expect send("owner", "TOLERANCE") == "TOLERATES 1"

    command([each("SWAP cy ada", "SWAP ada cy")])
    expect wires() == ring
  })
}

test "after a swap the round carries on, over the same connections" {
  with_ring(() => {
    expect send("cy", "NEXT") == "TEST 1 di"
    command(["SWAP ada bo"])
    expect send("cy", "REPORT 1 FAIL") == "OK"
    expect send("ada", "NEXT") == "TEST 2 cy"
    expect send("owner", "STATUS")
      == "OK 5\nlimit 1\nexplanations 2\ncleared ada bo\ncondemned\nuncertain cy di"
  })
}

test "verdicts go with the boards, and not with their sockets" {
  with_three_boards(() => {
    command(["WIRING LISTED", "WIRE ada bo", "WIRE bo ada", "WIRE cy ada"])
    have_ada_fail_bo()
    status = send("owner", "STATUS")

    command(["SWAP ada bo"])
    expect send("owner", "VERDICTS") == "OK 1\nada failed bo"
    expect send("owner", "STATUS") == status
    expect send("ada", "NEXT") == "WAIT"
    expect send("cy", "NEXT") == "TEST 2 bo"
    expect send("cy", "REPORT 2 FAIL") == "OK"
    expect standings() == "cleared ada cy/condemned bo/uncertain"
  })
}

test "a swap edits the list under WIRING ALL too, even while no explanation fits" {
  with_ring(() => {
    command(["WIRING ALL"])
    before = wires()
    expect send("ada", "NEXT") == "TEST 1 bo"
    command(["SWAP bo di"])
    expect wires() == "OK 5/wiring all/ada tests di/bo tests ada/cy tests bo/di tests cy"
    expect send("ada", "REPORT 1 FAIL") == "OK"
    expect send("owner", "VERDICTS") == "OK 1\nada failed bo"

    command(["LIMIT 0"])
    expect send("owner", "STATUS") == "UNEXPLAINED 0"
    command(["SWAP bo di"])
    expect wires() == before
    expect send("owner", "STATUS") == "UNEXPLAINED 0"
  })
}

test "a board with no wires can trade sockets too" {
  with_ring(() => {
    for name in ["ed", "flo"] { add_board(name) }
    before = wires()
    command(["SWAP ed flo"])
    expect wires() == before

    command(["SWAP ed bo"])
    expect wires()
      == "OK 7/wiring listed/ada tests ed/bo tests/cy tests di/di tests ada/ed tests cy/flo tests"
    expect send("bo", "NEXT") == "WAIT"
  })
}

test "only the owner can swap, and only two different boards that are on the bench" {
  with_ring(() => {
    for request in [
      "SWAP", "SWAP ada", "SWAP ada ada", "SWAP zed zed", "SWAP zed BO", "SWAP BO zed",
      "SWAP ada bo cy",
    ] {
      expect send("owner", request) == "ERR bad"
    }

    for request in ["SWAP ada zed", "SWAP zed ada"] {
      expect send("owner", request) == "ERR missing"
    }

    expect send("ada", "SWAP ada bo") == "ERR unknown"
    expect send("stranger", "SWAP ada bo") == "ERR denied"
    expect is_open("owner") and wires() == ring
  })
}

test "a test in hand keeps its ticket if its boards are still wired after they move" {
  with_ring(() => {
    expect send("ada", "NEXT") == "TEST 1 bo"
    (wire, trade) = each(
      ("WIRE bo ada", "SWAP ada bo"),
      ("WIRE cy bo", "SWAP ada cy"),
      ("WIRE ada di", "SWAP bo di"),
    )
    command([wire, trade])
    expect send("ada", "REPORT 1 FAIL") == "OK"
    expect send("owner", "VERDICTS") == "OK 1\nada failed bo"
  })
}

// Or a healthy ada could fail a healthy bo, just for being out of reach.
test "a test that a swap makes impossible loses its ticket, even if the boards trade back" {
  with_ring(() => {
    expect send("ada", "NEXT") == "TEST 1 bo"
    trade = each("SWAP ada bo", "SWAP ada cy", "SWAP bo di")
    for _ in 0..2 {
      command([trade])
      expect send("ada", "REPORT 1 FAIL") == "ERR stale"
    }

    expect send("owner", "VERDICTS") == "OK 0"
    expect send("ada", "NEXT") == "TEST 2 bo"
  })
}

test "boards that race with a swap keep a confirmed verdict, and no ticket for a lost wire" {
  with_ring(() => {
    expect send("ada", "NEXT") == "TEST 1 bo"
    expect send("cy", "NEXT") == "TEST 2 di"
    (from_ada, from_cy, for_di, swapped) = simulate(
      only: [],
      () => tasks.all(
        () => send("ada", "REPORT 1 FAIL"),
        () => send("cy", "REPORT 2 PASS"),
        () => send("di", "NEXT"),
        () => send("owner", "SWAP ada bo"),
      ),
    )
    expect swapped == "OK" and from_cy == "OK"
    verdicts = send("owner", "VERDICTS").lines()[1..].sorted().join("/")
    expect "{from_ada}/{verdicts}" is "OK/ada failed bo/cy passed di" | "ERR stale/cy passed di"
    expect send("ada", "REPORT 1 PASS") == "ERR stale"
    expect "{for_di}/{send("di", "REPORT 3 PASS")}" is "TEST 3 ada/ERR stale" | "TEST 3 bo/OK"
  })
}

test "two swaps that race both happen, unless the newer connection's goes first" {
  with_ring(() => {
    sign_in_owner("again")
    (first, second) = simulate(
      only: [],
      () => tasks.all(() => send("owner", "SWAP ada bo"), () => send("again", "SWAP bo cy")),
    )
    expect second == "OK"
    found = "{first}/{wires().trim_prefix("OK 5/wiring listed/")}"
    expect found == "OK/ada tests bo/bo tests di/cy tests ada/di tests cy"
      or found == "ERR stale/ada tests cy/bo tests di/cy tests bo/di tests ada"
  })
}

// README.md tells the owner to do this before resending a SWAP.
test "WIRES doesn't show a swap that's still being saved, but does once a later change gets OK" {
  with_ring(() => {
    set_disk_fault(:slow(2s))
    expect write_bytes("owner", "SWAP ada bo\n", 200ms).bytes() == ""
    close("owner")
    sign_in_owner("again")
    expect wires("again") == ring

    command(["LIMIT 1"], "again")
    expect wires("again") == ring_with_ada_and_bo_swapped
  })
}

// ## Late swaps

test "a swap that arrives after the owner has checked and resent it is stale" {
  with_ring(() => {
    sign_in_owner("older")
    expect write_bytes("older", "SWAP ada", 1s).bytes() == ""
    sign_in_owner("newer")
    command(["LIMIT 1"], "newer")
    expect wires("newer") == ring
    command(["SWAP ada bo"], "newer")

    expect send("older", " bo") == "ERR stale"
    expect wires("older") == ring_with_ada_and_bo_swapped
    expect send("di", "NEXT") == "TEST 1 bo"
  })
}

test "only the owner's change on a newer connection makes a swap stale, and nothing but a swap" {
  with_ring(() => {
    for name in ["older", "newer"] { sign_in_owner(name) }
    expect wires("newer") == ring
    expect send("newer", "LIMIT 9") == "ERR bad"
    sign_in_board("cy again")
    expect send("cy again", "NEXT") == "TEST 1 di"
    for name in ["older", "newer"] { command(["SWAP ada bo"], name) }

    for request in ["SWAP ada bo", "SWAP ada zed", "SWAP ada ada", "SWAP ada bo cy", "SWAP"] {
      expect send("older", request) == "ERR stale"
    }

    command(["LIMIT 2"], "older")
    expect send("older", "SWAP ada bo") == "ERR stale"
    expect wires("older") == ring
    expect send("cy again", "REPORT 1 PASS") == "OK"
  })
}

// What README.md tells the owner to do when SWAP ada bo gets no reply. `meanwhile` runs before each
// step, and after the last.
fn check_and_resend(meanwhile: fn(Int)) {
  meanwhile(0)
  sign_in_owner("checker", spare_token)
  meanwhile(1)
  command(["LIMIT 1"], "checker")
  meanwhile(2)
  seen = wires("checker")
  meanwhile(3)
  if seen == ring { command(["SWAP ada bo"], "checker") }
  meanwhile(4)
}

test "wherever in the owner's check a late swap arrives, the wires trade exactly once" {
  (arrival, disk_delay) = (each(0..=4), each(0s, 2s))
  with_ring(() => {
    set_disk_fault(:slow(disk_delay))
    check_and_resend(step => {
      if step == arrival { _ = write_bytes("owner", "SWAP ada bo\n", 0s) }
    })

    wait(1m)
    expect wires("checker") == ring_with_ada_and_bo_swapped
  })
}

test "however a late swap races with the owner's check, the wires trade exactly once" {
  with_ring(() => {
    sign_in_owner("checker")
    (late, seen) = simulate(
      only: [],
      () => tasks.all(
        () => send("owner", "SWAP ada bo"),
        () => send("checker", "LIMIT 1\nWIRES").replace("\n", "/"),
      ),
    )
    expect late == if seen == "OK/{ring}" { "ERR stale" } else { "OK" }
    if seen == "OK/{ring}" { command(["SWAP ada bo"], "checker") }
    expect wires("checker") == ring_with_ada_and_bo_swapped
  })
}

test "any change makes swaps stale on a connection that was opened earlier, whenever it signs in" {
  change = each(
    "ADD ed {key_of("ed")}",
    "REPLACE di {key_of("di")}",
    "REMOVE di",
    "LIMIT 1",
    "RETEST",
    "WIRE ada bo",
    "CUT ada cy",
    "SWAP cy di",
    "WIRING LISTED",
  )
  with_ring(() => {
    expect is_open("older")
    sign_in_owner("newer")
    command([change], "newer")
    close("newer")

    sign_in_owner("older", spare_token)
    expect send("older", "SWAP ada bo") == "ERR stale"
  })
}

// ## The owner's tokens

// Returns whether the server starts with this OWNER_TOKENS. If it does, each of these tokens has to
// sign in, and be refused as a board's key. If not, it has to say why, and do nothing else.
fn starts_with_setting(setting: Str, tokens: [Text]) -> Bool {
  server = start_command("OWNER_TOKENS={shlex.quote(setting)} --listen 127.0.0.1:8090 --data new")
  code = server.wait_for_exit(1s)
  has_folder = main_host().edit_disk(disk => disk.folders.has("new"))
  if code is none {
    expect server.stdout().contains("listening") and has_folder
    for at, token in tokens {
      expect send("LF {at}", "OWNER {token}") == "OK"
      expect send("CR LF {at}", "OWNER {token}\r") == "OK"
      expect send("LF {at}", "ADD {at} {token.first_bytes(100)}-") == "OK"
      for request in ["ADD a {token}", "REPLACE {at} {token}"] {
        expect send("LF {at}", request) == if request.size <= 256 { "ERR bad" } else { "ERR long" }
      }
    }
  } else {
    expect code == 2 and server.stdout() == "" and not has_folder
    message = server.stderr()
    expect message.contains("OWNER_TOKENS") and message.contains("one word, of 16 to 250 bytes")
    for token in tokens { expect not message.contains(token) }
  }

  code is none
}

test "the server doesn't start unless each token is one word, of 16 to 250 bytes" {
  token = each("correct horse battery staple", "x".repeat(251), "x".repeat(15))
  scenarios.run(main, autostart: false, () => {
    if each(true, false) {
      expect not starts_with_setting("me:{token}", [token])
    } else {
      expect not starts_with_setting("me:{owner_token},you:{token}", [owner_token, token])
    }
  })
}

test "the shortest token and the longest both sign in" {
  token = "x".repeat(each(16, 250))
  scenarios.run(main, autostart: false, () => { expect starts_with_setting("me:{token}", [token]) })
}

// Draws a token of about the least or the greatest size. Most have something in them that's special
// to the setting or to a request.
fn draw_token(edit rng: random.Rng, filler: Str) -> Text {
  oddities = "z \t\r\n:,\"\\\{\}/é\u{a0}".char_list()
  oddity = "{oddities[rng.below(oddities.size)]}"
  room = [15, 16, 17, 249, 250, 251][rng.below(6)] - oddity.size
  at = [0, 1, room / 2, room][rng.below(4)]
  "{filler.repeat(at)}{oddity}{filler.repeat(room - at)}"
}

test "however the tokens are written, they all sign in, or the server says why not" (seed: u64) {
  var rng = random.new(seed)
  tokens = ["x", "y"][..1 + rng.below(2)].map(filler => draw_token(edit rng, filler))
  are_allowed = tokens.all(token => 16 <= token.size <= 250 and token.words().list() == [token])
  fit_in_pairs = tokens.all(token => not token.bytes.any(c => c is ':' | ',' | '"'))
  (setting, should_start) = each(
    (json.encode(Map.of(tokens, token => (token, "me"))), are_allowed),
    (tokens.map(token => "me:{token}").join(","), are_allowed and fit_in_pairs),
  )
  scenarios.run(main, autostart: false, () => {
    expect starts_with_setting(setting, tokens) == should_start
  })
}

// ## Random sessions

// There are few of each, so that names and keys often clash, and are used again.
const session_names: List<Text> = ["ada", "bo", "cy", "di", "ed"]
const session_keys: List<Text> = List.filled_by(6, number => key_of("{number}")) + ["k".repeat(200)]
const session_tokens: List<Text> = [owner_token, spare_token]
const bad_keys: List<Text> = session_tokens + ["k".repeat(15), "k".repeat(201)]

// A board's connection is named by its key, and stays open after the board has gone. The owner's
// are numbered in the order that they were opened.
type Session {
  rng: random.Rng,
  model: Model = Model.new(session_tokens),
  signed_in: Set<Text> = Set(),
  owners: List<Int> = [],
  owners_opened: Int = 0,
}

fn Session.pick(edit self, choices: [Text]) -> Text { choices[@rng.below(choices.size)] }

fn Session.connect_as_owner(edit self) {
  @owners_opened += 1
  @owners.push(@owners_opened)
  sign_in_owner("owner {@owners_opened}", @pick(session_tokens))
}

// The newest connection is used most, so that most swaps aren't stale.
fn Session.ask_as_owner(edit self, request: Str) {
  number = if @rng.below(2) == 0 { @owners_opened } else { @owners[@rng.below(@owners.size)] }
  @model.check_owner(number, request, send("owner {number}", request))
}

fn Session.ask_as_board(edit self, key: Str, request: Str) -> Text {
  if not @signed_in.has(key) {
    greeting = send(key, "BOARD {key}")
    @model.check_sign_in(key, key, greeting)
    if greeting != "OK" { return greeting }
    @signed_in.add(key)
  }

  reply = send(key, request)
  @model.check_board(key, request, reply)
  if reply == "ERR denied" { @signed_in.swap_remove(key) }
  reply
}

fn Session.crash(edit self) {
  if @rng.below(2) == 0 { kill() } else { power_loss() }
  for key in @signed_in { close(key) }
  @signed_in = Set()
  for number in @owners { close("owner {number}") }
  @owners = []
  start([])
  @connect_as_owner()
}

// Most of the names are on the bench.
fn Session.edit_wires(edit self) {
  var names = @model.keys.keys() + [@pick(session_names)]
  @rng.shuffle(edit names)
  command = @pick(["WIRE", "WIRE", "CUT"])
  @ask_as_owner("{command} {names.first_items(2 + @rng.below(2)).join(" ")}")
}

fn Session.take_a_step(edit self) {
  (name, key) = (@pick(session_names), @pick(session_keys))
  outcome = @pick(["PASS", "PASS", "FAIL"])
  match @rng.below(43) {
    0..=2 => @ask_as_owner("ADD {name} {key}")
    3..=4 => @ask_as_owner("REPLACE {name} {key}")
    5 => @ask_as_owner("REMOVE {name}")
    6..=7 => @ask_as_owner("LIMIT {@pick(["0", "1", "1", "2", "2", "3", "4", "5"])}")
    8 => @crash()
    9 => _ = @ask_as_board(key, @pick(["NEXT", "NEXT {name}"]))

    // This ticket may be another board's, or discarded, or reported already, or made up.
    10..=13 => {
      ticket = @pick(@model.tickets_seen.map(seen => "{seen}") + ["999"])
      _ = @ask_as_board(key, "REPORT {ticket} {outcome}")
    }
    14 => @ask_as_owner("RETEST")
    15..=19 => @edit_wires()
    20..=21 => @ask_as_owner(@pick(["WIRING ALL", "WIRING LISTED", "WIRING LISTED"]))
    22..=25 => @ask_as_owner("SWAP {name} {@pick(session_names)}")
    26..=27 => @connect_as_owner()
    28 => @ask_as_owner("{@pick(["ADD", "REPLACE"])} {name} {@pick(bad_keys)}")
    else => {
      reply = @ask_as_board(key, "NEXT")
      if reply.words().list() is ["TEST", ticket, _] {
        _ = @ask_as_board(key, "REPORT {ticket} {outcome}")
      }
    }
  }
}

test "through every command and crashes between them, each reply is the model's" (seed: u64) {
  with_server(() => {
    var session = Session { rng: random.new(seed) }
    session.connect_as_owner()
    for at in reverse 0..3 {
      session.ask_as_owner("ADD {session_names[at]} {session_keys[at]}")
    }

    for _ in 0..70 {
      session.take_a_step()
      for question in [
        "STATUS", "EXPLAIN", "SUGGEST", "SUGGEST WIRE", "VERDICTS", "WIRES", "TOLERANCE",
      ] {
        session.ask_as_owner(question)
      }
    }
  })
}

// Sends NEXT, and returns whether the connection still works. Only one that shouldn't work may have
// been closed.
fn Session.try_connection(edit self, connection: Str) -> Bool {
  should_work = @model.working.has(connection)
  if should_work or is_open(connection) {
    @model.check_board(connection, "NEXT", send(connection, "NEXT"))
  }

  should_work
}

test "however keys move, each board works on just its own four newest connections" (seed: u64) {
  with_server(() => {
    var session = Session { rng: random.new(seed) }, connections = List<Text>()
    session.connect_as_owner()
    for step in 0..80 {
      (name, key) = (session.pick(session_names[..3]), session.pick(session_keys[..4]))
      match session.rng.below(12) {
        0..=2 => session.ask_as_owner("ADD {name} {key}")
        3..=5 => session.ask_as_owner("REPLACE {name} {key}")
        6 => session.ask_as_owner("REMOVE {name}")
        7 => connections.retain(connection => session.try_connection(connection))
        else => for number in 0..=session.rng.below(4) {
          connection = "board {step}.{number}"
          greeting = send(connection, "BOARD {key}")
          session.model.check_sign_in(connection, key, greeting)
          if greeting == "OK" { connections.push(connection) }
        }
      }
    }

    for connection in connections { _ = session.try_connection(connection) }
  })
}
