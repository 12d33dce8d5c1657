// What the scenes share. A scene runs the real main on a simulated network, disk and clock.
//
// A connection has a name, and opens when it's first used. The first word of a board's connection
// is that board's name, as in "ada" and "ada again".
import server/scenarios { write_bytes }
import ../main

pub const owner_token = "0123456789abcdef0123456789abcdef"
pub const spare_token = "fedcba9876543210fedcba9876543210"

pub fn key_of(name: Str) -> Text { "the-secret-key-of-{name}" }

// ## Benches to start from

// Starts the server with any saved files in its data folder, and signs in the connection called
// "owner".
pub fn with_server(saved: [(Str, [u8])] = [], scenario: fn()) {
  paths = saved.map(((name, _)) => "data/{name}")
  scenarios.run(
    main.main,
    settings: ["--listen", "127.0.0.1:8090", "OWNER_TOKENS=me:{owner_token},spare:{spare_token}"],
    files: List.filled_by(saved.size, at => (paths[at][..], saved[at].1)),
    () => {
      sign_in_owner("owner")
      scenario()
    },
  )
}

// Seats ada, bo and cy, of which one may be faulty.
pub fn with_three_boards(scenario: fn()) {
  with_server(() => {
    command(["LIMIT 1"])
    for name in ["ada", "bo", "cy"] { add_board(name) }
    scenario()
  })
}

// Seats ada, bo, cy and di, of which one may be faulty. Each can test only the next.
pub fn with_ring(scenario: fn()) {
  with_server(() => {
    command(["WIRING LISTED", "LIMIT 1"])
    for name in ["ada", "bo", "cy", "di"] { add_board(name) }
    command(["WIRE ada bo", "WIRE bo cy", "WIRE cy di", "WIRE di ada"])
    scenario()
  })
}

// What `wires` returns for those two benches.
pub const no_wires = "OK 4/wiring all/ada tests/bo tests/cy tests"
pub const ring = "OK 5/wiring listed/ada tests bo/bo tests cy/cy tests di/di tests ada"

pub const ring_with_ada_and_bo_swapped =
  "OK 5/wiring listed/ada tests cy/bo tests ada/cy tests di/di tests bo"

// ## Connections

// Sends a request on the named connection, which stays open. Returns the reply, which is empty if
// there wasn't one.
pub fn send(connection: Str, request: Str) -> Text {
  write_bytes(connection, "{request}\n", 10s).bytes().utf8_lossy().trim_end()
}

// This only listens, so it doesn't keep the connection alive.
pub fn is_open(connection: Str) -> Bool {
  reply = write_bytes(connection, "", 1ms)
  expect reply.bytes() == ""
  not reply.is_closed()
}

pub fn is_shut_out(connection: Str) -> Bool {
  reply = write_bytes(connection, "NEXT\n", 10s)
  reply.bytes() == "ERR denied\n" and reply.is_closed()
}

// ## The owner

pub fn sign_in_owner(connection: Str) { expect send(connection, "OWNER {owner_token}") == "OK" }

pub fn command(requests: [Str]) {
  for request in requests { expect send("owner", request) == "OK" }
}

// Returns the last three lines of the status, with slashes between.
pub fn standings() -> Text { send("owner", "STATUS").lines().last_items(3).join("/") }

// Returns the reply to WIRES, with slashes between its lines.
pub fn wires(connection: Str = "owner") -> Text { send(connection, "WIRES").replace("\n", "/") }

// ## The boards

// Adds a board, and signs it in on a connection of the same name.
pub fn add_board(name: Str) {
  expect send("owner", "ADD {name} {key_of(name)}") == "OK"
  expect send(name, "BOARD {key_of(name)}") == "OK"
}

// Has a board run tests until it's told to wait. A faulty one says the opposite of the truth.
pub fn work(name: Str, faulty: [Str]) {
  run_tests(name, subject => faulty.has(name) == faulty.has(subject))
}

pub fn run_tests(name: Str, passes: fn(Str) -> Bool) {
  loop {
    reply = send(name, "NEXT")
    if reply == "WAIT" { return }
    ["TEST", ticket, subject] = reply.words().list() else panic("the reply was {reply}")
    outcome = if passes(subject) { "PASS" } else { "FAIL" }
    expect send(name, "REPORT {ticket} {outcome}") == "OK"
  }
}

// Gives ada ticket 1, to test bo. Returns a request that would leave no test possible.
pub fn prepare_each_cut() -> Text {
  expect send("ada", "NEXT") == "TEST 1 bo"
  if each(true, false) { return "WIRING LISTED" }
  command(["WIRE ada bo cy", "WIRING LISTED"])
  "CUT ada bo cy"
}
