// What the scenes share. A scene runs the real main on a simulated network, disk and clock.
//
// A connection has a name, and opens when it's first used. The first word of a board's connection
// is that board's name, as in "ada" and "ada again".
import server/scenarios { write_bytes }
import ../main

pub const owner_token = "0123456789abcdef0123456789abcdef"
pub const spare_token = "fedcba9876543210fedcba9876543210"

pub fn key_of(name: Str) -> Text { "the-secret-key-of-{name}" }

// ## Benches to start from

// Starts the server with any saved files in its data folder, and signs in the connection called
// "owner".
pub fn with_server(saved: [(Str, [u8])] = [], scenario: fn()) {
  paths = saved.map(((name, _)) => "data/{name}")
  scenarios.run(
    main.main,
    settings: ["--listen", "127.0.0.1:8090", "OWNER_TOKENS=me:{owner_token},spare:{spare_token}"],
    files: List.filled_by(saved.size, at => (paths[at][..], saved[at].1)),
    () => {
      sign_in_owner("owner")
      scenario()
    },
  )
}

// Seats ada, bo and cy, of which one may be faulty.
pub fn with_three_boards(scenario: fn()) {
  with_server(() => {
    command(["LIMIT 1"])
    for name in ["ada", "bo", "cy"] { add_board(name) }
    scenario()
  })
}

// Seats ada, bo, cy and di, of which one may be faulty. Each can test only the next.
pub fn with_ring(scenario: fn()) {
  with_server(() => {
    command(["WIRING LISTED", "LIMIT 1"])
    for name in ["ada", "bo", "cy", "di"] { add_board(name) }
    command(["WIRE ada bo", "WIRE bo cy", "WIRE cy di", "WIRE di ada"])
    scenario()
  })
}

// What `wires` returns for those two benches.
pub const no_wires = "OK 4/wiring all/ada tests/bo tests/cy tests"
pub const ring = "OK 5/wiring listed/ada tests bo/bo tests cy/cy tests di/di tests ada"

pub const ring_with_ada_and_bo_swapped =
  "OK 5/wiring listed/ada tests cy/bo tests ada/cy tests di/di tests bo"

// ## Connections

// Sends a request on the named connection, which stays open. Returns the reply, which is empty if
// there wasn't one.
pub fn send(connection: Str, request: Str) -> Text {
  write_bytes(connection, "{request}\n", 10s).bytes().utf8_lossy().trim_end()
}

// This only listens, so it doesn't keep the connection alive.
pub fn is_open(connection: Str) -> Bool {
  reply = write_bytes(connection, "", 1ms)
  expect reply.bytes() == ""
  not reply.is_closed()
}

// Sends these bytes, and returns what the server says before it closes the connection, as it must.
pub fn last_words(connection: Str, bytes: [u8], timeout: Duration = 1s) -> Text {
  reply = write_bytes(connection, bytes, timeout)
  expect reply.is_closed()
  reply.bytes().utf8_lossy()
}

pub fn is_shut_out(connection: Str, request: Str = "NEXT") -> Bool {
  last_words(connection, "{request}\n") == "ERR denied\n"
}

// ## The owner

pub fn sign_in_owner(connection: Str, token: Str = owner_token) {
  expect send(connection, "OWNER {token}") == "OK"
}

// Sends changes that have to be accepted.
pub fn command(requests: [Str], connection: Str = "owner") {
  for request in requests { expect send(connection, request) == "OK" }
}

// Returns the last three lines of the status, with slashes between.
pub fn standings() -> Text { send("owner", "STATUS").lines().last_items(3).join("/") }

// Returns the reply to WIRES, with slashes between its lines.
pub fn wires(connection: Str = "owner") -> Text { send(connection, "WIRES").replace("\n", "/") }

// ## The boards

// Sends the key of the board that the connection is named for, and returns the reply.
pub fn send_key(connection: Str) -> Text {
  (name, _) = connection.cut(' ')
  send(connection, "BOARD {key_of(name)}")
}

pub fn sign_in_board(connection: Str) { expect send_key(connection) == "OK" }

// Adds a board, and signs it in on a connection of the same name.
pub fn add_board(name: Str) {
  command(["ADD {name} {key_of(name)}"])
  sign_in_board(name)
}

// This has to be the bench's first test, so its ticket is 1.
pub fn have_ada_fail_bo() {
  expect send("ada", "NEXT") == "TEST 1 bo"
  expect send("ada", "REPORT 1 FAIL") == "OK"
}

// Has a board run tests until it's told to wait. A faulty one says the opposite of the truth.
pub fn work(name: Str, faulty: [Str]) {
  run_tests(name, subject => faulty.has(name) == faulty.has(subject))
}

pub fn run_tests(name: Str, passes: fn(Str) -> Bool) {
  loop {
    reply = send(name, "NEXT")
    if reply == "WAIT" { return }
    ["TEST", ticket, subject] = reply.words().list() else panic("the reply was {reply}")
    outcome = if passes(subject) { "PASS" } else { "FAIL" }
    expect send(name, "REPORT {ticket} {outcome}") == "OK"
  }
}

// Gives ada ticket 1, to test bo. Returns a request that would leave no test possible.
pub fn prepare_each_cut() -> Text {
  expect send("ada", "NEXT") == "TEST 1 bo"
  if each(true, false) { return "WIRING LISTED" }
  command(["WIRE ada bo cy", "WIRING LISTED"])
  "CUT ada bo cy"
}
