// Runs the built server with a full bench: 32 boards that all work at once, five of which lie.
//
// It starts in an empty folder, with the program's path in PROGRAM and a free port in PORT.
import exec
import net
import settings
import tasks
import unix
import server/listener

const owner_token: Literal = "0123456789abcdef0123456789abcdef"
const board_count = 32
const faulty: List<Int> = [3, 10, 17, 24, 31]
const first_suggestion: Text = "OK {name_of(0)} {name_of(1)} 31931"

// Names and keys are as long as they may be.
fn name_of(board: Int) -> Text { board.zero_pad(32) }

fn key_of(board: Int) -> Text { board.zero_pad(200) }

type Client { socket: net.Conn, connection: listener.Connection }

fn sign_in(port: net.Port, greeting: Str) -> Client {
  socket = net.connect("127.0.0.1", port)
  connection = listener.wrap_outgoing(socket.id(), 60s)
  var client = Client { socket, connection }
  client.command(greeting)
  client
}

fn sign_in_owner(port: net.Port) -> Client { sign_in(port, "OWNER {owner_token}") }

fn Client.read_line(edit self) -> Text { @connection.read_line(2_000).utf8_lossy() }

// Returns the lines that arrive before the server closes the connection.
fn Client.read_to_end(edit self) -> List<Text> {
  var lines = List<Text>()
  loop {
    lines.push(@read_line() catch :closed | :aborted { return lines })
  }
}

fn Client.ask(edit self, request: Str) -> Text {
  @connection.send("{request}\n")
  @read_line()
}

fn Client.command(edit self, request: Str) { check(@ask(request), "OK") }

fn Client.listing(edit self, request: Str) -> List<Text> {
  reply = @ask(request)
  count = reply.strip_prefix("OK ")?.to_int() else panic("{request} got {reply}")
  var lines = List<Text>()
  for _ in 0..count { lines.push(@read_line()) }
  lines
}

fn check(found: Str, expected: Str) {
  if found != expected { panic("expected {expected}, but found {found}") }
}

// Runs tests until there are no more. A faulty board says the opposite of the truth.
fn work(port: net.Port, board: Int) {
  var client = sign_in(port, "BOARD {key_of(board)}")
  loop {
    reply = client.ask("NEXT")
    if reply == "WAIT" { return }
    ["TEST", ticket, name] = reply.words().list() else panic("NEXT got {reply}")
    subject = name.to_int() else panic("NEXT got {reply}")
    outcome = if faulty.has(board) == faulty.has(subject) { "PASS" } else { "FAIL" }
    client.command("REPORT {ticket} {outcome}")
  }
}

// Has all the boards work at once, and checks that they find just the faulty ones.
fn run_a_round(port: net.Port, edit owner: Client) {
  _ = tasks.map_index(board_count, board => work(port, board))
  status = owner.listing("STATUS")
  check(status[3], "condemned {faulty.map(name_of).join(" ")}")
  check(status[4], "uncertain")
}

fn Client.edit_wires(edit self, command: Str, tester: Str, subjects: [Str]) {
  // Six of these names fill a request.
  for six in subjects.chunks(6) { @command("{command} {tester} {six.join(" ")}") }
}

// Lists or cuts the wires from each board to those that are this many places further around.
fn Client.edit_ring(edit self, command: Str, steps: [Int]) {
  for board in 0..board_count {
    subjects = steps.map(step => name_of((board + step) % board_count))
    @edit_wires(command, name_of(board), subjects.map(name => name[..]))
  }
}

fn Client.check_tolerance(edit self, expected: Int) {
  started = Clock.monotonic()
  check(@ask("TOLERANCE"), "TOLERATES {expected}")
  if Clock.monotonic() - started >= 2s { panic("TOLERANCE took two seconds or more") }
}

fn add_every_board(port: net.Port) {
  var owner = sign_in_owner(port)
  for board in 0..board_count { owner.command("ADD {name_of(board)} {key_of(board)}") }
}

// Each trial starts with this, so none relies on what another left. It keeps only the boards and
// their keys, which no trial changes. Returns a connection of the owner's.
fn reset_bench(port: net.Port) -> Client {
  var owner = sign_in_owner(port)
  for request in ["RETEST", "LIMIT 5", "WIRING ALL"] { owner.command(request) }
  for line in owner.listing("WIRES")[1..] {
    words = line.words().list()
    owner.edit_wires("CUT", words[0], words[2..])
  }

  owner
}

// ## The trials

fn try_a_full_bench(port: net.Port) {
  var owner = reset_bench(port)

  // There are never more explanations than now.
  check(owner.listing("STATUS")[1], "explanations 242825")
  check("{owner.listing("EXPLAIN 242800").size}", "25")
  check(owner.ask("SUGGEST"), first_suggestion)

  run_a_round(port, edit owner)
  check(owner.ask("SUGGEST"), "NONE")

  owner.command("REPLACE {name_of(31)} {key_of(31)}")
  check(owner.listing("STATUS")[4], "uncertain {name_of(31)}")
  if owner.listing("VERDICTS").any(line => line.contains(name_of(31))) { panic("a verdict stayed") }
}

fn try_a_full_bench_with_wires(port: net.Port) {
  var owner = reset_bench(port)
  owner.command("WIRING LISTED")
  check(owner.ask("SUGGEST WIRE"), first_suggestion)
  owner.check_tolerance(0)

  steps = List.filled_by(board_count - 1, at => at + 1)
  owner.edit_ring("WIRE", steps)
  check(owner.listing("WIRES")[1], "{name_of(0)} tests {steps.map(name_of).join(" ")}")
  owner.check_tolerance(5)

  // With every wire listed, a swap has the most to do, and changes nothing.
  trade = "SWAP {name_of(0)} {name_of(31)}"
  every_wire = owner.listing("WIRES").join("/")
  owner.command(trade)
  check(owner.listing("WIRES").join("/"), every_wire)

  // This leaves each board testing the next five.
  owner.edit_ring("CUT", steps[5..])
  owner.check_tolerance(5)
  run_a_round(port, edit owner)

  owner.edit_ring("CUT", [5])
  owner.check_tolerance(4)
  owner.command(trade)
  check(owner.listing("WIRES")[1], "{name_of(0)} tests {[1, 2, 3, 31].map(name_of).join(" ")}")
  owner.check_tolerance(4)
}

// Work takes no time in a scene, so only here can a swap be held up behind a question.
fn try_a_swap_behind_a_question(port: net.Port) {
  var owner = reset_bench(port)
  owner.command("WIRING LISTED")
  owner.edit_ring("WIRE", [1])

  trade = "SWAP {name_of(0)} {name_of(1)}"
  send_and_hang_up(port, "SUGGEST WIRE\n{trade}\n")
  var checker = sign_in_owner(port)
  checker.command("LIMIT 5")
  if checker.listing("WIRES")[1] == "{name_of(0)} tests {name_of(1)}" { checker.command(trade) }
  for _ in 0..20 {
    check(checker.listing("WIRES")[1], "{name_of(0)} tests {name_of(2)}")
    _ = tasks.sleep(50ms)
  }
}

fn send_and_hang_up(port: net.Port, requests: Str) {
  var owner = sign_in_owner(port)
  owner.connection.send(requests)
  owner.connection.flush()
  _ = tasks.sleep(20ms)
}

// A connection that the server has ended keeps its slot for a while if its client goes on sending,
// which a scene's clients never do.
fn try_a_board_that_ignores_goodbyes(port: net.Port, key: Str) {
  _ = reset_bench(port)
  tasks.cancel_when(
    () => {
      _ = tasks.sleep(4s)
      _ = sign_in_owner(port)
    },
    () => _ = tasks.map_index(300, _ => ask_without_listening(port, key)),
  )
}

fn ask_without_listening(port: net.Port, key: Str) {
  socket = net.connect("127.0.0.1", port) catch _ { return }  // The test may be over.
  _ = Net.write(socket, "BOARD {key}\n")
  while tasks.sleep(10ms) is :woke { _ = Net.write(socket, "NEXT\n") }
}

// Work takes no time in a scene, so only here can a shutdown cut a question short. With no
// verdicts, these questions need far longer than a shutdown allows.
fn try_a_shutdown_during_questions(port: net.Port, take server: exec.Child) {
  var owner = reset_bench(port)
  check(owner.listing("STATUS")[1], "explanations 242825")

  var askers = tasks.map_index(4, _ => sign_in_owner(port))
  for edit asker in askers {
    asker.connection.send("SUGGEST\n".repeat(500))
    asker.connection.flush()
  }

  stopped = exec.stop(server, :term, 10s)
  if Process.system() is :windows { return }  // There, :term is a kill.
  if stopped is not :exited(0) { panic("the server didn't stop cleanly") }

  // A connection that's between two questions as time runs out has none to refuse.
  var refusals = 0
  for edit asker in askers {
    replies = asker.read_to_end()
    at = replies.find_where(reply => reply != first_suggestion) else continue
    check(replies[at..].join("/"), "ERR busy")
    refusals += 1
  }

  if refusals == 0 { panic("no question got ERR busy") }
}

fn main() {
  program = Env.get("PROGRAM") else panic("PROGRAM isn't set")
  port = settings.port("PORT") else panic("PORT isn't set")
  command = exec.any_program(program, ["--listen", "127.0.0.1:{port}"])
  tokens = exec.EnvVar { name: "OWNER_TOKENS", value: "me:{owner_token}" }
  start = exec.Start { output: :pipe, error: :inherit, settings: [tokens] }
  :started(server) = exec.start(command, start) else panic("the server didn't start")
  if Exec.stream(server, :output)?.next() is none { panic("the server didn't start") }

  add_every_board(port)
  try_a_full_bench(port)
  try_a_full_bench_with_wires(port)
  try_a_swap_behind_a_question(port)
  try_a_board_that_ignores_goodbyes(port, key_of(3))
  try_a_board_that_ignores_goodbyes(port, "a-key-that-no-board-has")
  try_a_shutdown_during_questions(port, server)
}
