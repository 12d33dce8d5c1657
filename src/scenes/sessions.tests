// Random sessions, in which each reply is compared with the model's.
import random
import server/scenarios { close, kill, power_loss, start }
import ./helpers { is_open, key_of, owner_token, send, sign_in_owner, spare_token, with_server }
import ./model { Model }

with scenarios

// There are few of each, so that names and keys often clash, and are used again.
const session_names: List<Text> = ["ada", "bo", "cy", "di", "ed"]
const session_keys: List<Text> = List.filled_by(6, number => key_of("{number}")) + ["k".repeat(200)]
const session_tokens: List<Text> = [owner_token, spare_token]
const bad_keys: List<Text> = session_tokens + ["k".repeat(15), "k".repeat(201)]

// A board's connection is named by its key, and stays open after the board has gone. The owner's
// are numbered in the order that they were opened.
type Session {
  rng: random.Rng,
  model: Model = Model.new(session_tokens),
  signed_in: Set<Text> = Set(),
  owners: List<Int> = [],
  owners_opened: Int = 0,
}

fn Session.pick(edit self, choices: [Text]) -> Text { choices[@rng.below(choices.size)] }

fn Session.connect_as_owner(edit self) {
  @owners_opened += 1
  @owners.push(@owners_opened)
  sign_in_owner("owner {@owners_opened}", @pick(session_tokens))
}

// The newest connection is used most, so that most swaps aren't stale.
fn Session.ask_as_owner(edit self, request: Str) {
  number = if @rng.below(2) == 0 { @owners_opened } else { @owners[@rng.below(@owners.size)] }
  @model.check_owner(number, request, send("owner {number}", request))
}

fn Session.ask_as_board(edit self, key: Str, request: Str) -> Text {
  if not @signed_in.has(key) {
    greeting = send(key, "BOARD {key}")
    @model.check_sign_in(key, key, greeting)
    if greeting != "OK" { return greeting }
    @signed_in.add(key)
  }

  reply = send(key, request)
  @model.check_board(key, request, reply)
  if reply == "ERR denied" { @signed_in.swap_remove(key) }
  reply
}

fn Session.crash(edit self) {
  if @rng.below(2) == 0 { kill() } else { power_loss() }
  for key in @signed_in { close(key) }
  @signed_in = Set()
  for number in @owners { close("owner {number}") }
  @owners = []
  start([])
  @connect_as_owner()
}

// Most of the names are on the bench.
fn Session.edit_wires(edit self) {
  var names = @model.keys.keys() + [@pick(session_names)]
  @rng.shuffle(edit names)
  command = @pick(["WIRE", "WIRE", "CUT"])
  @ask_as_owner("{command} {names.first_items(2 + @rng.below(2)).join(" ")}")
}

fn Session.take_a_step(edit self) {
  (name, key) = (@pick(session_names), @pick(session_keys))
  outcome = @pick(["PASS", "PASS", "FAIL"])
  match @rng.below(43) {
    0..=2 => @ask_as_owner("ADD {name} {key}")
    3..=4 => @ask_as_owner("REPLACE {name} {key}")
    5 => @ask_as_owner("REMOVE {name}")
    6..=7 => @ask_as_owner("LIMIT {@pick(["0", "1", "1", "2", "2", "3", "4", "5"])}")
    8 => @crash()
    9 => _ = @ask_as_board(key, @pick(["NEXT", "NEXT {name}"]))

    // This ticket may be another board's, or discarded, or reported already, or made up.
    10..=13 => {
      ticket = @pick(@model.tickets_seen.map(seen => "{seen}") + ["999"])
      _ = @ask_as_board(key, "REPORT {ticket} {outcome}")
    }
    14 => @ask_as_owner("RETEST")
    15..=19 => @edit_wires()
    20..=21 => @ask_as_owner(@pick(["WIRING ALL", "WIRING LISTED", "WIRING LISTED"]))
    22..=25 => @ask_as_owner("SWAP {name} {@pick(session_names)}")
    26..=27 => @connect_as_owner()
    28 => @ask_as_owner("{@pick(["ADD", "REPLACE"])} {name} {@pick(bad_keys)}")
    else => {
      reply = @ask_as_board(key, "NEXT")
      if reply.words().list() is ["TEST", ticket, _] {
        _ = @ask_as_board(key, "REPORT {ticket} {outcome}")
      }
    }
  }
}

test "through every command and crashes between them, each reply is the model's" (seed: u64) {
  with_server(() => {
    var session = Session { rng: random.new(seed) }
    session.connect_as_owner()
    for at in reverse 0..3 {
      session.ask_as_owner("ADD {session_names[at]} {session_keys[at]}")
    }

    for _ in 0..70 {
      session.take_a_step()
      for question in [
        "STATUS", "EXPLAIN", "SUGGEST", "SUGGEST WIRE", "VERDICTS", "WIRES", "TOLERANCE",
      ] {
        session.ask_as_owner(question)
      }
    }
  })
}

// Sends NEXT, and returns whether the connection still works. Only one that shouldn't work may have
// been closed.
fn Session.try_connection(edit self, connection: Str) -> Bool {
  should_work = @model.working.has(connection)
  if should_work or is_open(connection) {
    @model.check_board(connection, "NEXT", send(connection, "NEXT"))
  }

  should_work
}

test "however keys move, each board works on just its own four newest connections" (seed: u64) {
  with_server(() => {
    var session = Session { rng: random.new(seed) }, connections = List<Text>()
    session.connect_as_owner()
    for step in 0..80 {
      (name, key) = (session.pick(session_names[..3]), session.pick(session_keys[..4]))
      match session.rng.below(12) {
        0..=2 => session.ask_as_owner("ADD {name} {key}")
        3..=5 => session.ask_as_owner("REPLACE {name} {key}")
        6 => session.ask_as_owner("REMOVE {name}")
        7 => connections.retain(connection => session.try_connection(connection))
        else => for number in 0..=session.rng.below(4) {
          connection = "board {step}.{number}"
          greeting = send(connection, "BOARD {key}")
          session.model.check_sign_in(connection, key, greeting)
          if greeting == "OK" { connections.push(connection) }
        }
      }
    }

    for connection in connections { _ = session.try_connection(connection) }
  })
}
