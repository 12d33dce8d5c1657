// Handles one connection: its first line signs in, and each later one is a request.
import error
import net
import tasks
import server/auth_throttle
import server/listener
import ./arrivals { Arrival, Arrivals }
import ./badges { Badge }
import ./board
import ./board_keys
import ./owner
import ./owner_tokens { OwnerTokens }
import ./places
import ./rejection { Rejection }
import ./requests
import ./state

pub const options: listener.Options = listener.Options {
  max_connections: 256,
  idle_timeout: 10m,
  request_read_timeout: 30s,
  close_wait: 250ms,  // A client that goes on sending keeps its slot for four times this long.
  queues_new_callers: false,  // Or a board that keeps the core busy would hold up every sign-in.
  shutdown_timeout: 4s,
  limits: tasks.Limits { cpu: :per_slice(10s), memory: 16 << 20 },
}

type Caller = owner(Arrival) | board(Badge)

pub fn handle_connection(edit connection: listener.Connection, tokens: OwnerTokens) {
  serve(edit connection, tokens) catch e {
    match e {
      Rejection(reason) => connection.send("ERR {reason.name}\n")
      error.Error(failure) => {
        Log.line("can't save a change: {failure}")
        connection.send("ERR down\n")
      }
      listener.EndReason(reason) => fail reason
    }
  }
}

fn serve(edit connection: listener.Connection, tokens: OwnerTokens) {
  // A connection is numbered before it's read, since a sign-in can be held up too.
  claim before requests.read_next(_) { Arrivals.next called }
  claim before owner.respond(used, _, _) {
    every Arrivals.next() returned given { given == used }
  }

  arrival = Arrivals.next()
  greeting = requests.read_next(edit connection)
  caller = sign_in(connection.socket, arrival, greeting.words().list(), tokens)
  connection.evict_when_full = :never  // Only a caller that hasn't signed in gives way to others.
  match caller {
    :owner(_) => answer_requests(edit connection, caller, tokens)
    :board(badge) => places.hold(badge.seat, () => answer_requests(edit connection, caller, tokens))
  }
}

// Answers requests until one fails in a way that ends the connection.
fn answer_requests(edit connection: listener.Connection, caller: Caller, tokens: OwnerTokens) {
  connection.send("OK\n")
  loop {
    request = requests.read_next(edit connection)
    reply = respond(caller, request.words().list(), tokens) catch e {
      match e {
        Rejection(reason) if not reason.ends_connection() => "ERR {reason.name}"
        // A displaced connection or a shutdown is no fault of the disk's.
        error.Error(_) if tasks.is_canceled() => return
        else => fail e
      }
    }

    connection.send("{reply}\n")
  }
}

fn sign_in(socket: net.Conn, arrival: Arrival, words: [Str], tokens: OwnerTokens) -> Caller {
  claim if succeeds and result is :board(badge) {
    words is ["BOARD", key] and key.size >= 16 and board_keys.hash_of(key) == badge.key
  }

  claim if succeeds and result is :owner(_) { auth_throttle.verify_token_text returned :valid(_) }
  claim before auth_throttle.verify_token_text(_, token, _) { words == ["OWNER", token] }

  match words {
    ["OWNER", token] => match auth_throttle.verify_token_text(socket, token, tokens.for_sign_in) {
      :valid(_) => :owner(arrival)
      :invalid => fail Rejection.denied
      :try_later => fail Rejection.busy
    }
    ["BOARD", key] if board_keys.can_be_held(key) =>
      :board(state.badge_for(board_keys.hash_of(key)) else fail Rejection.denied)
    else => fail Rejection.denied
  }
}

fn respond(caller: Caller, words: [Str], tokens: OwnerTokens) -> Text {
  match caller {
    :owner(arrival) => owner.respond(arrival, words, tokens)
    :board(badge) => board.respond(badge, words)
  }
}

// The listener calls this whenever a connection ends, unless handle_connection returned normally.
pub fn send_goodbye(socket: net.Conn, reason: listener.EndReason) {
  match reason {
    :full => _ = Net.write(socket, "ERR busy\n")
    :too_long => _ = Net.write(socket, "ERR long\n")
    :draining | :idle | :stopped(_) | :closed | :aborted => {}
  }
}
