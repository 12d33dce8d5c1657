// The settings and the data that the server starts with, and how it stops.
import json
import random
import shlex
import server/scenarios {
  checkpoint, main_host, read_file_bytes, send_sigterm, start_command, write_file,
}
import ../main
import ./helpers {
  add_board, command, no_wires, owner_token, send, sign_in_board, wires, with_server,
  with_three_boards,
}

with scenarios

// ## The owner's tokens

// Returns whether the server starts with this OWNER_TOKENS. If it does, each of these tokens has to
// sign in, and be refused as a board's key. If not, it has to say why, and do nothing else.
fn starts_with_setting(setting: Str, tokens: [Text]) -> Bool {
  server = start_command("OWNER_TOKENS={shlex.quote(setting)} --listen 127.0.0.1:8090 --data new")
  code = server.wait_for_exit(1s)
  has_folder = main_host().edit_disk(disk => disk.folders.has("new"))
  if code is none {
    expect server.stdout().contains("listening") and has_folder
    for at, token in tokens {
      expect send("LF {at}", "OWNER {token}") == "OK"
      expect send("CR LF {at}", "OWNER {token}\r") == "OK"
      expect send("LF {at}", "ADD {at} {token.first_bytes(100)}-") == "OK"
      for request in ["ADD a {token}", "REPLACE {at} {token}"] {
        expect send("LF {at}", request) == if request.size <= 256 { "ERR bad" } else { "ERR long" }
      }
    }
  } else {
    expect code == 2 and server.stdout() == "" and not has_folder
    message = server.stderr()
    expect message.contains("OWNER_TOKENS") and message.contains("one word, of 16 to 250 bytes")
    for token in tokens { expect not message.contains(token) }
  }

  code is none
}

test "the server doesn't start unless each token is one word, of 16 to 250 bytes" {
  token = each("correct horse battery staple", "x".repeat(251), "x".repeat(15))
  scenarios.run(main.main, autostart: false, () => {
    if each(true, false) {
      expect not starts_with_setting("me:{token}", [token])
    } else {
      expect not starts_with_setting("me:{owner_token},you:{token}", [owner_token, token])
    }
  })
}

test "the shortest token and the longest both sign in" {
  token = "x".repeat(each(16, 250))
  scenarios.run(main.main, autostart: false, () => {
    expect starts_with_setting("me:{token}", [token])
  })
}

// Draws a token of about the least or the greatest size. Most have something in them that's special
// to the setting or to a request.
fn draw_token(edit rng: random.Rng, filler: Str) -> Text {
  oddities = "z \t\r\n:,\"\\\{\}/é\u{a0}".char_list()
  oddity = "{oddities[rng.below(oddities.size)]}"
  room = [15, 16, 17, 249, 250, 251][rng.below(6)] - oddity.size
  at = [0, 1, room / 2, room][rng.below(4)]
  "{filler.repeat(at)}{oddity}{filler.repeat(room - at)}"
}

test "however the tokens are written, they all sign in, or the server says why not" (seed: u64) {
  var rng = random.new(seed)
  tokens = ["x", "y"][..1 + rng.below(2)].map(filler => draw_token(edit rng, filler))
  are_allowed = tokens.all(token => 16 <= token.size <= 250 and token.words().list() == [token])
  fit_in_pairs = tokens.all(token => not token.bytes.any(c => c is ':' | ',' | '"'))
  (setting, should_start) = each(
    (json.encode(Map.of(tokens, token => (token, "me"))), are_allowed),
    (tokens.map(token => "me:{token}").join(","), are_allowed and fit_in_pairs),
  )
  scenarios.run(main.main, autostart: false, () => {
    expect starts_with_setting(setting, tokens) == should_start
  })
}

// ## The data folder

// Starts another server on the same data folder, which has to exit without listening.
fn exit_code_of_another_server() -> Int? {
  server = start_command("OWNER_TOKENS=me:{owner_token} --listen 127.0.0.1:8091 --data data")
  code = server.wait_for_exit(1m)
  expect not server.stdout().contains("listening")
  code
}

test "a server exits with 3 if its data is in use, and with 4 if it's damaged" {
  with_three_boards(() => {
    expect exit_code_of_another_server() == 3
    command(["LIMIT 2"])

    send_sigterm()
    saved = read_file_bytes("data/state.1") else panic("the bench is saved there")
    write_file("data/state.1", saved[..100])
    expect exit_code_of_another_server() == 4
  })
}

// The last server that had no wiring saved this. On the bench of three, ada has failed bo under
// ticket 1, and cy holds ticket 2, to test ada.
const saved_before_wiring = embed "../../test/before_wiring/"

test "a bench that was saved before there was wiring carries on, with every test possible" {
  with_server(saved_before_wiring, () => {
    expect wires() == no_wires
    sign_in_board("cy")
    expect send("cy", "REPORT 2 PASS") == "OK"
    expect send("owner", "STATUS")
      == "OK 5\nlimit 1\nexplanations 1\ncleared ada cy\ncondemned bo\nuncertain"
  })
}

// ## Stopping

test "a shutdown doesn't wait for an idle client" {
  with_server(() => {
    add_board("ada")
    since = checkpoint()
    send_sigterm()
    expect since.exit_codes() == [0]
    expect checkpoint().at - since.at < 1000
  })
}
