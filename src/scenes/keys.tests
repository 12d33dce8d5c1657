// Which keys a board may have, what a key or a token lets its holder do, and that both stay secret.
import server/scenarios { checkpoint, count_files_containing, send_sigterm, set_disk_fault, start }
import ./helpers {
  add_board, command, have_ada_fail_bo, is_shut_out, key_of, last_words, no_wires, owner_token,
  send, sign_in_board, sign_in_owner, spare_token, wires, with_server, with_three_boards,
}

with scenarios

// ## Who may do what

test "a board signs in only with a key that the owner gave, and no two share one" {
  with_server(() => {
    add_board("ada")
    expect send("owner", "ADD bo {key_of("ada")}") == "ERR taken"
    for key in ["ada", key_of("bo"), owner_token] {
      expect send("stranger {key}", "BOARD {key}") == "ERR denied"
    }

    expect send("climber", "OWNER {key_of("ada")}") == "ERR denied"
  })
}

test "nobody changes the bench without the owner's token" {
  with_server(() => {
    greeting = each("ADD ada", "OWNER", "OWNER guess", "OWNER me", "OWNER {owner_token}0", "")
    expect last_words("stranger", "{greeting}\nADD ada {key_of("ada")}\n") == "ERR denied\n"
    add_board("ada")
  })
}

test "a board can't use the owner's commands" {
  with_server(() => {
    add_board("ada")
    before = send("owner", "STATUS")
    expect send("ada", each("LIMIT 0", "ADD bo {key_of("bo")}", "STATUS")) == "ERR unknown"
    expect send("owner", "STATUS") == before
  })
}

test "a board can't change the wiring, or ask about it" {
  with_three_boards(() => {
    request =
      each("WIRE ada bo", "CUT ada bo", "WIRING LISTED", "WIRES", "SUGGEST WIRE", "TOLERANCE")
    expect send("ada", request) == "ERR unknown"
    expect wires() == no_wires
  })
}

// ## Which keys are accepted

test "a key may have 200 bytes, even with the longest name, and no more" {
  (name, longest) = ("n".repeat(32), "k".repeat(200))
  with_three_boards(() => {
    command(["ADD {name} {longest}", "REPLACE {name} {longest}"])
    expect send(name, "BOARD {longest}") == "OK"
    expect send("owner", "ADD di {longest}k") == "ERR bad"
    expect send("owner", "REPLACE ada {longest}k") == "ERR bad"
  })
}

test "a key is measured in bytes, and not in characters" {
  with_server(() => {
    for count in [7, 100] {
      expect send("owner", "ADD ada {"é".repeat(count)}k") == "ERR bad"
    }

    for count in [8, 100] {
      (name, key) = ("b{count}", "é".repeat(count))
      command(["ADD {name} {key}"])
      expect send(name, "BOARD {key}") == "OK"
    }
  })
}

test "neither of the owner's tokens can be made a board's key" {
  with_three_boards(() => {
    have_ada_fail_bo()
    for token in [owner_token, spare_token] {
      expect send("owner", "ADD di {token}") == "ERR bad"
      expect send("owner", "REPLACE ada {token}") == "ERR bad"
      expect send("stranger {token}", "BOARD {token}") == "ERR denied"
    }

    expect send("owner", "VERDICTS") == "OK 1\nada failed bo"
  })
}

// ## Saved keys that would now be refused

// The last server that took longer keys saved this. It's the bench of three, and di, whose key is
// 249 k's.
const saved_with_long_key = embed "../../test/long_key/"

test "a board that was saved with a longer key goes on working, and can get a shorter one" {
  with_server(saved_with_long_key, () => {
    expect send("di", "BOARD {"k".repeat(249)}") == "OK"
    expect send("di", "NEXT") == "TEST 1 ada"
    expect send("di", "REPORT 1 PASS") == "OK"

    command(["REPLACE di {key_of("di")}"])
    expect is_shut_out("di")
    sign_in_board("di again")
  })
}

test "a board whose saved key is now an owner's token goes on working, and can get a new key" {
  with_three_boards(() => {
    send_sigterm()
    start(["OWNER_TOKENS=me:{owner_token},careless:{key_of("ada")}"])
    sign_in_board("ada again")
    expect send("ada again", "NEXT") == "TEST 1 bo"

    sign_in_owner("after")
    expect send("after", "REPLACE ada {key_of("ada")}") == "ERR bad"
    expect send("ada again", "REPORT 1 PASS") == "OK"
    command(["REPLACE ada {key_of("new-ada")}"], "after")
  })
}

// ## Secrecy

test "no reply depends on a board's key, and no key or token reaches the log or the disk" {
  secret = each("the-first-secret-0123", "quite-another-secret-456789")
  with_server(() => {
    since = checkpoint()
    sign_in_owner("again")
    add_board("ada")
    for (connection, request, reply) in [
      ("owner", "ADD bodkin {secret}", "OK"),
      ("owner", "ADD bodkin {secret}", "ERR exists"),
      ("owner", "ADD cy {secret}", "ERR taken"),
      ("owner", "ADD Cy {secret}", "ERR bad"),
      ("owner", "REPLACE cy {secret}", "ERR missing"),
      ("bodkin", "BOARD {secret}", "OK"),
      ("bodkin", "NEXT", "TEST 1 ada"),
      ("ada", "NEXT", "TEST 2 bodkin"),
      ("ada", "REPORT 1 FAIL", "ERR stale"),
      ("ada", "REPORT 2 FAIL", "OK"),
      ("owner", "VERDICTS", "OK 1\nada failed bodkin"),
      ("guesser", "BOARD the-first-secret-012", "ERR denied"),
      ("typist", "BOARD {secret}x", "ERR denied"),
      ("climber", "OWNER {secret}", "ERR denied"),
      ("bodkin", "BOARD {secret}", "ERR unknown"),
    ] {
      expect send(connection, request) == reply
    }

    set_disk_fault(:full)
    expect send("again", "REPLACE bodkin {secret}") == "ERR down"

    // The searches do find what's there.
    expect since.was_logged("can't save a change") and count_files_containing("bodkin") > 0
    for hidden in [secret, owner_token] {
      expect since.places_reached(hidden).is_empty() and count_files_containing(hidden) == 0
    }
  })
}
