// Requests that are malformed, too long or unfinished.
import server/scenarios { close, wait, write_bytes }
import ./helpers {
  add_board, command, is_open, key_of, last_words, send, sign_in_owner, standings, with_server,
  with_three_boards,
}

with scenarios

test "a malformed request is rejected, and the connection carries on" {
  with_server(() => {
    for request in [
      "ADD",
      "ADD ada",
      "ADD ada {"k".repeat(15)}",
      "ADD ada {key_of("ada")} more",
      "ADD Ada {key_of("ada")}",
      "ADD é {key_of("ada")}",
      "ADD {"a".repeat(33)} {key_of("ada")}",
      "LIMIT",
      "LIMIT 6",
      "LIMIT -1",
      "LIMIT 99999999999999999999",
      "STATUS now",
      "EXPLAIN x",
      "EXPLAIN 9223372036854775807",
    ] {
      expect send("owner", request) == "ERR bad"
    }

    command(["  ADD   {"a".repeat(32)} {"k".repeat(16)}\r"])
  })
}

test "a tab separates words, and a number may have a leading zero but no sign" {
  with_three_boards(() => {
    command(["LIMIT\t02"])
    expect send("owner", "LIMIT +1") == "ERR bad"
    expect send("owner", "STATUS").lines()[1] == "limit 2"
  })
}

test "a line that isn't a command closes the connection, and the lines after it aren't run" {
  with_server(() => {
    sign_in_owner("confused")
    line = each("HELLO", "", "status")
    expect last_words("confused", "{line}\nADD ada {key_of("ada")}\n") == "ERR unknown\n"
    add_board("ada")
  })
}

test "a line that isn't text closes the connection" {
  with_server(() => {
    add_board("ada")
    expect last_words("ada", [0xff, 0, '\n']) == "ERR unknown\n"
  })
}

test "a line that's too long closes the connection" {
  with_server(() => {
    expect last_words("babbler", "x".repeat(1000)) == "ERR long\n"
  })
}

test "a request that's cut off, or takes over 30 seconds to arrive, isn't run" {
  with_server(() => {
    for name in ["b1", "b12"] { add_board(name) }
    sign_in_owner("cut off")
    expect write_bytes("cut off", "REMOVE b1", 28s).bytes() == ""
    expect is_open("cut off")
    if each(true, false) {
      close("cut off")
    } else {
      wait(4s)
      expect not is_open("cut off")
    }

    wait(1s)
    expect standings() == "cleared/condemned/uncertain b1 b12"
  })
}
