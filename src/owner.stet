// The commands of the bench's owner. README.md lists them.
import ./arrivals { Arrival }
import ./badges { Badges }
import ./bench { Bench, Board, Name }
import ./board_keys
import ./evidence { FaultLimit }
import ./owner_tokens { OwnerTokens }
import ./rejection { Rejection }
import ./reports
import ./requests
import ./state
import ./swap_fence { SwapFence }

// Carries out a request from the connection with this number, and returns the reply.
pub fn respond(arrival: Arrival, words: [Str], tokens: OwnerTokens) -> Text {
  claim before carry_out(_, _, _, used_arrival, used_words, _) {
    used_arrival == arrival and used_words == words
  }

  claim before answer(_, used_words) { used_words == words }
  claim if succeeds and asks_for_change(words) {
    state.change_as_owner returned _ and carry_out returned _ and result == "OK"
  }

  claim if succeeds and not asks_for_change(words) {
    any answer(_, _) returned reply { reply == result }
  }

  // No command is skipped or run twice, and none is refused once it has run.
  claim state.change_as_owner.calls.size == if asks_for_change(words) { 1 } else { 0 }
  claim if asks_question(words) { state.query called }
  claim if state.change_as_owner returned _ or state.query returned _ { succeeds }

  // Unless a question is malformed, it's only ever refused as busy.
  claim if fails and asks_question(words) { fails :busy or (fails :bad and answer failed :bad) }

  match words {
    [
      "ADD" | "REPLACE" | "REMOVE" | "LIMIT" | "RETEST" | "WIRE" | "CUT" | "SWAP" | "WIRING",
      ..,
    ] => {
      state.change_as_owner((bench, fence, badges) => {
        carry_out(edit bench, edit fence, edit badges, arrival, words, tokens)
      })

      "OK"
    }
    ["STATUS" | "EXPLAIN" | "SUGGEST" | "VERDICTS" | "WIRES" | "TOLERANCE", ..] =>
      state.query(bench => answer(bench, words))
    else => fail Rejection.unknown
  }
}

spec fn asks_for_change(words: [Str]) -> Bool {
  words
    is ["ADD" | "REPLACE" | "REMOVE" | "LIMIT" | "RETEST" | "WIRE" | "CUT" | "SWAP" | "WIRING", ..]
}

spec fn asks_question(words: [Str]) -> Bool {
  words is ["STATUS" | "EXPLAIN" | "SUGGEST" | "VERDICTS" | "WIRES" | "TOLERANCE", ..]
}

// Any change that's accepted moves the fence, even one that leaves the bench as it was.
fn carry_out(
  edit bench: Bench,
  edit fence: SwapFence,
  edit badges: Badges,
  arrival: Arrival,
  words: [Str],
  tokens: OwnerTokens,
) {
  spec was = old bench
  claim if fails {
    identical(bench, was) and identical(fence, old fence) and identical(badges, old badges)
  }

  claim if succeeds { fence.position == max((old fence).position, arrival) }
  claim if succeeds { badges.has_revoked(old badges, was.boards, bench.boards) }
  claim match words {
    ["ADD", name, key] if parse_board(name, key, tokens) returns board =>
      succeeds == was.can_add(board) and (fails or bench.has_added(was, board))
    ["REPLACE", name, key] if parse_board(name, key, tokens) returns board =>
      succeeds == was.can_replace(board) and (fails or bench.has_unseated(was, name, board))
    ["REMOVE", name] =>
      succeeds == was.has_board_named(name) and (fails or bench.has_unseated(was, name, none))
    ["LIMIT", word] if word.parse_digits(10) is some(limit) and limit <= 5 => succeeds
      and bench.fault_limit == limit
      and identical(bench.boards, was.boards)
      and bench.has_same_tests(was)
      and bench.has_same_wiring(was)
    ["RETEST"] => succeeds and bench.has_started_round(was)
    ["WIRE", word, ..]
        if Name.of(word) is some(tester) and parse_names(words[2..]) returns subjects => {
      succeeds == was.can_wire(tester, subjects)
        and (fails or bench.has_wired(was, tester, subjects))
    }
    ["CUT", word, ..]
        if Name.of(word) is some(tester) and parse_names(words[2..]) returns subjects => {
      succeeds == was.can_wire(tester, subjects) and (fails or bench.has_cut(was, tester, subjects))
    }
    ["SWAP", ..] if arrival < (old fence).position => fails :stale
    ["SWAP", first, second]
      if Name.of(first) is some(one)
        and Name.of(second) is some(other)
        and one != other => if was.can_swap(one, other) {
          succeeds and bench.has_swapped(was, one, other)
        } else {
          fails :missing
        }
    ["WIRING", "ALL"] => succeeds and bench.has_switched(was, :all)
    ["WIRING", "LISTED"] => succeeds and bench.has_switched(was, :listed)
    else => fails :bad
  }

  // No key that's accepted is an owner's token, or too long to send again after a repair.
  claim if succeeds and words is ["ADD" | "REPLACE", name, key] {
    not tokens.has(key) and "REPLACE {name} {key}".size <= requests.max_size
  }

  boards_before = bench.boards
  match words {
    ["ADD", name, key] => bench.add(parse_board(name, key, tokens))
    ["REPLACE", name, key] => bench.replace(parse_board(name, key, tokens))
    ["REMOVE", name] => bench.remove(parse_name(name))
    ["LIMIT", limit] => bench.set_fault_limit(parse_fault_limit(limit))
    ["RETEST"] => bench.start_round()
    ["WIRE", tester, ..] => bench.wire(parse_name(tester), parse_names(words[2..]))
    ["CUT", tester, ..] => bench.cut(parse_name(tester), parse_names(words[2..]))
    ["SWAP", ..] if fence.blocks(arrival) => fail Rejection.stale
    ["SWAP", one, other] => bench.swap(parse_name(one), parse_name(other))
    ["WIRING", "ALL"] => bench.set_wiring_mode(:all)
    ["WIRING", "LISTED"] => bench.set_wiring_mode(:listed)
    else => fail Rejection.bad
  }

  fence.advance_to(arrival)
  badges.revoke_for_changed_keys(boards_before, bench.boards)
}

fn answer(bench: Bench, words: [Str]) -> Text {
  claim match words {
    ["STATUS"] => succeeds and result == reports.status(bench)
    ["EXPLAIN"] => succeeds and result == reports.explanations(bench, 0)
    ["EXPLAIN", word]
      if word.parse_digits(10) is some(number) and Size.of(number) is some(skipped) =>
        succeeds and result == reports.explanations(bench, skipped)
    ["SUGGEST"] => succeeds and result == reports.suggestion(bench, :possible)
    ["SUGGEST", "WIRE"] => succeeds and result == reports.suggestion(bench, :impossible)
    ["VERDICTS"] => succeeds and result == reports.verdicts(bench)
    ["WIRES"] => succeeds and result == reports.wires(bench)
    ["TOLERANCE"] => succeeds and result == reports.tolerated_faults(bench)
    else => fails :bad
  }

  match words {
    ["STATUS"] => reports.status(bench)
    ["EXPLAIN"] => reports.explanations(bench, 0)
    ["EXPLAIN", skipped] => reports.explanations(bench, parse_size(skipped))
    ["SUGGEST"] => reports.suggestion(bench, :possible)
    ["SUGGEST", "WIRE"] => reports.suggestion(bench, :impossible)
    ["VERDICTS"] => reports.verdicts(bench)
    ["WIRES"] => reports.wires(bench)
    ["TOLERANCE"] => reports.tolerated_faults(bench)
    else => fail Rejection.bad
  }
}

fn parse_name(word: Str) -> Name { Name.of(word) else fail Rejection.bad }

fn parse_names(words: [Str]) -> List<Name> {
  claim succeeds == every word in words { Name.of(word) is not none }
  claim if succeeds {
    result.size == words.size and every at, word in words { result[at] == word }
  }

  words.map(word => parse_name(word))
}

fn parse_board(name: Str, key: Str, tokens: OwnerTokens) -> Board {
  claim succeeds == (Name.of(name) is not none and 16 <= key.size <= 200 and not tokens.has(key))
  claim if succeeds {
    result.name == name and board_keys.hash_of(key) == result.key
  }

  if not board_keys.can_be_given(key, tokens) { fail Rejection.bad }
  Board { name: parse_name(name), key: board_keys.hash_of(key) }
}

fn parse_number(word: Str) -> Int { word.parse_digits(10) else fail Rejection.bad }

fn parse_size(word: Str) -> Size { Size.of(parse_number(word)) else fail Rejection.bad }

fn parse_fault_limit(word: Str) -> FaultLimit {
  FaultLimit.of(parse_number(word)) else fail Rejection.bad
}
