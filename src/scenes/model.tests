// A slow, plain model of the whole protocol, written from README.md and NOTES.md. It knows boards
// by name, tries every set of them, and shares no code with the server.

data Pair { tester: Text, subject: Text }

data Said { pair: Pair, is_failure: Bool }

pub type Model {
  tokens: List<Text>,
  pub readonly keys: Map<Text, Text> = Map(),  // by the board's name
  limit: Int = 3,
  tickets: Map<Int, Pair> = Map(),
  pub readonly tickets_seen: List<Int> = [],
  said: List<Said> = [],
  wires: List<Pair> = [],
  mode: Text = "all",
  changers: Set<Int> = Set(),  // the owner's connections on which a change has got OK
  pub readonly working: Map<Text, Text> = Map(),  // each working connection's board, oldest first
}

pub fn Model.new(take tokens: List<Text>) -> Model { Model { tokens } }

fn Model.holder_of(self, key: Str) -> Text? { @keys.keys().first_where(name => @keys[name] == key) }

// Checks the reply to one of the owner's requests, and makes any change that it asked for. A
// connection that was opened later has a higher number.
pub fn Model.check_owner(edit self, connection: Int, request: Str, reply: Str) {
  match request.words().list() {
    ["STATUS" | "EXPLAIN" | "SUGGEST"] | ["SUGGEST", "WIRE"] if @explanations().is_empty() =>
      expect reply == "UNEXPLAINED {@limit}"
    ["STATUS"] => expect reply == @status()
    ["EXPLAIN"] => @check_explanations(reply)
    ["SUGGEST"] => @check_suggestion(reply, are_possible: true)
    ["SUGGEST", "WIRE"] => @check_suggestion(reply, are_possible: false)
    ["VERDICTS"] => expect reply == listing(@said.map(each => each.line()))
    ["WIRES"] => expect reply == @wiring()
    ["TOLERANCE"] => expect reply == "TOLERATES {@tolerance()}"
    ["SWAP", ..] if @changers.any(changer => changer > connection) => expect reply == "ERR stale"
    else => {
      @check_change(request, reply)
      if reply == "OK" { @changers.add(connection) }
    }
  }
}

fn Model.check_change(edit self, request: Str, reply: Str) {
  match request.words().list() {
    ["ADD" | "REPLACE", _, key] if @tokens.has(key) or key.size is not 16..=200 =>
      expect reply == "ERR bad"
    ["ADD", name, key] => expect reply == @add(name, key)
    ["REPLACE", name, key] => expect reply == @replace(name, key)
    ["REMOVE", name] => expect reply == @remove(name)
    ["LIMIT", limit] => {
      expect reply == "OK"
      @limit = number(limit)
    }
    ["RETEST"] => {
      expect reply == "OK"
      @said.clear()
      @tickets.clear()
    }
    ["WIRE" | "CUT", ..] => expect reply == @edit_wires(request.words().list())
    ["SWAP", one, other] => expect reply == @swap(one, other)
    ["WIRING", mode] => {
      expect reply == "OK"
      @mode = mode.lower_ascii()
    }
    else => panic("the model doesn't know {request}")
  }

  @tickets = @tickets.filter((_, pair) => @is_possible(pair))
}

fn Model.is_possible(self, pair: Pair) -> Bool { @mode == "all" or @wires.has(pair) }

// A board's fifth connection ends its oldest, and never another board's.
pub fn Model.check_sign_in(edit self, connection: Str, key: Str, reply: Str) {
  expect reply == if @holder_of(key) is none { "ERR denied" } else { "OK" }
  name = @holder_of(key) else return
  own = @working.keys().filter(other => @working[other] == name)
  if own.size == 4 { @working.retain((other, _) => other != own[0]) }
  @working[connection] = name
}

// Checks the reply to a request on a connection that has signed in as a board.
pub fn Model.check_board(edit self, connection: Str, request: Str, reply: Str) {
  match (@working.get(connection), request.words().list()) {
    (none, _) => expect reply == "ERR denied"
    (some(name), ["NEXT"]) => @check_next(name, reply)
    (some(name), ["REPORT", ticket, outcome]) =>
      expect reply == @report(name, number(ticket), outcome == "FAIL")
    else => expect reply == "ERR bad"
  }
}

fn Model.add(edit self, name: Str, key: Str) -> Text {
  if @keys.has(name) { return "ERR exists" }
  if @holder_of(key) is not none { return "ERR taken" }
  @keys[name] = key
  "OK"
}

fn Model.remove(edit self, name: Str) -> Text {
  if @keys.swap_remove(name) is none { return "ERR missing" }
  @forget(name)
  @wires.retain(pair => pair.tester != name and pair.subject != name)
  @shut_out(name)
  "OK"
}

fn Model.shut_out(edit self, name: Str) { @working.retain((_, board) => board != name) }

fn Model.forget(edit self, name: Str) {
  @said.retain(each => each.pair.tester != name and each.pair.subject != name)
  @tickets.retain((_, pair) => pair.tester != name and pair.subject != name)
}

fn Model.replace(edit self, name: Str, key: Str) -> Text {
  if not @keys.has(name) { return "ERR missing" }
  if @holder_of(key) is some(holder) and holder != name { return "ERR taken" }
  @forget(name)
  if @keys[name] != key { @shut_out(name) }
  @keys[name] = key
  "OK"
}

fn Model.edit_wires(edit self, words: [Str]) -> Text {
  (tester, subjects) = (words[1], words[2..])
  if subjects.is_empty() or subjects.has(tester) { return "ERR bad" }
  if words[1..].any(name => not @keys.has(name)) { return "ERR missing" }
  @wires.retain(pair => pair.tester != tester or not subjects.has(pair.subject))
  if words[0] == "WIRE" {
    for subject in subjects { @wires.push_unique(Pair { tester, subject }) }
  }

  "OK"
}

fn Model.swap(edit self, one: Str, other: Str) -> Text {
  if one == other { return "ERR bad" }
  if not @keys.has(one) or not @keys.has(other) { return "ERR missing" }
  successors: Map<Text, Text> = Map.of_pairs([(one, other), (other, one)])
  for edit pair in @wires {
    if successors.get(pair.tester) is some(name) { pair.tester = name }
    if successors.get(pair.subject) is some(name) { pair.subject = name }
  }

  "OK"
}

fn Model.wiring(self) -> Text {
  var lines: List<Text> = ["wiring {@mode}"]
  for name in @keys.keys().sorted() {
    subjects = @wires.filter(pair => pair.tester == name).map(pair => pair.subject)
    lines.push(line_of("{name} tests", subjects))
  }

  listing(lines)
}

fn Model.report(edit self, name: Str, ticket: Int, is_failure: Bool) -> Text {
  pair = @tickets.get(ticket) else return "ERR stale"
  if pair.tester != name { return "ERR stale" }
  @said.push_unique(Said { pair, is_failure })
  "OK"
}

fn Model.every_set(self) -> List<List<Text>> {
  var sets: List<List<Text>> = [[]]
  for name in @keys.keys() { sets += sets.map(set => set + [name]) }
  sets
}

fn Model.tolerance(self) -> Int {
  sets = @every_set()
  var most = 5
  for at, one in sets {
    for other in sets[..at] {
      if @could_both_fit(one, other) { most = min(most, max(one.size, other.size) - 1) }
    }
  }

  most
}

// A tester that's broken in either set can say whatever the other set needs.
fn Model.could_both_fit(self, one: [Text], other: [Text]) -> Bool {
  names = @keys.keys()
  names.all(tester => {
    one.has(tester) or other.has(tester) or names.all(subject => {
      one.has(subject) == other.has(subject) or not @is_possible(Pair { tester, subject })
    })
  })
}

fn Model.explanations(self) -> List<List<Text>> {
  @every_set().filter(set => {
    set.size <= @limit
      and @said.all(
        each => set.has(each.pair.tester) or each.is_failure == set.has(each.pair.subject)
      )
  })
}

fn Model.status(self) -> Text {
  sets = @explanations()
  names = @keys.keys()
  listing([
    "limit {@limit}",
    "explanations {sets.size}",
    line_of("cleared", names.filter(name => times_faulty(name, sets) == 0)),
    line_of("condemned", names.filter(name => times_faulty(name, sets) == sets.size)),
    line_of("uncertain", names.filter(name => 0 < times_faulty(name, sets) < sets.size)),
  ])
}

// Explanations of one size may come in any order.
fn Model.check_explanations(self, reply: Str) {
  expected = listing(@explanations().map(set => line_of("faulty", set)))
  expect reply.lines()[0] == expected.lines()[0]
  expect reply.lines().sorted() == expected.lines().sorted()
  expect reply.lines()[1..].map(line => line.words().count()).is_sorted()
}

// Returns the useful tests that tie for best, each with the number that it's sure to rule out.
fn Model.best_tests(self, testers: [Text], are_possible: Bool) -> List<(Pair, Int)> {
  sets = @explanations()
  var ranked = List<(Pair, (Int, Int, Int))>()
  for tester in testers {
    trusting = sets.filter(set => not set.has(tester))
    for subject in @keys.keys() {
      pair = Pair { tester, subject }
      if @is_possible(pair) != are_possible { continue }
      if trusting.is_empty() or tester == subject or @said.any(each => each.pair == pair) {
        continue
      }

      blaming = times_faulty(subject, trusting)
      times_tested = @said.count(each => each.pair.subject == subject)
      ranked.push((pair, (min(blaming, trusting.size - blaming), trusting.size, -times_tested)))
    }
  }

  ranked
    .filter(((_, rank)) => ranked.all(((_, other)) => other <= rank))
    .map(((pair, rank)) => (pair, rank.0))
}

fn Model.check_suggestion(self, reply: Str, are_possible: Bool) {
  best = @best_tests(@keys.keys(), are_possible)
    .map(((pair, count)) => "OK {pair.tester} {pair.subject} {count}")
  expect if best.is_empty() { reply == "NONE" } else { best.has(reply) }
}

fn Model.check_next(edit self, name: Str, reply: Str) {
  best = @best_tests([name], are_possible: true).map(((pair, _)) => pair)
  expect (reply == "WAIT") == best.is_empty()
  if best.is_empty() { return }

  ["TEST", word, subject] = reply.words().list() else panic("the reply was {reply}")
  (ticket, pair) = (number(word), Pair { tester: name, subject })
  expect best.has(pair)
  if @tickets.values().has(pair) {
    expect @tickets.get(ticket) == pair
  } else {
    expect not @tickets_seen.has(ticket)
    @tickets_seen.push(ticket)
    @tickets[ticket] = pair
  }
}

fn Said.line(self) -> Text {
  "{@pair.tester} {if @is_failure { "failed" } else { "passed" }} {@pair.subject}"
}

fn times_faulty(name: Str, sets: [List<Text>]) -> Int { sets.count(set => set.has(name)) }

fn line_of(label: Str, names: [Text]) -> Text { "{label} {names.sorted().join(" ")}".trim_end() }

fn listing(lines: [Text]) -> Text { "OK {lines.size}\n{lines.join("\n")}".trim_end() }

fn number(word: Str) -> Int { word.to_int() else panic("{word} isn't a number") }
