// The replies to the owner's questions.
part reports_proof

import ./bench { Bench, Name }
import ./diagnosis { diagnose }
import ./evidence { Evidence, Test, Verdict }
import ./planning
import ./seats { Seat, SeatSet }
import ./tolerance { tolerance_of, tolerates }

const explanations_per_page = 100

pub fn status(bench: Bench) -> Text {
  claim if diagnose(bench.evidence()) is some(found) {
    result.parts('\n') is [heading, limit, count, cleared, condemned, uncertain]
      and heading == "OK 5"
      and limit == "limit {bench.fault_limit}"
      and count == "explanations {found.explanation_count}"
      and names_exactly(cleared, "cleared", bench, found.cleared)
      and names_exactly(condemned, "condemned", bench, found.condemned)
      and names_exactly(uncertain, "uncertain", bench, found.uncertain)
  } else {
    result == "UNEXPLAINED {bench.fault_limit}"
  }

  found = diagnose(bench.evidence()) else return unexplained(bench)
  listing([
    "limit {bench.fault_limit}",
    "explanations {found.explanation_count}",
    line_of_names(bench, "cleared", found.cleared),
    line_of_names(bench, "condemned", found.condemned),
    line_of_names(bench, "uncertain", found.uncertain),
  ])
}

// Lists a page of the explanations, the smallest first.
pub fn explanations(bench: Bench, skipped: Size) -> Text {
  claim is_page(result, bench, smallest_first(bench.evidence()), skipped)

  all = smallest_first(bench.evidence())
  if all.is_empty() { return unexplained(bench) }

  page = all[min(skipped, all.size)..].first_items(explanations_per_page)
  listing(page.map(faulty => line_of_names(bench, "faulty", faulty.seats())))
}

fn smallest_first(evidence: Evidence) -> List<SeatSet> {
  claim is_permutation(result, evidence.explanations())
  claim every at in 1..result.size { result[at - 1].size() <= result[at].size() }

  evidence.explanations().sorted_by(faulty => faulty.size())
}

// Lists the verdicts, the oldest first.
pub fn verdicts(bench: Bench) -> Text {
  spec lines = result.parts('\n')
  claim lines[0] == "OK {bench.verdicts.size}" and lines.size == bench.verdicts.size + 1
  claim every at, verdict in bench.verdicts { states_verdict(lines[at + 1], bench, verdict) }

  listing(bench.verdicts.map(verdict => verdict_line(bench, verdict)))
}

fn verdict_line(bench: Bench, verdict: Verdict) -> Text {
  claim states_verdict(result, bench, verdict) and not result.has('\n')

  test = verdict.test
  "{bench.name_at(test.tester)} {verdict.outcome.name} {bench.name_at(test.subject)}"
}

// Lists the mode, and then each board's wires.
pub fn wires(bench: Bench) -> Text {
  spec lines = result.parts('\n')
  spec seats = in_order_of_name(bench)
  claim lines[0] == "OK {seats.size + 1}" and lines.size == seats.size + 2
  claim lines[1] == if bench.wiring.mode is :all { "wiring all" } else { "wiring listed" }
  claim every at, seat in seats { states_wires(lines[at + 2], bench, seat) }

  mode: Text = "wiring {bench.wiring.mode.name}"
  listing([mode] + in_order_of_name(bench).map(seat => wires_line(bench, seat)))
}

fn in_order_of_name(bench: Bench) -> List<Seat> {
  claim is_permutation(result, bench.boards.keys())
  claim every at in 1..result.size { name_of(bench, result[at - 1]) <= name_of(bench, result[at]) }

  bench.boards.keys().sorted_by(seat => bench.name_at(seat))
}

fn wires_line(bench: Bench, tester: Seat) -> Text {
  claim states_wires(result, bench, tester) and not result.has('\n')

  subjects = line_of_names(bench, "tests", subjects_of(bench, tester))
  "{bench.name_at(tester)} {subjects}"
}

fn subjects_of(bench: Bench, tester: Seat) -> List<Seat> {
  claim every subject: Seat {
    result.has(subject) == bench.wiring.wires.has(Test { tester, subject })
  }

  bench.boards.keys().filter(subject => bench.wiring.wires.has(Test { tester, subject }))
}

pub fn suggestion(bench: Bench, scope: planning.Scope) -> Text {
  claim match planning.plan(bench.evidence(), bench.wiring, scope) {
    :run(test, count) => bench.boards.get(test.tester) is some(tester)
      and bench.boards.get(test.subject) is some(subject)
      and result == "OK {tester.name} {subject.name} {count}"
    :nothing_useful => result == "NONE"
    :unexplained => result == "UNEXPLAINED {bench.fault_limit}"
  }

  match planning.plan(bench.evidence(), bench.wiring, scope) {
    :run(test, count) => "OK {bench.name_at(test.tester)} {bench.name_at(test.subject)} {count}"
    :nothing_useful => "NONE"
    :unexplained => unexplained(bench)
  }
}

pub fn tolerated_faults(bench: Bench) -> Text {
  spec boards = bench.evidence().boards
  claim any limit in 0..=5 {
    result == "TOLERATES {limit}"
      and tolerates(boards, bench.wiring, limit)
      and (limit == 5 or not tolerates(boards, bench.wiring, limit + 1))
  }

  "TOLERATES {tolerance_of(bench.evidence().boards, bench.wiring)}"
}

fn unexplained(bench: Bench) -> Text { "UNEXPLAINED {bench.fault_limit}" }

fn listing(lines: [Text]) -> Text {
  proved require every line in lines { not line.has('\n') }
  claim result.parts('\n') == ["OK {lines.size}"] + lines

  var reply = "OK {lines.size}"
  for at, line in lines {
    invariant reply.parts('\n') == ["OK {lines.size}"] + lines[..at]

    reply.add("\n{line}")
  }

  reply
}

fn line_of_names(bench: Bench, label: Str, seats: [Seat]) -> Text {
  proved require is_word(label)
  claim names_exactly(result, label, bench, seats) and not result.has('\n')

  var names = seats.map(seat => bench.name_at(seat))
  spec unsorted = names
  names.sort()
  prove unsorted.map(each => each.bytes) == seats.map(seat => name_of(bench, seat))
  proof permutation_map(names, unsorted, each => each.bytes)
  prove every name in names { is_word(name) }
  var line = "{label}"
  proof parts_one(line, ' ')
  for at, name in names {
    invariant line.parts(' ') == [label.bytes] + names[..at].map(each => each.bytes)
      and not line.has('\n')

    proof parts_join(line, ' ', name)
    line.add(" {name}")
  }

  prove line.parts(' ')[1..] == names.map(each => each.bytes)
  line
}

// ## The terms of the claims

spec fn is_word(text: [u8]) -> Bool { not text.has(' ') and not text.has('\n') }

// Whether a line has the label, then the name of each of these seats' boards once, and nothing
// else.
spec fn names_exactly(line: [u8], label: [u8], bench: Bench, seats: [Seat]) -> Bool {
  words = line.parts(' ')
  words[0] == label and is_permutation(words[1..], seats.map(seat => name_of(bench, seat)))
}

// Whether the reply lists the hundred sets that follow the skipped ones, or as many as are left.
spec fn is_page(reply: [u8], bench: Bench, sets: [SeatSet], skipped: Size) -> Bool {
  if sets.is_empty() { return reply == "UNEXPLAINED {bench.fault_limit}" }

  count = min(max(sets.size - skipped, 0), 100)
  lines = reply.parts('\n')
  lines[0] == "OK {count}" and lines.size == count + 1 and every at in 0..count {
    names_exactly(lines[at + 1], "faulty", bench, sets[skipped + at].seats())
  }
}

spec fn states_verdict(line: [u8], bench: Bench, verdict: Verdict) -> Bool {
  verb = if verdict.outcome is :passed { " passed " } else { " failed " }
  line == name_of(bench, verdict.test.tester) + verb + name_of(bench, verdict.test.subject)
}

spec fn states_wires(line: [u8], bench: Bench, tester: Seat) -> Bool {
  words = line.parts(' ')
  words.size >= 2
    and words[0] == name_of(bench, tester)
    and words[1] == "tests"
    and is_permutation(words[2..], subjects_of(bench, tester).map(seat => name_of(bench, seat)))
}

spec fn mentions(line: [u8], name: [u8]) -> Bool { line.parts(' ')[1..].has(name) }

spec fn name_of(bench: Bench, seat: Seat) -> [u8] {
  if bench.boards.get(seat) is some(board) { board.name.bytes } else { [] }
}
