// The replies to the owner's questions.
import ./bench { Bench }
import ./diagnosis { diagnose }
import ./planning
import ./seats { Seat }

const explanations_per_page = 100

pub fn status(bench: Bench) -> Text {
  found = diagnose(bench.evidence()) else return unexplained(bench)
  listing([
    "limit {bench.fault_limit}",
    "explanations {found.explanation_count}",
    line_of_names(bench, "cleared", found.cleared),
    line_of_names(bench, "condemned", found.condemned),
    line_of_names(bench, "uncertain", found.uncertain),
  ])
}

// Lists a page of the explanations, the smallest first.
pub fn explanations(bench: Bench, skipped: Size) -> Text {
  all = bench.evidence().explanations().sorted_by(faulty => faulty.size())
  if all.is_empty() { return unexplained(bench) }

  page = all[min(skipped, all.size)..].first_items(explanations_per_page)
  listing(page.map(faulty => line_of_names(bench, "faulty", faulty.seats())))
}

// Lists the verdicts, the oldest first.
pub fn verdicts(bench: Bench) -> Text {
  listing(bench.verdicts.map(verdict => {
    test = verdict.test
    "{bench.name_at(test.tester)} {verdict.outcome.name} {bench.name_at(test.subject)}"
  }))
}

pub fn suggestion(bench: Bench) -> Text {
  evidence = bench.evidence()
  match planning.plan(evidence, evidence.boards) {
    :run(test, count) => "OK {bench.name_at(test.tester)} {bench.name_at(test.subject)} {count}"
    :nothing_useful => "NONE"
    :unexplained => unexplained(bench)
  }
}

fn unexplained(bench: Bench) -> Text { "UNEXPLAINED {bench.fault_limit}" }

fn listing(lines: [Text]) -> Text {
  var reply = "OK {lines.size}"
  for line in lines { reply.add("\n{line}") }
  reply
}

fn line_of_names(bench: Bench, label: Str, seats: [Seat]) -> Text {
  var line = "{label}"
  for name in seats.map(seat => bench.name_at(seat)).sorted() { line.add(" {name}") }
  line
}
