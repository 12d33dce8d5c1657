// Plays out random afternoons at a bench of five boards, and compares each status with a model that
// knows the boards by name and tries every set of them.
import sim
import ./bench { Board }
import ./board_keys
import ./reports

const names: List<Text> = ["a", "b", "c", "d", "e"]

// A test that a board has run, and may report at any later time, or more than once.
data Note {
  ticket: Int,
  tester: Text,
  subject: Text,
  is_subject_broken: Bool,
  is_stale: Bool = false,
}

data Said { tester: Text, subject: Text, is_failure: Bool }

type Garage {
  bench: Bench = Bench.new(),
  fault_limit: Int = 3,
  broken: Set<Text> = Set(),
  notes: List<Note> = [],
  said: List<Said> = [],
}

fn board_named(name: Str) -> Board {
  Board { name, key: board_keys.hash_of("the-secret-key-of-{name}") }
}

fn Garage.seat_of(self, name: Str) -> Seat { @bench.seat_named(name) else panic("it's seated") }

fn Garage.run_test(edit self, tester: Str) {
  reply = next_test(edit @bench, @seat_of(tester))
  if reply == "WAIT" { return }
  ["TEST", ticket, subject] = reply.words().list() else panic("the reply was {reply}")
  number = ticket.to_int() else panic("the reply was {reply}")
  @notes.push(Note { ticket: number, tester, subject, is_subject_broken: @broken.has(subject) })
}

fn Garage.report(edit self, note: Note) {
  is_failure = if @broken.has(note.tester) { Sim.below(2) == 0 } else { note.is_subject_broken }
  outcome: Outcome = if is_failure { :failed } else { :passed }
  if note.is_stale {
    expect @bench.record(@seat_of(note.tester), Ticket(note.ticket), outcome) fails :stale
  } else {
    @bench.record(@seat_of(note.tester), Ticket(note.ticket), outcome)
    @said.push(Said { tester: note.tester, subject: note.subject, is_failure })
  }
}

// The new board may be broken too.
fn Garage.replace(edit self, name: Str) {
  @bench.replace(board_named(name))
  if Sim.below(3) == 0 { @broken.add(name) } else { @broken.swap_remove(name) }
  @said.retain(each => each.tester != name and each.subject != name)
  for edit note in @notes {
    if note.tester == name or note.subject == name { note.is_stale = true }
  }
}

fn Garage.take_a_step(edit self) {
  match Sim.below(12) {
    0 => @replace(sim.one_of(names))
    1 => {
      @fault_limit = Sim.below(4)
      @bench.set_fault_limit(@fault_limit)
    }
    2..=6 if not @notes.is_empty() => @report(@notes[Sim.below(@notes.size)])
    else => @run_test(sim.one_of(names))
  }
}

fn Garage.expected_status(self) -> Text {
  var sets: List<List<Text>> = [[]]
  for name in names { sets += sets.map(set => set + [name]) }
  sets.retain(set => {
    set.size <= @fault_limit
      and @said.all(each => set.has(each.tester) or each.is_failure == set.has(each.subject))
  })

  if sets.is_empty() { return "UNEXPLAINED {@fault_limit}" }

  var cleared = "cleared", condemned = "condemned", uncertain = "uncertain"
  for name in names {
    count = sets.count(set => set.has(name))
    edit line = if count == 0 {
      cleared
    } else if count == sets.size {
      condemned
    } else {
      uncertain
    }

    line.add(" {name}")
  }

  "OK 5\nlimit {@fault_limit}\nexplanations {sets.size}\n{cleared}\n{condemned}\n{uncertain}"
}

test "through lies, late reports and replacements, the status is the model's and misjudges nobody" {
  simulate(() => {
    var garage = Garage {}
    for name in names.reversed() {
      garage.bench.add(board_named(name))
      garage.replace(name)
    }

    for _ in 0..80 {
      garage.take_a_step()
      status = reports.status(garage.bench)
      expect status == garage.expected_status()
      if garage.broken.size <= garage.fault_limit {
        [_, _, _, cleared, condemned, _] = status.lines() else panic("the status was {status}")
        expect cleared.words().list()[1..].all(name => not garage.broken.has(name))
        expect condemned.words().list()[1..].all(name => garage.broken.has(name))
      }
    }
  })
}
