// What's saved. The bench is small, so it's saved as one value.
import cores
import server/rules
import server/saved_state
import server/store
import ./bench { Bench }
import ./board_keys { KeyHash }
import ./cutoffs { Badge, Cutoffs }
import ./rejection { Rejection }

pub type State {
  bench: Bench = Bench.new(),
  // The cutoffs have to change in step with the bench, but mustn't outlive the connections that
  // they're about. Only a table can be left unsaved, so this one holds them as its only row.
  unsaved: store.Table<Int, Cutoffs, store.Unsaved> = store.Table(),
}

const only_row = 0

fn State.cutoffs(self) -> Cutoffs { @unsaved.get(only_row) else Cutoffs.new() }

pub State is store.Tables

pub State is saved_state.Stored {
  // Bench keeps its own rules.
  fn rules(_before: State, _after: State, edit _tx: saved_state.Tx) {}
}

pub const database = saved_state.Database<State>.new()

// Runs `apply` on a draft of the bench and the cutoffs, and returns once the bench is on disk. If
// it fails, its edits to both are discarded.
pub fn change<T: Copy + Owned>(
  apply: pure fn(edit Bench, edit Cutoffs) -> T fails Rejection uses nothing,
) -> T {
  claim if succeeds { saved_state.Database.change returned _ }

  database.change(rules.no_caller(), (state, _) => {
    var cutoffs = state.cutoffs()
    outcome = apply(edit state.bench, edit cutoffs)
    state.unsaved.put(only_row, cutoffs)
    outcome
  })
}

// Runs `ask` on the saved bench, while other connections carry on.
pub fn query<T: Copy + Owned>(ask: pure fn(Bench) -> T fails Rejection uses nothing) -> T {
  saved = database.state()
  cores.compute(() => ask(saved.bench)) else fail Rejection.busy
}

pub fn badge_for(key: KeyHash) -> Badge? {
  saved = database.state()
  saved.cutoffs().badge_for(saved.bench, key)
}
