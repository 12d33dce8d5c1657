// What's saved. The bench is small, so it's saved as one value.
import cores
import server/rules
import server/saved_state
import server/store
import ./badges { Badge, Badges }
import ./bench { Bench }
import ./board_keys { KeyHash }
import ./rejection { Rejection }
import ./swap_fence { SwapFence }

pub type State {
  bench: Bench = Bench.new(),
  // These have to change in step with the bench, but mustn't outlive the connections that they're
  // about. Only a table can be left unsaved, so each is a table of one row.
  fence_row: store.Table<Int, SwapFence, store.Unsaved> = store.Table(),
  badges_row: store.Table<Int, Badges, store.Unsaved> = store.Table(),
}

const only_row = 0

fn State.fence(self) -> SwapFence { @fence_row.get(only_row) else SwapFence.new() }

fn State.badges(self) -> Badges { @badges_row.get(only_row) else Badges.new() }

pub State is store.Tables

pub State is saved_state.Stored {
  // Bench keeps its own rules.
  fn rules(_before: State, _after: State, edit _tx: saved_state.Tx) {}
}

pub const database = saved_state.Database<State>.new()

// Runs `apply` on a draft of the whole state, and returns once the bench is on disk. If it fails,
// all its edits are discarded.
pub fn change_as_owner(
  apply: pure fn(edit Bench, edit SwapFence, edit Badges) fails Rejection uses nothing,
) {
  claim if succeeds { saved_state.Database.change returned _ }

  database.change(rules.no_caller(), (state, _) => {
    var fence = state.fence(), badges = state.badges()
    apply(edit state.bench, edit fence, edit badges)

    // Most changes leave both alone, and it's quicker to compare a row than to write it.
    if fence != state.fence() { state.fence_row.put(only_row, fence) }
    if badges != state.badges() { state.badges_row.put(only_row, badges) }
  })
}

// Does the same for a board, which can edit only the bench, and returns its reply.
pub fn change_as_board(
  apply: pure fn(edit Bench, Badges) -> Text fails Rejection uses nothing,
) -> Text {
  claim if succeeds { saved_state.Database.change returned _ }

  database.change(rules.no_caller(), (state, _) => {
    badges = state.badges()
    apply(edit state.bench, badges)
  })
}

// Runs `ask` on the saved bench, while other connections carry on.
pub fn query<T: Copy + Owned>(ask: pure fn(Bench) -> T fails Rejection uses nothing) -> T {
  saved = database.state()
  cores.compute(() => ask(saved.bench)) else fail Rejection.busy
}

pub fn badge_for(key: KeyHash) -> Badge? {
  saved = database.state()
  saved.badges().for_key(saved.bench, key)
}
