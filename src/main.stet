// OWNER_TOKENS=NAME:TOKEN jury --listen HOST:PORT [--data DIR]
//
// Collects boards' verdicts on one another, and works out which are faulty. README.md describes the
// protocol and the exit codes.
import cli
import net
import system
import tasks
import server/auth_throttle
import server/listener
import server/saved_state
import ./arrivals { Arrivals, Counter }
import ./badges { Badges }
import ./bench { Bench }
import ./board
import ./owner
import ./owner_tokens { OwnerTokens }
import ./places { Places, Roster }
import ./state { database }
import ./swap_fence { SwapFence }
import ./talk

// An owner's command runs only on a connection whose token was accepted.
claim before owner.respond(_, _, _) inside talk.serve {
  auth_throttle.verify_token_text returned :valid(_)
}

// A board's command runs under the badge that its connection got by signing in.
claim before board.respond(badge, _) inside talk.serve {
  any talk.sign_in(_, _, _, _) returned caller { caller is :board(given) and given == badge }
}

// That connection has taken a place, which is one of that badge's seat.
claim before board.respond(_, _) inside talk.serve { Roster.admit called }

claim before Roster.admit(_, seat, _) inside talk.serve {
  any talk.sign_in(_, _, _, _) returned caller { caller is :board(badge) and badge.seat == seat }
}

// Only those commands change the state, or call the methods that edit its parts.
claim never uses saved_state.Database.change except [state.change_as_owner, state.change_as_board]
claim never uses state.change_as_owner except [owner.respond]
claim never uses state.change_as_board except [board.respond]
claim never uses SwapFence.advance_to except [owner.carry_out]
claim never uses Badges.revoke_for_changed_keys except [owner.carry_out]
claim never uses Bench.add except [owner.carry_out]
claim never uses Bench.replace except [owner.carry_out]
claim never uses Bench.remove except [owner.carry_out]
claim never uses Bench.set_fault_limit except [owner.carry_out]
claim never uses Bench.start_round except [owner.carry_out]
claim never uses Bench.wire except [owner.carry_out]
claim never uses Bench.cut except [owner.carry_out]
claim never uses Bench.swap except [owner.carry_out]
claim never uses Bench.set_wiring_mode except [owner.carry_out]
claim never uses Bench.assign except [board.carry_out]
claim never uses Bench.record except [board.carry_out]

data Options is cli.Cli {
  listen: net.Address,  // where the boards and their owner connect
  data: cli.File?,      // the folder that holds the bench (data by default)
}

fn run_listener(address: net.Address, tokens: OwnerTokens) {
  has_listened = listener.serve(
    address.host,
    address.port,
    talk.options,
    port => Console.line("listening on {address.line_with_port(port)}"),
    connection => talk.handle_connection(edit connection, tokens),
    talk.send_goodbye,
  )
  if not has_listened { tasks.quit(1) }
}

fn main() {
  system.private_file_modes()  // so that this machine's other users can't read what it saves
  options = cli.read<Options>("jury")
  tokens = owner_tokens.from_env()
  folder: Path = options.data?.path() else "data"
  with saved_state.Store = database.open_in(folder, saved_state.Options {}),
      Places = Roster.new(),
      Arrivals = Counter.new() {
    database.upkeep().run(() => run_listener(options.listen, tokens))
  }
}
