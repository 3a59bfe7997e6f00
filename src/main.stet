// clearance --listen HOST:PORT [--data DIR]
//
// Checks a planned well's distance from its neighbors. README.md describes the protocol.

import cli
import net
import system
import tasks
import server/config
import server/listener
import server/saved_state
import ./budget { Needs }
import ./cache { Cache, Recent }
import ./edits
import ./memory
import ./state { database }
import ./talk

// Every change to the wells goes through the function that proves their envelopes right.
claim never uses saved_state.Database.change except [edits.change]

// A well is only removed by a REMOVE.
claim never uses state.State.remove except [edits.remove_well]

data Options is cli.Cli {
  listen: net.Address,  // where clients connect
  data: cli.File?,      // the folder that holds the wells (data by default)
}

fn serve(address: net.Address) {
  has_listened = listener.serve(
    address.host,
    address.port,
    talk.options,
    port => Console.line("listening on {address.line_with_port(port)}"),
    connection => talk.handle_connection(edit connection),
    talk.send_goodbye,
  )
  if not has_listened { tasks.quit(1) }
}

fn check_memory() {
  needs = Needs(database.state().value)
  if needs.are_met_by(memory.limit()) { return }
  megabytes = needs.least_limit().ceil_div(1 << 20)
  fail config.exit_error(
    1,
    "the server needs more memory for these wells: a limit of at least {megabytes}M",
  )
}

fn main() {
  system.private_file_modes()  // so that this machine's other users can't read what it saves
  options = cli.read<Options>("clearance")
  folder: Path = options.data?.path() else "data"
  with saved_state.Store = database.open_in(folder), Recent = Cache(budget.max_cache_bytes) {
    check_memory()
    database.upkeep().run(() => serve(options.listen))
  }
}
