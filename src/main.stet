// TOKENS=name:token,… story-jump --listen HOST:PORT --quests FILE [--data DIR] [--effort N]
//
// A console that prepares a test character for a quest by giving it a legal history.
import cli
import io
import json
import net
import system
import tasks
import server/config
import server/listener
import server/saved_state
import ./planner { Planner }
import ./quest_file { QuestFile }
import ./quests { Book }
import ./state { database }
import ./talk

type EffortLimit = Int where 1 <= it <= 2_000_000_000

data Options is cli.Cli {
  listen: net.Address,                // where testers connect
  quests: cli.File,                   // the quest definitions, in JSON
  data: cli.File?,                    // the folder that holds the characters (data by default)
  effort: EffortLimit = 200_000_000,  // how much work a search does before it gives up
}

// This can't read the environment, so no setting can make it overlook a field.
fn read_book(file: Path) -> Book uses files.read {
  source = io.read(file) catch e { fail config.exit_error(2, "can't read {e}") }
  definitions = json.decode_strict<QuestFile>(source) catch e {
    if e.path.is_empty() { fail config.exit_error(2, "{file} {e}") }

    // The error's own text may leave out the field's name, which its path always has.
    line = 1 + source[..e.offset else 0].count(byte => byte == '\n')
    fail config.exit_error(2, "{file}:{line}: {e.path}: {e.reason}")
  }

  definitions.to_book() catch mistake {
    fail config.exit_error(2, "in the quest definitions: {mistake.message}")
  }
}

fn serve(address: net.Address, tokens: config.Tokens, story: Planner) {
  has_listened = listener.serve(
    address.host,
    address.port,
    talk.options,
    port => Console.line("listening on {address.line_with_port(port)}"),
    connection => talk.handle_connection(edit connection, tokens, story),
    talk.send_goodbye,
  )
  if not has_listened { tasks.quit(1) }
}

// The exit code is 2 for a bad setting, 3 if the data is in use, 4 if it's damaged, and 1 for any
// other failure.
fn main() {
  system.private_file_modes()
  options = cli.read<Options>("story-jump")
  tokens = config.tokens_from_env("TOKENS")
  story = Planner(read_book(options.quests.path()), options.effort)
  folder: Path = options.data?.path() else "data"
  with saved_state.Store = database.open_in(folder, saved_state.Options {}) {
    database.upkeep().run(() => serve(options.listen, tokens, story))
  }
}
