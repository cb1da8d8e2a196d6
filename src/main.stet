// sheet --listen HOST:PORT --bridge FILE [--data DIR]
//
// Merges inspectors' markings on one bridge. The setting TOKENS holds each inspector's name and
// token. README.md describes the protocol.

import cli
import net
import settings
import system
import tasks
import server/config
import server/listener
import server/saved_state
import ./bridge { Bridge }
import ./bridge_file { BridgeFile, Mistake }
import ./mirror { Mirror }
import ./names { Name }
import ./state { database }
import ./talk

data Options is cli.Cli {
  listen: net.Address,  // where tablets connect
  bridge: cli.File,     // the JSON file that describes the bridge
  data: cli.File?,      // the folder that holds the inspections (data by default)
}

fn read_tokens() -> config.Tokens {
  tokens = config.tokens_from_env("TOKENS")
  for name in tokens.names() {
    if Name.of(name) is none { fail settings.invalid("TOKENS", "{name} isn't a valid name") }
  }

  tokens
}

fn bad_bridge(mistake: Mistake) -> settings.Invalid {
  settings.invalid("--bridge", "{mistake.reason}")
}

fn run_listener(address: net.Address, bridge: Bridge, tokens: config.Tokens) {
  has_listened = listener.serve(
    address.host,
    address.port,
    talk.options,
    port => Console.line("listening on {address.line_with_port(port)}"),
    connection => talk.handle_connection(edit connection, bridge, tokens),
    talk.send_goodbye,
    background: () => mirror.keep_current(bridge),
  )
  if not has_listened { tasks.quit(1) }
}

// The exit code is 2 for a bad setting, 3 if the data is in use, 4 if it's damaged, and 1 for any
// other failure.
fn main() {
  system.private_file_modes()  // so that this machine's other users can't read what it saves
  options = cli.read<Options>("sheet")
  tokens = read_tokens()
  file = settings.json_file<BridgeFile>(options.bridge.path())
  bridge = Bridge(file) catch mistake { fail bad_bridge(mistake) }
  if not bridge.leads.any(lead => tokens.has(lead)) {
    fail bad_bridge(Mistake { reason: "no lead has a token, so nobody could close an inspection" })
  }

  data: Path = options.data?.path() else "data"
  with saved_state.Store = database.open_in(data, saved_state.Options {}) {
    database.state().check_fits(bridge) catch mistake { fail bad_bridge(mistake) }
    with Mirror = mirror.new(bridge) {
      database.upkeep().run(() => run_listener(options.listen, bridge, tokens))
    }
  }
}
