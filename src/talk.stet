// Handles one tablet's connection. A write gets its reply only once it's safely on disk.
import error
import net
import server/auth_throttle
import server/config
import server/listener
import server/rules
import ./bridge { Bridge }
import ./listings
import ./names { Name }
import ./page { Page }
import ./protocol { Request }
import ./rejection { Rejection }
import ./state { database, State }

const max_line_size = 4_096

pub const options: listener.Options = listener.Options {
  request_read_timeout: 30s,
  shutdown_timeout: 4s,
}

pub fn handle_connection(
  edit connection: listener.Connection,
  bridge: Bridge,
  tokens: config.Tokens,
) {
  inspector = sign_in(edit connection, tokens) else return
  connection.send("OK {inspector} {database.state().inspection}\n")

  // An inspector may draw nothing for hours. TCP keepalive drops a tablet that has gone.
  connection.idle_timeout = forever
  loop {
    connection.mark_idle()  // A shutdown doesn't wait for a connection that is between requests.
    line = connection.read_line(max_line_size)
    reply = respond(bridge, inspector, protocol.parse(line)) catch e {
      match e {
        // The client may be speaking another protocol, so its later lines mustn't run as commands.
        Rejection(:unknown) => return connection.send("ERR unknown\n")
        Rejection(reason) => "ERR {reason.name}"
        error.Error(failure) => {
          Log.line("can't save a change: {failure}")
          return connection.send("ERR down\n")
        }
      }
    }

    connection.send("{reply}\n")
  }
}

// Reads the first line, and returns the inspector's name. Otherwise it tells the client why not.
fn sign_in(edit connection: listener.Connection, tokens: config.Tokens) -> Name? {
  connection.mark_idle()
  line = connection.read_line(max_line_size).utf8_lossy()
  token = line.strip_prefix("HELLO ") else {
    connection.send("ERR hello\n")
    return none
  }

  match auth_throttle.verify_token_text(connection.socket, token, tokens) {
    :valid(name) => return Name.of(name) else panic("the names were checked at startup")
    :invalid => connection.send("ERR token\n")
    :try_later => connection.send("ERR busy\n")
  }

  none
}

fn respond(bridge: Bridge, inspector: Name, request: Request) -> Text {
  match request {
    :record(inspection, label, entry) =>
      change(state => state.record(bridge, (inspection, inspector, label), entry))
    :withdraw(inspection, label) => change(state => state.withdraw((inspection, inspector, label)))
    :close(inspection) => change(state => state.close(bridge, inspection, inspector))
    :entries(inspection) => {
      labeled = database.state().entries_by(inspection, inspector)
      listing(labeled.map(((label, entry)) => listings.describe_entry(inspection, label, entry)))
    }
    :sheet => listing(Page(bridge, database.state().sheet(bridge)).all_lines())
    :bridge => listing(listings.describe_bridge(bridge))
  }
}

fn listing(lines: [Text]) -> Text {
  var reply = "OK {lines.size}"
  for line in lines { reply.add("\n{line}") }
  reply
}

// Saves a change, and returns the reply, which names the first revision that's sure to show it.
fn change(apply: pure fn(edit State) fails Rejection uses nothing) -> Text {
  revision = database.change(rules.no_caller(), (state, _) => {
    apply(edit state)
    state.revision
  })

  "OK {revision}"
}

pub fn send_goodbye(socket: net.Conn, reason: listener.EndReason) {
  match reason {
    :full => _ = Net.write(socket, "ERR busy\n")
    :too_long => _ = Net.write(socket, "ERR long\n")
    :draining | :idle | :stopped(_) | :closed | :aborted => {}
  }
}
