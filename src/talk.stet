// Handles one tablet's connection. A write gets its reply only once it's safely on disk.
import error
import net
import server/auth_throttle
import server/config
import server/listener
import server/rules
import ./bridge { Bridge }
import ./listings
import ./mirror { Mirror }
import ./names { Name }
import ./page { Page }
import ./protocol { Request, Write }
import ./rejection { Rejection }
import ./state { database }

const max_line_size = 4_096

pub const options: listener.Options = listener.Options {
  request_read_timeout: 30s,
  shutdown_timeout: 4s,
}

type Session {
  inspector: Name,
  watched: Frozen<Page>? = none,  // After WATCH, the page that the tablet has.
}

pub fn handle_connection(
  edit connection: listener.Connection,
  bridge: Bridge,
  tokens: config.Tokens,
) {
  inspector = sign_in(edit connection, tokens) else return
  connection.send("OK {inspector} {database.state().inspection}\n")

  // An inspector may draw nothing for hours. TCP keepalive drops a tablet that has gone.
  connection.idle_timeout = forever
  var session = Session { inspector }
  loop {
    line = session.next_line(edit connection)
    session.respond(edit connection, bridge, protocol.parse(line)) catch e {
      match e {
        // The client may be speaking another protocol, so its later lines mustn't run as commands.
        Rejection(:unknown) => return connection.send("ERR unknown\n")
        Rejection(reason) => connection.send("ERR {reason.name}\n")
        error.Error(failure) => {
          Log.line("can't save a change: {failure}")
          return connection.send("ERR down\n")
        }
        listener.EndReason(reason) => fail reason
      }
    }
  }
}

// Reads the first line, and returns the inspector's name. Otherwise it tells the client why not.
fn sign_in(edit connection: listener.Connection, tokens: config.Tokens) -> Name? {
  connection.mark_idle()
  line = connection.read_line(max_line_size).utf8_lossy()
  token = line.strip_prefix("HELLO ") else {
    connection.send("ERR hello\n")
    return none
  }

  match auth_throttle.verify_token_text(connection.socket, token, tokens) {
    :valid(name) => return Name.of(name) else panic("the names were checked at startup")
    :invalid => connection.send("ERR token\n")
    :try_later => connection.send("ERR busy\n")
  }

  none
}

// Waits for a request, and meanwhile keeps a watching tablet up to date. One that falls behind
// skips ahead, so nothing piles up for it.
fn Session.next_line(edit self, edit connection: listener.Connection) -> List<u8> {
  loop {
    if @watched is not none { @send_update(edit connection, Mirror.page()) }
    connection.mark_idle()  // A shutdown doesn't wait for a connection that is between requests.
    shown = @watched?.revision else return connection.read_line(max_line_size)
    return connection.read_line_or(max_line_size, mirror.redrawn, () => Mirror.revision() > shown)
      else continue
  }
}

fn Session.send_update(edit self, edit connection: listener.Connection, page: Frozen<Page>) {
  shown = @watched else return
  if page.revision == shown.revision { return }
  connection.reserve_memory(2 * (page.byte_count + shown.byte_count))
  connection.send(listing("UPDATE", page.changes_since(shown)))
  @watched = page
}

fn Session.respond(
  edit self,
  edit connection: listener.Connection,
  bridge: Bridge,
  request: Request,
) {
  match request {
    :write(write) => connection.send("OK {save(bridge, @inspector, write)}\n")
    :entries(inspection) => {
      labeled = database.state().entries_by(inspection, @inspector)
      lines = labeled.map(((label, entry)) => listings.describe_entry(inspection, label, entry))
      connection.send(listing("OK", lines))
    }
    :bridge => connection.send(listing("OK", listings.describe_bridge(bridge)))
    :sheet => _ = @send_sheet(edit connection)
    :watch => @watched = @send_sheet(edit connection)
  }
}

// Returns a revision that has this write, once it's on disk.
fn save(bridge: Bridge, inspector: Name, write: Write) -> Int {
  database.change(rules.no_caller(), (state, _) => {
    state.apply(bridge, inspector, write)
    state.revision
  })
}

// Returns the page that it sent.
fn Session.send_sheet(edit self, edit connection: listener.Connection) -> Frozen<Page> {
  connection.flush()
  page = mirror.current_page() else fail listener.EndReason.aborted

  // A watching tablet may or may not replace its copy with this listing, so they have to agree.
  @send_update(edit connection, page)
  connection.reserve_memory(2 * page.byte_count)
  connection.send(listing("OK", page.all_lines()))
  page
}

fn listing(heading: Str, lines: [Text]) -> Text {
  var text = "{heading} {lines.size}\n"
  for line in lines { text.add("{line}\n") }
  text
}

pub fn send_goodbye(socket: net.Conn, reason: listener.EndReason) {
  match reason {
    :full => _ = Net.write(socket, "ERR busy\n")
    :too_long => _ = Net.write(socket, "ERR long\n")
    :draining | :idle | :stopped(_) | :closed | :aborted => {}
  }
}
