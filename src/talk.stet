// Handles one connection: it reads each command, and sends the reply.
import net
import tasks
import server/listener
import ./state { database }

const max_command_size = 1_024

pub const options: listener.Options = listener.Options {
  idle_timeout: 5m,
  shutdown_timeout: 4s,
  files_per_connection: 0,
}

type Command = show_sheet(edition: Int?)

fn parse_command(line: [u8]) -> Command? {
  match (try line.utf8()).words().list() {
    ["SHEET"] => :show_sheet(none)
    ["SHEET", edition] => :show_sheet(try edition.parse_digits(10))
    else => none
  }
}

pub fn handle_connection(edit connection: listener.Connection) {
  loop {
    connection.mark_idle()  // A shutdown doesn't wait for a connection that is between requests.
    line = connection.read_line(max_command_size)

    // A bad line closes the connection, since the client may be speaking some other protocol.
    command = parse_command(line) else return connection.send("BYE that isn't a command\n")
    match command {
      :show_sheet(edition) => connection.send(show_sheet(edition))
    }
  }
}

fn show_sheet(edition: Int?) -> Text {
  state = database.state()
  number = edition else state.latest()
  text = state.text_of(number) else return "ERR there's no edition {number}\n"
  "{text.lines().map(line => "| {line}\n").join("")}OK edition {number}\n"
}

// The listener calls this whenever a connection ends, unless handle_connection returned normally.
pub fn send_goodbye(socket: net.Conn, reason: listener.EndReason) {
  match reason {
    :full => _ = Net.write(socket, "BYE the server is full\n")
    :draining => _ = Net.write(socket, "BYE the server is shutting down\n")
    :idle => _ = Net.write(socket, "BYE nothing arrived for too long\n")
    :too_long => _ = Net.write(socket, "BYE that line is too long\n")
    :stopped(_) | :closed | :aborted => {}
  }
}
