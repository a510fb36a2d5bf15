// Handles one connection: it reads each command, and sends the reply.
import net
import tasks
import server/listener { Connection }
import ./article { Article }
import ./replies
import ./state { database }

const max_command_size = 1_024
const max_paragraph_size = 64 << 10
const max_article_size = 1 << 20

pub const options: listener.Options = listener.Options {
  idle_timeout: 5m,
  shutdown_timeout: 4s,
  files_per_connection: 0,
  memory_per_connection: 2 << 20,
  limits: tasks.Limits { cpu: :per_slice(10s), memory: 128 << 20 },
}

// The line that ends an article, unless the client chooses another.
const usual_end_mark = "-30-"

type Command = show_sheet(edition: Int?) | correct(end_mark: Text)

// Ends the connection, because whatever the client sends next mustn't be taken for commands.
data Goodbye { reason: Text }

fn parse_command(line: [u8]) -> Command? {
  match (try line.utf8()).words().list() {
    ["SHEET"] => :show_sheet(none)
    ["SHEET", edition] => :show_sheet(try edition.parse_digits(10))
    ["COPY"] => :correct(usual_end_mark)
    ["COPY", end_mark] => :correct(end_mark)
    else => none
  }
}

pub fn handle_connection(edit connection: Connection) {
  loop {
    connection.mark_idle()  // A shutdown doesn't wait for a connection that is between requests.
    run_next_command(edit connection) catch Goodbye(goodbye) {
      return send(edit connection, "BYE {goodbye.reason}\n")
    }
  }
}

fn run_next_command(edit connection: Connection) {
  line = connection.read_line(max_command_size)
  command = parse_command(line) else fail Goodbye { reason: "that isn't a command" }
  match command {
    :show_sheet(edition) => send(edit connection, show_sheet(edition))
    :correct(end_mark) => correct_article(edit connection, end_mark)
  }
}

// A client may send a whole article before it reads anything, so this reads on as it sends.
fn send(edit connection: Connection, reply: Str) {
  connection.send_while_reading(reply, max_article_size + max_paragraph_size)
}

// Returns the next line with its line ending, or none if it's the end mark.
fn read_text_line(edit connection: Connection, end_mark: Str) -> Text? {
  bytes = connection.read_line(max_paragraph_size)
  line = bytes.utf8() else fail Goodbye { reason: "that line isn't UTF-8" }
  if line == end_mark { return none }
  if connection.had_crlf { "{line}\r\n" } else { "{line}\n" }
}

fn show_sheet(edition: Int?) -> Text {
  state = database.state()
  number = edition else state.latest()
  replies.sheet(number, state.text_of(number) else return "ERR there's no edition {number}\n")
}

// Sends each paragraph back as soon as the blank line after it arrives.
fn correct_article(edit connection: Connection, end_mark: Str) {
  (edition, style) = database.state().sheet_in_force()
  var article = Article(style), paragraph = "", has_words = false, article_size = 0
  while read_text_line(edit connection, end_mark) is some(line) {
    paragraph.add(line)
    article_size += line.size
    if paragraph.size > max_paragraph_size { fail Goodbye { reason: "that paragraph is too long" } }
    if article_size > max_article_size { fail Goodbye { reason: "that article is too long" } }

    if not line.is_blank() {
      has_words = true
    } else if has_words {
      send(edit connection, replies.paragraph(article.correct(paragraph, is_last: false)))
      connection.mark_idle()
      paragraph.clear()
      has_words = false
    }
  }

  last = article.correct(paragraph, is_last: true)
  is_empty = last.text.is_empty() and last.queries.is_empty()
  reply = if is_empty { "" } else { replies.paragraph(last) }
  send(edit connection, "{reply}OK edition {edition}\n")
}

// The listener calls this whenever a connection ends, unless handle_connection returned normally.
pub fn send_goodbye(socket: net.Conn, reason: listener.EndReason) {
  match reason {
    :full => _ = Net.write(socket, "BYE the server is full\n")
    :draining => _ = Net.write(socket, "BYE the server is shutting down\n")
    :idle => _ = Net.write(socket, "BYE nothing arrived for too long\n")
    :too_long => _ = Net.write(socket, "BYE that line is too long\n")
    :stopped(_) | :closed | :aborted => {}
  }
}
