// Handles one connection: it reads each command, and sends the reply.
import error
import net
import tasks
import server/auth_throttle
import server/config
import server/listener { Connection }
import server/rules
import server/saved_state
import ./answers { Answers }
import ./article { Article }
import ./client
import ./replies
import ./state { database, Edition, Refusal, State }

const max_command_size = 1_024
const max_paragraph_size = 64 << 10
const max_article_size = 1 << 20
const max_sheet_size = 256 << 10

pub const options: listener.Options = listener.Options {
  idle_timeout: 5m,
  shutdown_timeout: 4s,
  files_per_connection: 0,
  memory_per_connection: 2 << 20,
  limits: tasks.Limits { cpu: :per_slice(10s), memory: 128 << 20 },
}

// The line that ends a sheet or answers, and an article unless the client chooses another.
const usual_end_mark = "-30-"

type Command =
  | correct(end_mark: Text)
  | answer
  | show_sheet(edition: Int?)
  | show_history
  | sign_in(token: Text)
  | revise(based_on: Int)

// Ends the connection, because whatever the client sends next mustn't be taken for commands.
data Goodbye { reason: Text }

fn parse_command(line: [u8]) -> Command? {
  match (try line.utf8()).words().list() {
    ["SHEET"] => :show_sheet(none)
    ["SHEET", edition] => :show_sheet(try edition.parse_digits(10))
    ["COPY"] => :correct(usual_end_mark)
    ["COPY", end_mark] => :correct(end_mark)
    ["ANSWERS"] => :answer
    ["HISTORY"] => :show_history
    ["EDITOR", token] => :sign_in(token)
    ["REVISE", based_on] => :revise(try based_on.parse_digits(10))
    else => none
  }
}

pub fn handle_connection(edit connection: Connection, editors: config.Tokens) {
  // Only an editor revises the sheet, and the revision has the name that goes with their token.
  claim before revise(editor_name, _, _) {
    any auth_throttle.verify_token_text returned outcome {
      outcome is :valid(name) and name == editor_name
    }
  }

  var editor: Text? = none, pending = Answers()
  loop {
    connection.mark_idle()  // A shutdown doesn't wait for a connection that is between requests.
    run_next_command(edit connection, edit editor, edit pending, editors) catch Goodbye(goodbye) {
      return send(edit connection, "BYE {goodbye.reason}\n")
    }
  }
}

// `editor` is who has signed in on this connection, and `pending` has the answers for its next
// article.
fn run_next_command(
  edit connection: Connection,
  edit editor: Text?,
  edit pending: Answers,
  editors: config.Tokens,
) {
  // An article gets the answers that were waiting on its connection, and they're then gone.
  claim before correct_article(_, _, given) { identical(given, old pending) }
  claim if correct_article called { pending.is_empty() }

  // The only answers that can be left waiting are those that this connection has just sent.
  claim pending.is_empty()
    or identical(pending, old pending)
    or any answers.parse returned parsed { identical(pending, parsed) }

  line = connection.read_line(max_command_size)
  command = parse_command(line) else fail Goodbye { reason: "that isn't a command" }
  match command {
    :show_sheet(edition) => send(edit connection, show_sheet(edition))
    :correct(end_mark) =>
      _ = correct_article(edit connection, end_mark, replace(edit pending, Answers()))
    :answer => {
      pending = Answers()
      text = read_rules(edit connection, "that list of answers")
      pending = answers.parse(text) catch bad { return send(edit connection, replies.mistake(bad)) }
      send(edit connection, replies.ok(database.state().latest()))
    }
    :show_history => send(edit connection, show_history())
    :sign_in(token) => {
      editor = identify(connection.socket, token, editors)
      send(edit connection, replies.ok(database.state().latest()))
    }
    :revise(based_on) => {
      name = editor else fail Goodbye { reason: "only an editor can revise the sheet" }
      text = read_rules(edit connection, "that sheet")
      send(edit connection, revise(name, based_on, text))
    }
  }
}

// A client may send a whole article before it reads anything, so this reads on as it sends.
fn send(edit connection: Connection, reply: Str) {
  claim connection.consumed == old connection.consumed
  claim connection.had_crlf == old connection.had_crlf

  connection.send_while_reading(reply, max_article_size + max_paragraph_size)
}

// Returns the next line with its line ending, or none if it's the end mark.
fn read_text_line(edit connection: Connection, end_mark: Str) -> Text? {
  claim if succeeds {
    connection.consumed
      == old connection.consumed
        + if result is some(line) {
          line.bytes
        } else {
          end_mark.bytes + listener.line_ending(connection.had_crlf)
        }
  }

  bytes = connection.read_line(max_paragraph_size) catch :closed {
    fail Goodbye { reason: "the text stopped before a line with its end mark" }
  }

  line = bytes.utf8() else fail Goodbye { reason: "that line isn't UTF-8" }
  if line == end_mark { return none }
  if connection.had_crlf { "{line}\r\n" } else { "{line}\n" }
}

fn show_sheet(edition: Int?) -> Text {
  state = database.state()
  number = edition else state.latest()
  text = state.text_of(number) else return "ERR there's no edition {number}\n"
  replies.listing(text.lines(), number)
}

fn show_history() -> Text {
  state = database.state()
  history = state.history()
  replies.listing(history.map(line => line[..]), state.latest())
}

fn identify(socket: net.Conn, token: Str, editors: config.Tokens) -> Text {
  match auth_throttle.verify_token_text(socket, token, editors) {
    :valid(name) => name
    :invalid => fail Goodbye { reason: "that isn't an editor's token" }
    :try_later => fail Goodbye { reason: "too many wrong tokens, so try later" }
  }
}

// Reads a sheet or answers. `subject` is what to call them if they're too long.
fn read_rules(edit connection: Connection, subject: Str) -> Text {
  var text = ""
  while read_text_line(edit connection, usual_end_mark) is some(line) {
    text.add(line)
    if text.size > max_sheet_size { fail Goodbye { reason: "{subject} is too long" } }
  }

  text
}

// Replies once the new edition is on disk.
fn revise(editor: Str, based_on: Int, text: Str) -> Text {
  // The state is asked about just this revision, and an OK means that the store took it.
  claim before State.revise(_, named, edition) {
    named == based_on and edition.text == text and edition.editor == editor
  }

  claim before replies.ok(_) { saved_state.Database.change returned _ }

  number = database.change(rules.no_caller(), (state, tx) => state.revise(based_on, Edition {
    editor,
    saved_at: tx.now,
    text,
  })) catch e {
    match e {
      Refusal(reason) => return replies.refusal(reason)
      error.Error(failure) => {
        Log.line("can't save a revision: {failure}")
        if failure.had_no_effect() { return "ERR the sheet couldn't be saved, so try later\n" }
        return "ERR the sheet may not have been saved, so check HISTORY\n"
      }
    }
  }

  replies.ok(number)
}

// All that has been sent in reply to one article, so that a claim can describe it.
type Sent = ProofOnly<List<u8>>

fn send_part(edit connection: Connection, part: Str, edit sent: Sent) {
  claim if succeeds {
    sent == old sent + part.bytes and Connection.send_while_reading.calls.size == 1
  }

  claim before Connection.send_while_reading(_, bytes, _) { bytes == part.bytes }
  claim connection.consumed == old connection.consumed
  claim connection.had_crlf == old connection.had_crlf

  send(edit connection, part)
  sent = proof_only(sent + part.bytes)
}

// Sends each paragraph back as soon as the blank line after it arrives.
fn correct_article(edit connection: Connection, end_mark: Str, given: Answers) -> Sent {
  // Undoing the whole reply gives a client each byte that it sent before the end mark.
  claim if succeeds {
    client.restored(result) is some(submitted)
      and connection.consumed
        == old connection.consumed
          + submitted
          + end_mark.bytes
          + listener.line_ending(connection.had_crlf)
  }

  claim never uses Connection.send_while_reading except [send_part]
  claim never uses Connection.send except [send_part]

  // Each paragraph in the reply comes from the one Article, which has one sheet, and remembers the
  // open quotations and the people.
  claim Article.new.calls.size <= 1
  claim before Article.new(_, answered) { identical(answered, given) }
  claim before replies.paragraph(listed) {
    last Article.correct returned corrected and identical(corrected, listed)
  }

  (edition, style) = database.state().sheet_in_force()
  var article = Article(style, given), paragraph = "", has_words = false, article_size = 0
  var sent: Sent = proof_only([])
  loop {
    invariant client.restored(sent) is some(done)
      and connection.consumed == old connection.consumed + done + paragraph.bytes

    line = read_text_line(edit connection, end_mark) else break
    paragraph.add(line)
    article_size += line.size
    if paragraph.size > max_paragraph_size { fail Goodbye { reason: "that paragraph is too long" } }
    if article_size > max_article_size { fail Goodbye { reason: "that article is too long" } }

    if not line.is_blank() {
      has_words = true
    } else if has_words {
      reply = replies.paragraph(article.correct(paragraph, is_last: false))
      proof client.replies_join(sent, reply.bytes)
      send_part(edit connection, reply, edit sent)
      connection.mark_idle()
      paragraph.clear()
      has_words = false
    }
  }

  last = article.correct(paragraph, is_last: true)
  is_empty = paragraph.is_empty() and last.queries.is_empty()
  reply = if is_empty { "" } else { replies.paragraph(last) }
  ending = replies.ending(article.unused_phrases(), edition)
  proof client.replies_join(reply.bytes, ending.bytes)
  proof client.replies_join(sent, reply.bytes + ending.bytes)
  send_part(edit connection, reply + ending, edit sent)
  sent
}

// The listener calls this whenever a connection ends, unless handle_connection returned normally.
pub fn send_goodbye(socket: net.Conn, reason: listener.EndReason) {
  match reason {
    :full => _ = Net.write(socket, "BYE the server is full\n")
    :draining => _ = Net.write(socket, "BYE the server is shutting down\n")
    :idle => _ = Net.write(socket, "BYE nothing arrived for too long\n")
    :too_long => _ = Net.write(socket, "BYE that line is too long\n")
    :stopped(_) | :closed | :aborted => {}
  }
}
