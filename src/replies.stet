// Writes the server's replies. README.md describes them.
import json { quote }
import ./article { Corrected }
import ./changes { Change }
import ./client { Edit, Line }
import ./sheet { BadLine }
import ./state { Refusal }
import ./suggestions { Query }

part proofs/replies

pub fn ok(edition: Int) -> Text {
  claim client.restored(result.bytes) == some([])

  "OK edition {edition}\n"
}

// Ends the reply to an article.
pub fn ending(unused_phrases: [Text], edition: Int) -> Text {
  claim client.restored(result.bytes) == some([])

  var reply = ""
  for phrase in unused_phrases {
    line = unused_line(phrase)
    proof client.replies_join(reply.bytes, line.bytes)
    reply.add(line)
  }

  reply + ok(edition)
}

pub fn listing(lines: [Str], edition: Int) -> Text {
  lines.map(line => "| {line}\n").join("") + ok(edition)
}

pub fn refusal(reason: Refusal) -> Text {
  match reason {
    :out_of_date(latest) => "ERR the edition in force is {latest}\n"
    :bad_sheet(bad) => mistake(bad)
  }
}

pub fn mistake(bad: BadLine) -> Text { "ERR line {bad.line_number}: {bad.problem}\n" }

pub fn paragraph(corrected: Corrected) -> Text {
  // A client can read these lines, and undo the paragraph from them alone.
  claim if changes.undo(corrected.text.bytes, corrected.changes) is some(submitted) {
    client.restored(result.bytes) == some(submitted)
  }

  var reply = text_line(corrected.text)
  for index, change in corrected.changes {
    invariant lists(reply.bytes, corrected.text.bytes, corrected.changes[..index])

    line = change_line(change)
    reply.add(line)
  }

  proof list_restores(reply.bytes, corrected.text.bytes, corrected.changes)
  for query in corrected.queries {
    line = query_line(query)
    proof client.replies_join(reply.bytes, line.bytes)
    reply.add(line)
  }

  reply
}

fn text_line(text: Str) -> Text {
  claim client.read_lines(result.bytes) == some([Line.text(text.bytes)])

  proof text_line_reads(text.bytes)
  "TEXT {quote(text)}\n"
}

fn change_line(change: Change) -> Text {
  claim client.read_lines(result.bytes) == some([Line.change(edit_for(change))])

  proof change_line_reads(change.at, change.rule.name.bytes, change.was.bytes, change.now.bytes)
  "CHANGE {change.at} {change.rule.name} {quote(change.was)} {quote(change.now)}\n"
}

fn query_line(query: Query) -> Text {
  claim client.restored(result.bytes) == some([])

  fields = "{query.at} {query.rule.name} {quote(query.about)} {quote(query.question)}"
  proof other_line_reads("QUERY".bytes, fields.bytes)
  "QUERY {fields}\n"
}

fn unused_line(phrase: Str) -> Text {
  claim client.restored(result.bytes) == some([])

  "UNUSED {quote(phrase)}\n"
}
