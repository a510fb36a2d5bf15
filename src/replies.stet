// Writes the server's replies. README.md describes them.
import json { quote }
import ./article { Corrected }
import ./state { Refusal }

pub fn ok(edition: Int) -> Text { "OK edition {edition}\n" }

pub fn listing(lines: [Str], edition: Int) -> Text {
  lines.map(line => "| {line}\n").join("") + ok(edition)
}

pub fn refusal(reason: Refusal) -> Text {
  match reason {
    :out_of_date(latest) => "ERR the edition in force is {latest}\n"
    :bad_sheet(bad) => "ERR line {bad.line_number}: {bad.problem}\n"
  }
}

pub fn paragraph(corrected: Corrected) -> Text {
  var reply = "TEXT {quote(corrected.text)}\n"
  for change in corrected.changes {
    reply.add("CHANGE {change.at} {change.rule.name} {quote(change.was)} {quote(change.now)}\n")
  }

  for query in corrected.queries {
    reply.add("QUERY {query.at} {query.rule.name} {quote(query.about)} {quote(query.question)}\n")
  }

  reply
}
