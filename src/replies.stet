// Writes the server's replies. README.md describes them.
import json { quote }
import ./article { Corrected }

pub fn sheet(number: Int, text: Str) -> Text {
  "{text.lines().map(line => "| {line}\n").join("")}OK edition {number}\n"
}

pub fn paragraph(corrected: Corrected) -> Text {
  var reply = "TEXT {quote(corrected.text)}\n"
  for change in corrected.changes {
    reply.add("CHANGE {change.at} {change.rule.name} {quote(change.was)} {quote(change.now)}\n")
  }

  for query in corrected.queries {
    reply.add("QUERY {query.at} {query.rule.name} {quote(query.about)} {quote(query.question)}\n")
  }

  reply
}
