// Why a client reads each line of a reply as it was meant.
part of replies

spec fn edit_for(change: Change) -> Edit {
  Edit { at: change.at, was: change.was.bytes, now: change.now.bytes }
}

spec fn lines_for(text: [u8], made: [Change]) -> [Line] {
  last = made.last() else return [Line.text(text)]
  lines_for(text, made[..made.size - 1]) + [Line.change(edit_for(last))]
}

spec fn edits_for(made: [Change]) -> [Edit] {
  claim result.size == made.size

  last = made.last() else return []
  edits_for(made[..made.size - 1]) + [edit_for(last)]
}

proof fn one_line_reads(line: [u8]) {
  require not line.has('\n')
  claim if client.read_line(line) is some(meant) {
    client.read_lines(line + ['\n']) == some([meant])
  }
}

proof fn string_reads(string: [u8], rest: [u8]) {
  claim client.read_string(json.quoted(string) + rest) == some((string, rest))

  json.quote_round_trip([], string, rest)
}

proof fn other_line_reads(word: [u8], fields: [u8]) {
  require word == "QUERY".bytes or word == "OK".bytes, not fields.has('\n')
  claim client.restored(word + [' '] + fields + ['\n']) == some([])
}

proof fn text_line_reads(text: [u8]) {
  claim client.read_lines("TEXT ".bytes + json.quoted(text) + ['\n']) == some([Line.text(text)])

  string_reads(text, [])
}

spec fn edit_fields(at: Int, rule: [u8], was: [u8], now: [u8]) -> [u8] {
  signed_decimal(at) + [' '] + (rule + [' '] + (json.quoted(was) + ([' '] + json.quoted(now))))
}

proof fn edit_reads(at: Int, rule: [u8], was: [u8], now: [u8]) {
  require not rule.has(' ')
  claim client.read_edit(edit_fields(at, rule, was, now)) == some(Edit { at, was, now })

  string_reads(was, [' '] + json.quoted(now))
  string_reads(now, [])
}

proof fn change_line_reads(at: Int, rule: [u8], was: [u8], now: [u8]) {
  require not rule.has(' '), not rule.has('\n')
  claim client.read_lines("CHANGE ".bytes + edit_fields(at, rule, was, now) + ['\n'])
    == some([Line.change(Edit { at, was, now })])

  fields = edit_fields(at, rule, was, now)
  edit_reads(at, rule, was, now)
  one_line_reads("CHANGE".bytes + [' '] + fields)
}

proof fn lines_restore(text: [u8], made: [Change], later: [Edit]) {
  decreases made.size
  claim client.restore(lines_for(text, made), later) == client.undo(text, edits_for(made) + later)

  if made.last() is some(last) {
    lines_restore(text, made[..made.size - 1], [edit_for(last)] + later)
  }
}

// The client's way to undo a paragraph gives what `changes.undo` does, whatever follows the text.
proof fn undo_agrees(text: [u8], made: [Change], rest: [u8]) {
  decreases made.size
  claim if changes.undo(text, made) is some(submitted) {
    client.undo(text + rest, edits_for(made)) == some(submitted + rest)
  }

  if made.last() is some(last) and last.at + last.now.size <= text.size {
    after = last.was.bytes + text[last.at + last.now.size..] + rest
    undo_agrees(text[..last.at], made[..made.size - 1], after)
  }
}

// Whether a reply reads as this text and these changes.
spec fn lists(reply: [u8], text: [u8], made: [Change]) -> Bool {
  opaque
  client.read_lines(reply) == some(lines_for(text, made))
}

proof fn list_restores(reply: [u8], text: [u8], made: [Change]) {
  require lists(reply, text, made)
  claim if changes.undo(text, made) is some(submitted) { client.restored(reply) == some(submitted) }

  lines_restore(text, made, [])
  undo_agrees(text, made, [])
}
