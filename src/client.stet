// What a client does to undo an article's changes, as README.md tells it to. The claims use this to
// say what a reply means, so it's written without any of the code that writes one.
import json
import json/grammar

pub spec data Edit { at: Int, was: [u8], now: [u8] }

// Undoing has no use for a query, an unused phrase, or the OK at the end.
pub spec type Line = text([u8]) | change(Edit) | other

// Reads a JSON string from the front, and also returns what follows it.
pub spec fn read_string(input: [u8]) -> ([u8], [u8])? {
  end = grammar.value_end(input, 0)
  if not 0 <= end <= input.size { return none }
  (try json.text_at(input, 0), input[end..])
}

// Reads: offset rule "was" "now"
pub spec fn read_edit(fields: [u8]) -> Edit? {
  (offset, after_offset) = fields.cut(' ')
  (_rule, strings) = (try after_offset).cut(' ')
  (was, after_was) = try read_string(try strings)
  (now, rest) = try read_string(try after_was.strip_prefix(" "))
  if rest.size > 0 { return none }
  Edit { at: try parsed_int(offset), was, now }
}

pub spec fn read_line(line: [u8]) -> Line? {
  (word, fields) = line.cut(' ')
  if word == "QUERY".bytes or word == "UNUSED".bytes or word == "OK".bytes { return Line.other }
  if word == "CHANGE".bytes { return Line.change(try read_edit(try fields)) }
  (text, rest) = try read_string(try fields)
  if word == "TEXT".bytes and rest.size == 0 { Line.text(text) } else { none }
}

pub spec fn read_lines(reply: [u8]) -> [Line]? {
  decreases reply.size

  if reply.size == 0 { return [] }
  (line, rest) = reply.cut('\n')
  [try read_line(line)] + try read_lines(try rest)
}

// Goes from the last change to the first, and replaces `now` at the offset by `was`.
pub spec fn undo(text: [u8], edits: [Edit]) -> [u8]? {
  decreases edits.size

  last = edits.last() else return text
  end = last.at + last.now.size
  if last.at < 0 or end > text.size or text[last.at..end] != last.now { return none }
  undo(text[..last.at] + last.was + text[end..], edits[..edits.size - 1])
}

// Joins the paragraphs, with their changes undone. `later` has the changes that follow these lines.
pub spec fn restore(lines: [Line], later: [Edit]) -> [u8]? {
  decreases lines.size

  last = lines.last() else return if later.size == 0 { [] } else { none }
  earlier = lines[..lines.size - 1]
  match last {
    :text(text) => (try restore(earlier, [])) + try undo(text, later)
    :change(change) => restore(earlier, [change] + later)
    :other => restore(earlier, later)
  }
}

// Returns the copy that a client gets by undoing a reply, or none if it can't read or undo it.
pub spec fn restored(reply: [u8]) -> [u8]? { restore(try read_lines(reply), []) }

// Replies that follow one another are undone to their copy, joined.
pub proof fn replies_join(first: [u8], second: [u8]) {
  claim if restored(first) is some(start) and restored(second) is some(end) {
    restored(first + second) == some(start + end)
  }

  lines_join(first, second)
  if read_lines(first) is some(earlier) and read_lines(second) is some(lines) {
    paragraphs_join(earlier, lines, [])
  }
}

pub proof fn lines_join(first: [u8], second: [u8]) {
  decreases first.size
  claim if read_lines(first) is some(start) and read_lines(second) is some(end) {
    read_lines(first + second) == some(start + end)
  }

  (line, after) = first.cut('\n')
  if after is some(rest) { lines_join(rest, second) }
}

proof fn paragraphs_join(earlier: [Line], lines: [Line], later: [Edit]) {
  decreases lines.size
  claim if restore(earlier, []) is some(start) and restore(lines, later) is some(end) {
    restore(earlier + lines, later) == some(start + end)
  }

  if lines.last() is some(last) {
    rest = lines[..lines.size - 1]
    paragraphs_join(earlier, rest, [])
    paragraphs_join(earlier, rest, later)
    if last is :change(change) { paragraphs_join(earlier, rest, [change] + later) }
  }
}
