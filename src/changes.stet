// Makes the changes to a paragraph. The style rules only propose changes, and this is the one place
// that carries them out. So it's where speech and stet phrases are protected, and where the list of
// changes is kept.

// The part of the style that a change or a query comes from.
pub type Rule = quotes | spelling | numbers | titles | names | punctuation

// Asks for the submitted bytes from `start` to `end` to be replaced.
pub data Proposal { start: Size, end: Size, now: Text, rule: Rule } where start < end

// `was` is at the offset `from` in the submitted text, and `now` is at `at` in the corrected text.
pub data Change { from: Size, at: Size, was: Text, now: Text, rule: Rule }

// A text with changes made to it.
pub data Rewritten { text: Text, changes: List<Change> }

// Returns the text with the changes undone from last to first, or none if one doesn't fit it.
pub spec fn undo(text: [u8], changes: [Change]) -> [u8]? {
  last = changes.last() else return text
  end = last.at + last.now.size
  if end > text.size or text[last.at..end] != last.now.bytes { return none }
  (try undo(text[..last.at], changes[..changes.size - 1])) + last.was.bytes + text[end..]
}

// Returns the text with the changes made, or none if one doesn't fit it.
spec fn redo(text: [u8], changes: [Change]) -> [u8]? {
  last = changes.last() else return text
  end = last.from + last.was.size
  if end > text.size or text[last.from..end] != last.was.bytes { return none }
  (try redo(text[..last.from], changes[..changes.size - 1])) + last.now.bytes + text[end..]
}

// Whether replacing `was` at `from` by `now` leaves the protected words alone. It has to replace
// something, or it could put a word between two of them.
spec fn spares_protected(is_protected: [Bool], from: Int, was: [u8], now: [u8]) -> Bool {
  (was == "\"".bytes and (now == "“".bytes or now == "”".bytes))
    or (was == "'".bytes and (now == "‘".bytes or now == "’".bytes))
    or (was.size > 0 and every i in 0..is_protected.size {
      if from <= i < from + was.size { not is_protected[i] }
    })
}

// Whether only the listed changes were made, and in protected text they only curl a straight mark.
pub spec fn keeps_protected(
  submitted: [u8],
  is_protected: [Bool],
  text: [u8],
  changes: [Change],
) -> Bool {
  redo(submitted, changes) == text and every change in changes {
    spares_protected(is_protected, change.from, change.was.bytes, change.now.bytes)
  }
}

spec fn is_clear(is_protected: [Bool], proposals: [Proposal], index: Int) -> Bool {
  proposal = proposals.get(index) else return false
  every i in 0..is_protected.size {
    if proposal.start <= i < proposal.end { not is_protected[i] }
  } and every i in 0..index { proposals[i].end <= proposal.start }
}

spec fn is_made(proposal: Proposal, changes: [Change]) -> Bool {
  any change in changes {
    change.from == proposal.start
      and change.from + change.was.size == proposal.end
      and change.now == proposal.now
  }
}

fn is_allowed(submitted: Str, is_protected: [Bool], proposal: Proposal) -> Bool {
  require proposal.end <= submitted.size, is_protected.size == submitted.size
  claim result == spares_protected(
    is_protected,
    proposal.start,
    submitted.bytes[proposal.start..proposal.end],
    proposal.now.bytes,
  )

  was = submitted[proposal.start..proposal.end]
  if was == "\"" and proposal.now is "“" | "”" { return true }
  if was == "'" and proposal.now is "‘" | "’" { return true }
  is_protected[proposal.start..proposal.end].all(is_kept => not is_kept)
}

// Makes each proposed change that spares protected text, unless it overlaps an earlier one that was
// made. `is_protected` says, for each byte, whether it's in speech or a stet phrase.
pub fn apply(submitted: Str, is_protected: [Bool], proposals: [Proposal]) -> Rewritten {
  require is_protected.size == submitted.size
  require proposals.all(proposal => proposal.end <= submitted.size)

  // Undoing the listed changes restores the submitted text exactly.
  claim undo(result.text.bytes, result.changes) == submitted.bytes

  claim keeps_protected(submitted.bytes, is_protected, result.text.bytes, result.changes)

  // A proposal is made if it's clear of protected text, and of the earlier proposals.
  claim every i in 0..proposals.size {
    if is_clear(is_protected, proposals, i) { is_made(proposals[i], result.changes) }
  }

  var text = "", changes = List<Change>(), done: Size = 0
  for index, proposal in proposals {
    invariant done == 0 or any i in 0..index { proposals[i].end == done }

    invariant undo(text.bytes, changes) == submitted.bytes[..done]
    invariant redo(submitted.bytes[..done], changes) == text.bytes

    if proposal.start < done or not is_allowed(submitted, is_protected, proposal) { continue }
    text.add(submitted[done..proposal.start])
    changes.push(Change {
      from: proposal.start,
      at: text.size,
      was: submitted[proposal.start..proposal.end],
      now: proposal.now,
      rule: proposal.rule,
    })

    text.add(proposal.now)
    done = proposal.end
  }

  text.add(submitted[done..])
  Rewritten { text, changes }
}

// Returns where a submitted offset is in the corrected text. An offset inside a change goes to the
// start of that change.
pub fn Rewritten.corrected_offset(self, offset: Size) -> Size {
  count = @changes.partition_point(change => change.from <= offset)
  change = @changes[..count].last() else return offset
  end = change.from + change.was.size
  if offset < end { change.at } else { change.at + change.now.size + (offset - end) }
}
