fn proposal(start: Size, end: Size, now: Str) -> Proposal {
  Proposal { start, end, now, rule: :spelling }
}

// In `protected`, a ^ is under each byte that's in speech or a stet phrase.
fn applied(submitted: Str, protected: Str, proposals: [Proposal]) -> Rewritten {
  apply(submitted, protected.bytes.map(byte => byte == '^'), proposals)
}

test "changes are made and listed with their places in both texts" {
  rewritten = applied("3 or 12", "       ", [proposal(0, 1, "three"), proposal(5, 7, "twelve")])
  expect rewritten.text == "three or twelve"
  expect rewritten.changes == [
    Change { from: 0, at: 0, was: "3", now: "three", rule: :spelling },
    Change { from: 5, at: 9, was: "12", now: "twelve", rule: :spelling },
  ]
  expect List.filled_by(8, i => rewritten.corrected_offset(i)) == [0, 5, 6, 7, 8, 9, 9, 15]
}

test "of two proposals that overlap, the first is made" {
  proposals = [proposal(0, 2, "X"), proposal(1, 3, "Y"), proposal(2, 3, "Z")]
  expect applied("abcd", "    ", proposals).text == "XZd"
}

test "inside a quotation, a mark can be curled and nothing else can change" {
  proposals = [
    proposal(0, 3, "reaches in"),
    proposal(0, 1, "three"),
    proposal(2, 3, "“"),
    proposal(3, 4, "three"),
    proposal(4, 5, "’"),
    proposal(5, 6, "”"),
    proposal(6, 7, ""),
  ]
  expect applied(`3 "3's"`, "  ^^^^^", proposals).text == `three “3’s"`
}
