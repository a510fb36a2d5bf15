# Notes

## Open questions about the spec
- **Is curling an apostrophe inside a quotation a change to a word?** We take it that it isn't, so
  `"I don't"` comes back as `“I don’t”`. Nothing else inside a quotation is touched, not even a space.
- **Who may change the style sheet?** The spec only says that editors write it. We ask editors for a
  token, and let anyone who can connect read the sheet and submit copy.
- **What is a person?** Copy doesn't say which names are people's. We shorten a name only on evidence,
  but let anything that looks like a name stop another from being shortened.

## Rules that must always hold
1. Nobody's quoted words are changed, even when the quotation runs across paragraphs.
2. A name is shortened to a surname only if nobody else introduced so far shares it.
3. Undoing the listed changes gives me back exactly what I submitted.
4. Where a rule is uncertain, my copy is left alone and I get a query.
5. The style never changes by accident: only an editor revises the sheet, nobody overwrites a
   revision that they haven't seen, a confirmed revision is never lost, and one article gets one style.
