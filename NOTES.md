# Notes

## Rules that must always hold
[Limits](README.md#limits) has the cases where the program still falls short of a rule on this page.

1. Nobody's quoted words are changed, whatever I answer, even when speech runs across paragraphs and has another
   quotation inside it.
2. A name is shortened to a surname only if nobody else introduced so far shares it. That includes a relative or a
   namesake who may share it. Once I've given a relative's surname, that's the only one that they may.
3. Undoing the listed changes gives me back exactly what I submitted, whatever I answer.
4. Where a rule is uncertain, my copy is left alone and I get a query. So a name stays whole where it's unclear
   whose title or surname it is.
5. The style never changes by accident: only an editor revises the sheet, nobody overwrites a revision that they
   haven't seen, and one article gets one style.
6. A confirmed revision is never lost, and still corrects my copy after the server is upgraded.
7. My answers affect my next article alone: never a later one, anyone else's, or the sheet.
8. A phrase that I marked `stet` comes back as I typed it, apart from curled marks. It's kept at the end
   of a sentence, as it is in the middle.
9. A year written with an apostrophe, in the forms listed under Years, never costs me a correction elsewhere
   in the article.
10. A number gets the same style whether I typed the word beside it in the sheet's spelling or in one that
    the sheet corrects to it.
11. A headline never uses up a first mention because it ends in a quotation mark.

## Other rules
### Quotations
- Curling an apostrophe inside a quotation isn't a change to a word, so `"I don't"` comes back as
  `“I don’t”`. Nothing else inside a quotation is touched, not even a space.
- Each of Unicode's quotation marks makes a quotation. So do ornamental marks, backticks, and a line that
  starts with `>`, to the end of its paragraph. Scare quotes and titles are protected like speech. Speech
  with no marks isn't, and a prime isn't a mark.
- Each quotation that's open at the end of a paragraph runs on, and needs its own closing mark. If the next
  paragraph doesn't start with a mark for each, it's still speech and gets a query. An opening mark later in
  it starts a quotation inside the others.
- In speech, an opening mark that starts a line after a sentence may continue the quotation or start one
  inside it. So after the next closing mark, the rest of the paragraph is left alone, with a query.
- If a line or a paragraph of speech starts as `"Okay" is what` does, with no punctuation at the closing mark
  and no "said" in the next three words, that's an inner quotation. The speech stays open, with a query.
- A stray or unclear mark, or a backward double one, gets a query, and its paragraph's words are left alone.
  After a closing mark that may mean inches or be an apostrophe, the rest of the paragraph is left alone.
- The rest of a paragraph is left alone, with a query, if `'Tis`, `'90s` or the like is where speech could
  start: at the start of a sentence, or after a comma, a colon or "said". Typing `’` avoids that.
- A `’` that starts a word is an apostrophe in a known word such as `’Tis` or `’90s`, after a word such as
  "the", and before two digits, except as in `said, ’20`. Anywhere else, the rest of the paragraph is left alone,
  with a query. It also starts a quotation that can run on, if it's before a common word such as "I", or between
  a comma, a colon or "said" and a capital or a symbol.
- An unclear mark in the middle of `said,'Go` or `said'I` starts a quotation, which can run on.
- Marks for feet and inches stay straight, and so does any mark that could face either way.
- Speech gets no queries, except about its marks.

### Years
- A mark is a year's apostrophe, in speech or outside it, in these forms. A straight one becomes `’`, and a curly
  one stays as it was typed.
  - After a name, with a comma before it and punctuation or the end of a byline after: `Karen Liu, '27,`
  - Alone in parentheses, or after "Class of": `Bo Kim ('29)`, `the Class of '27`
  - In a pair: `the '26-'27 season`, or after a word, `from '08 to '12` and `of '27 and '28`
- In any other form, a mark before two digits is an apostrophe after a word with a capital, "of", "in" or "since",
  and otherwise opens a quotation. A decade's mark, as in `'90s`, is an apostrophe.
- Speech that was taken for a year still has its paragraph left alone, with a query, if that has a closing mark
  that can't be an apostrophe.

### Names
- A name is shortened only on evidence that it's a person's, but anything that looks like a name stops
  another from being shortened.
- Two mentions of the same full name mean one person, unless their titles differ, one is Mrs. or one is a namesake.
- A name is a person's if it has a title, is on the sheet, is the subject of a verb such as "said", or is
  followed by an age, "who" or a description such as "a junior". Another repeated name is queried once.
- So is one that ends in a weekday, or in a word such as Church or Bank that's also a surname, even with
  "said" or a title. `Ray Friday` isn't once Ann Ray has been introduced, and nor is `Boston University`.
- A class year after a name is passed over, so "Ann Ray, '27, said" counts as "Ann Ray said".
- A company that "said" something can pass for a person, and a surname is taken to come last. The sheet's
  `not a person` and `person` correct those. A name that's listed there is taken whole, so a title in it
  isn't restyled. If its surname comes first, any name that starts with that word shares it.
- A title before a word such as Assembly or Church is queried and not restyled, unless a `person` rule has
  that full name or surname.
- A mention whose title is queried, by any rule, stays as typed. A name isn't shortened if that would
  remove a word that's queried for its spelling or by a `query` rule.
- Anything like a name can share a surname, even in speech or a headline, and whatever its case, accents
  and particles. So can a middle name, the John in "John and Ann Ray", and a "Ms. Ray" when no Ray has
  had that title. An ending, as in "Bo Ray-led" or "Bo Ray'll", doesn't hide one, and nor does a
  nickname, an aside, a bracket or emphasis inside the name. The capitalized word after a name may be
  one too. "Ray-Cruz" is a surname of its own, and doesn't share "Ray".
- Speech and headlines don't count as a first mention, and their names aren't shortened. A headline or a
  byline is a paragraph with no punctuation to end a sentence. A closing mark alone doesn't end one. Nor does
  the period in a final `"E.T."`, unless the paragraph has a verb such as "said".
- A name is queried and not shortened if its surname is unclear ("Ana Garcia Lopez", "Henry VIII"), it
  ends in Jr. or Sr., or the words before it wouldn't fit ("the", or "former" before a title).
- Nor is a title dropped after a known abbreviation, a slash, a number, a possessive, "past", a quoted word,
  another title and "and", or words such as "our first". The name stays whole, with a query. "It's" isn't a
  possessive. Under `title and surname` the title stays, so the name is still shortened.
- The abbreviations known there are the states, common ranks such as `Asst.`, and any like `U.S.`
- A name that has a line break after its title stays whole, with a query where it would have been shortened.
  That title is queried and not restyled. So is a later mention that would be given it, until the title has
  come on one line with the full name.
- After initials such as J.K., or a line break, "He" or "So" may start a sentence. It stops that surname
  from being used, but isn't taken for part of the name.
- A lone surname that two people share is queried.

### Relatives and namesakes
- A relative is an untitled name of one word, right after brother, sister, twin, husband, wife, mother, father,
  son, daughter or cousin, or a plural of those, with or without a comma. It counts in speech too. A surname that
  has already come up isn't one, as in `her mother, Ray said`.
- A relative may share the surname of anyone who's named in that paragraph or the one before, related or not. From
  there on, each mention that would have been shortened to it gets a query instead. A lone surname gets none.
- A word for a relative may have a capital where a sentence or speech starts, as in "Cousin Bo cooks".
- A relative may share a surname that's given alone, in speech or in a headline, even before its bearer's
  full name has come up. If several relatives may share it, the query names one.
- A word that has only been a middle name can still be a relative. What the sheet says isn't a person can't.
- A namesake is a full name that has come up, after "another" or "Another", and followed by evidence of a person, as
  in `another Ann Ray, a junior`. It's left whole, and shares the surname. `another Ann Ray goal` is the same person.

### Surname only
- The rule is written and checked as a `person` rule is, and does all that one does. It can't be an answer.
- The full name becomes the surname as one `names` change, even if the sheet has no rules for mentions. A title
  before it is dropped, except under `later mention: title and surname`, where it's kept and styled.
- Speech, headlines, bylines and longer names, such as `Albert Einstein Theater`, stay as they are. A sentence's
  first word may be part of one, so `Physicist Albert Einstein said so.` is queried.
- `Einstein` or `Prof. Einstein` is enough to introduce him, and isn't queried for lacking a full name or a title.
- Whatever stops a later mention from being shortened stops a listed name too, with the same query, under any sheet.
- Under `later mention: title and surname`, a listed name gets the title that it has had in the article.
- The surname alone stands for the listed person, whatever its case and accents, unless it's a relative's
  given name or someone else who has come up goes by it. They then share it, even if it was in speech or a
  headline. If the sheet lists two people by it, it stands for someone who may be neither.
- A titled surname may be someone else, even in speech or a headline, unless the full name has already had
  that title. From the next full name on, they're two people who share the surname.
- `Mrs. Einstein` isn't queried for a full name, but always counts as someone else. `Mrs. Albert Einstein` may be
  a spouse, so it's left whole and queried wherever it comes.
- A listed surname that's new to the article may still be the John in "John and Ann Ray", unless she's listed.
- Once they've been introduced, a title that they haven't had may be someone else's, and is queried.
- A longer name that's under `not a person` is taken whole, even if it starts with a listed name.

### Numbers and spellings
- A figure below 100 that starts a sentence is spelled out. A year is left, and any other is queried.
- Money, dates, times, decimals, ages after a name, list labels and compounds such as 9-year-old keep
  their figures. Scores, ranges, a figure next to a proper noun and a number's word between two are
  queried. So `Corrie ten Boom` is queried, and `twelve Danes` becomes `12 Danes`.
  [Limits](README.md#limits) has the ages, list labels, dates, times, scores and ranges that are missed.
- After a common abbreviation such as "Rm." or "Jul.", a figure isn't taken to start a sentence. A small
  one is queried, unless the word is on `figures after`. The period of an abbreviation that we don't
  know does end a sentence.
- A figure after "at" is queried instead of spelled out if "on", a weekday or the end of its sentence comes next.
  That includes the age in `She learned to read at 4.`
- Small ordinals are spelled out. Only the words for 0 to 99 are turned into figures, and never with a capital.
- A number's word that would become a figure is queried instead before "am I". If the sheet lists `am`
  for figures, a figure there stays one, and is queried if it starts a sentence.
- A number's neighbors are read as the sheet spells them, even if that spelling is only queried. That
  includes a range's link, a month and a capital, so `3 okay films` is queried as `3 OK films` is, and
  `3 Web site pages` is spelled out. Where its sentence starts goes by what was typed, but the period of
  a word on `figures after`, as in "Fig. 3", doesn't end one.
- A word counts for figures if it's listed either as it was typed or as the sheet spells it, so `five per cent`
  becomes `5 percent`, as two changes. A spelling that's corrected from lower case counts with any capitals, so
  `5 Per Cent` stays as it is.
- A spelling matches whole words as they're on the sheet, or with a first capital. If that may be a
  name, or has come up as a surname, it's queried. A title matches only as it's on the sheet.
- Web and mail addresses, #tags and @handles are never respelled. [Limits](README.md#limits) has the addresses
  that are given a dash.
- Where two changes overlap, the one that starts first is made, and then the longer. One that overlaps a
  `stet` phrase doesn't count.

### The sheet
- A sheet with a mistake or with two rules about one phrase is refused whole, with the line's number. A name
  can be repeated under `person` or `surname only`, but can't have a second surname.
- A revision can't list one name both as a person and under `not a person`. In an edition that was saved that way,
  the name isn't a person's. Its text has to be mended before it can be saved again.
- To go back to an edition, an editor saves its text as a new one.
- Copy isn't saved or logged.

### Answers
- Other commands between `ANSWERS` and `COPY` leave the answers waiting. Another `ANSWERS` replaces them, even if
  it's empty. They're never saved.
- A line that's no answer gets `ERR line n: why`. So does one that gives a name a second surname, or lists a phrase
  under a second of `person`, `not a person` and `title`. The connection then stays open, with no answers.
- Answers that are over a sheet's size close the connection, as such a sheet does.
- A phrase matches whole words with the same capitals, even in speech or a headline. Phrases and surnames that
  differ only in their spacing or their apostrophes are the same.
- A `person` and a `relative` answer disagree if they give one name two surnames. Answers can disagree
  even if the sheet outranks them both.
- A `person`, `not a person` or `title` answer is ignored if the edition in force when the article starts lists its
  phrase under any of those, or under `surname only`. The sheet lists each form of a title, and a person's full name
  but not their surname alone.
- A phrase is `UNUSED` if one answer about it was ignored, even if a `stet` for it was followed. One that
  appears isn't, even if it changed nothing, as when a `relative` answer's name is never a relative.
- Speech is found by the edition alone, so the period of an answered title can't hide an opening mark.
- An answered relative shares their surname even if their full name is listed under `not a person`. A
  relative who has no answer may share it too.
- A `relative` answer doesn't stop the first-mention query on `her son Ken said`, since the copy still has
  no full name. `stet: Ken` does.
- No change or query that overlaps a `stet` phrase is made or asked, but a smaller change that's clear of it still
  is. Queries about quotation marks are still asked, and its names still come up and share surnames.
- `stet: Doctor X` also covers `I met Doctor X.`, where the period of an initial or an abbreviation follows its last
  word. It then isn't `UNUSED`.
- A number beside a `stet` phrase is styled as usual, so `five per cent` becomes `5 per cent` under
  `stet: per cent`.
- A name that's queried only once gets that query at the first such mention that's clear of `stet`.
