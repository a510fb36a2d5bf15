# Reviews

Bugs 1, 3, 9, 11, 12 and 15 have since been fixed. So have the gaps about `Ms. Shakespeare`, `Mrs. Albert Einstein`
and a title in double marks inside speech. The rest are still open.

## 2027-01-07, at 2ca6c12
I read the code and ran the built server on about 300 hand-written articles. Nothing went wrong in these:
- 770,000 random articles, with random answers, under 12,000 random sheets. Each got its `OK` and was undone exactly.
- The largest articles in 30 repetitive shapes (under 1.5 seconds each), and slow answers (3 seconds).
- A stranger's revision, a wrong token, 16 editors at once, a revision during an article, and a kill and restart.
- Requests that stop short, bad UTF-8, and data files cut short. A cut journal is refused with exit code 4.

### Bugs, worst first
The sheet is the starter sheet unless another is given, and `\n` is a line break. None of the wrong changes
gets a query.

1. **Quoted words are changed in two kinds of speech that run on.** Both should come back as spoken (SPEC.md,
   and rule 1 in NOTES.md). Neither is among the three kinds under Limits in README.md.
   - `"I have 3 labs.\n"Okay" is what my advisor said.\n\n"And 3 more," he said.` has `advisor` changed to
     `adviser`. With a space for the first line break, the speech is kept and the inner mark is queried.
   - `He said, ’I have 3 labs and an advisor.\n\n’And 3 more.’` gives `three labs and an adviser`. NOTES.md says
     that a backward mark gets a query and its paragraph is left alone, which is what happens with `”`.
2. **Words are deleted where a sentence ends in initials.** `She moved to L.A. Friends said she sings. She went
   back to L.A. Friends said they miss her.` names nobody, and should be unchanged or queried (rule 4). It ends
   `She went back to Friends said they miss her.` The same happens with `Washington, D.C. Organizers said`.
3. **A headline that ends in a double mark is taken for a sentence.** In NOTES.md a headline has no punctuation
   to end a sentence, and isn't a first mention. The ticket says that headlines stay as they are.
   - `Ann Ray shines in "Hamlet"\n\nAnn Ray, a junior, plays the lead.` should keep both names, as it does with
     `'Hamlet'`. The story starts `Ray, a junior,` and never gives her full name.
   - With `surname only: William Shakespeare = Shakespeare`, the headline `Club stages William Shakespeare's
     "Hamlet"` becomes `Club stages Shakespeare’s “Hamlet”`.
4. **Answering that a son shares his father's surname gets it shortened.** With `relative: Al = Ray`, `Al Ray
   said so. His son Al agreed. Al Ray left.` ends `Ray left.` It should stay whole, with a query, since two people
   are Rays (SPEC.md, and rules 2 and 8). It does stay whole with no answer.
5. **A relative is missed if their given name has followed any capitalized word.** `Ann Ray said so. "Hey Bo,"
   she said. Her brother Bo left. Ann Ray left.` ends `Ray left.` It should stay whole, with a query (rule 8),
   since Bo is nobody's surname. An earlier `Luckily Bo came.` or the headline `Cooking With Bo` does the same.
6. **A name under `not a person` is shortened.** README.md says that these never are. The sheet is `later mention:
   surname`, `person: Ann Ray = Ray` and `not a person: Ann Ray's Diner, Friends of Ann Ray`.
   - `Ann Ray said so. We ate at Ann Ray's Diner.` gives `Ray’s Diner`. It also happens if both rules are answers.
   - `Ann Ray said so. We joined Campus Friends of Ann Ray.` gives `Campus Friends of Ray`.
7. **A title is doubled.** Under `later mention: title and surname`, `Coach Ann Ray said so. We met head coach Ann
   Ray.` gives `head coach Coach Ray`. It should have one title, or be queried (rule 4). After `Prof. Ann Ray said
   so.`, `Profs. Ann Ray and Bo Kim` likewise becomes `Profs. Prof. Ray and Bo Kim`.
8. **Figures are spelled out that NOTES.md says are kept or queried.**

   | Kind | Sent | Came back |
   |-|-|-|
   | Ages | `The winners are Ann Ray, 9; Bo Kim, 7; and Cy Lee, 8.` | `… Ann Ray, nine; Bo Kim, seven; and Cy Lee, 8.` |
   | An age | `Omar al-Hassan, 9, won.` | `Omar al-Hassan, nine, won.` |
   | List labels | `The steps are 1) mix, 2) bake and 3) eat.` | `… one) mix, two) bake and three) eat.` |
   | A range | `We read pages 3--5.` | `We read pages 3 — five.` |
   | A score | `We won 3--2.` | `We won three — two.` |
   | A date | `It is on the 3rd of May.` | `It is on the third of May.` |

### For the owner to decide
These follow README.md, NOTES.md or the ticket, but could hurt a writer. I saw each of them.
- **Anyone with a famous surname is taken for the famous person.** Under `later mention: title and surname`, with
  Shakespeare listed, `Ms. Shakespeare said her class will read William Shakespeare.` ends `will read Ms.
  Shakespeare.`, with no query. With Bob Dylan listed, a student's `Dylan said` isn't queried either.
- **`Mrs. Albert Einstein` is spared only once.** With Einstein listed, her second mention becomes `Einstein`.
- **A spouse with the same title is taken for the same person.** `Dr. Ann Ray said so. Her husband, Dr. Ray,
  agreed. Dr. Ann Ray left.` becomes `… Her husband, Ray, agreed. Ray left.`
- **So is anyone with the same full name,** unless "another" comes first. `Ann Ray, a junior, said so. Ann Ray, a
  senior, said no.` gives `Ray, a senior`.
- **A `relative` answer can do nothing, with no `UNUSED`.** Ann Ray is still shortened after `Her uncle Bo` with
  `relative: Bo = Ray`, and after `Her sister Mary Jo` with `relative: Mary Jo = Ray`.
- **A headline that ends in `?` or `U.S.` counts as a first mention.** After `Can Ann Ray win?`, the story's own
  first `Ann Ray` becomes `Ray`.
- **Speech that runs on is changed in all three kinds under Limits.** `'I sold po' boys to 3 men.\n\n'And 3 more.'`
  gives `three men`, with no query.
- **A shared surname is missed** in `Wm. Ray`, `Soon Ray came` and `Mary Pat and Ann Ray`, as Limits says. It's also
  missed in `Bo, Cy, and Ann Ray`, in `Bo and his wife, Ann Ray`, and after a given name that's a weekday, as in
  `Sunday Okafor`. Limits doesn't have those.
- **What isn't a surname can be left as one.** A second `Xi Jinping` becomes `Jinping` unless he's listed, and after
  `Local Democrats said so.`, a second `Local Democrats` becomes `Democrats`.
- **Two smaller ones under Limits.** `not a person: Doctor X` still gives `I met Dr. X.`, and `spell: a.m. = am`
  can give `Which 1 a.m. I?`

## 2027-01-07, a second review, at 2ecce23
The code is the same, so the bugs above are still open, and these go on from their numbers. I ran about 350 more
hand-written articles, looking mostly at sheets unlike the starter, titles, dashes and line breaks. Nothing went
wrong in these:
- A second server on the same data, directly and through a link, and a shutdown during an article and a revision.
- The data folder replaced or removed while in use, and a write that fails. Each of those revisions got an `ERR`.
- 600 editions of 240 KB and then a kill, and 150 of the largest articles on one connection (6 MB of memory).
- A paragraph at its limit, huge edition numbers, CR LF, and copy that looks like HTTP or has `-30-` in it.
- Sending 200 corrected articles through again, apart from one that then met bug 1, as described below.

### Bugs, worst first
The sheet is the starter sheet unless another is given, and `\n` is a line break. None of the wrong changes
gets a query of its own.

9. **Quoted words are changed after an inner quotation that runs on.** `“He told me, “I have 3 labs.\n\nAnd 4
   more,” and my advisor left.\n\n“That was it,” he said.` has `advisor` changed to `adviser`. Only the inner
   quotation has closed there, so it should come back as spoken (SPEC.md, and rule 1). Limits doesn't list this.
10. **A shared surname is used if it's also under `not a person`.** Add `not a person: Washington`, for the
    state, to the sheet or the answers. `Ann Washington said so. Her husband, Mr. Washington, agreed. Ann Washington
    left.` ends `Washington left.` The state shares nobody's surname, but Mr. Washington does, so her name should
    stay whole, with a query (SPEC.md, and rule 2). It does without that line.
11. **A title that ends a line is deleted, with the line break.** It doesn't belong to the name on the next line,
    so it should stay, or be queried (rule 4).
    - `Ann Ray said so.\n\nThese are the new officers.\nBo Kim, Treasurer\nAnn Ray, Secretary` ends `Bo Kim, Ray,
      Secretary`, on one line.
    - `Ann Ray said so.\n\nRunning for President\nAnn Ray began in May.` ends `Running for Ray began in May.`
12. **Half of a title is left on a surname.** NOTES.md says that a name is queried and not shortened if the words
    before it wouldn't fit, as happens with `former President Ann Ray`. Each of these is a later mention:

    | Sent | Came back |
    |-|-|
    | `Asst. Prof. Ann Ray left.` | `Asst. Ray left.` |
    | `We met Calif. Gov. Ann Ray today.` | `We met Calif. Ray today.` |
    | `Secretary/Treasurer Ann Ray left.` | `Secretary/Ray left.` |
    | `We met Class of 2027 President Ann Ray.` | `We met Class of 2027 Ray.` |
    | `We met women's Coach Ann Ray.` | `We met women’s Ray.` |
    | `We met past President Ann Ray.` | `We met past Ray.` |
13. **A sentence loses its period when an abbreviation is restyled.** It should be left, with a query (rule 4), as
    `Doors open at 7 p.m. Come early.` is.
    - Under `spell: pm = p.m.`, `Doors open at 7 p.m. "Come early," she said.` gives `7 pm “Come early,”`.
    - Under `spell: US = U.S.`, `(She moved to the U.S.) She loves it.` gives `the US) She loves it.`
    - Under `title: Doctor = Dr.`, `She lives on Oak Dr. The house is red.` gives `Oak Doctor The house is red.`
14. **Two hyphens inside an address become a dash.** `Write to jo--ann@x.edu or see my--site.com.` becomes `Write to
    jo — ann@x.edu or see my — site.com.`, which gives readers two wrong addresses. It should be unchanged, as
    `www.my--site.com` is.
15. **A sheet can list one name as both a person and not.** `later mention: surname`, `not a person: Ann Ray` and
    `person: Ann Ray = Ray` get an `OK`. NOTES.md says that two rules about one phrase are refused, so it should
    be `ERR line 3`. The `person` rule then does nothing, and `Ann Ray said so. Bo Ray said no. Bo Ray left.` ends
    `Ray left.` Such a sheet may have been saved already, so rule 9 bears on this one.
16. **More numbers are half changed, as in bug 8.** Each should be kept or queried (rule 4). `3 to 5 p.m.` is kept,
    and `twenty five` is queried.
    - `It runs from 3 until 5 p.m.` gives `from three until 5 p.m.`
    - `It was her twenty first birthday.` gives `her 20 first birthday`.

### For the owner to decide
README.md and NOTES.md allow these or don't mention them, but they could hurt a writer. I saw each of them.
- **A title in double marks ends speech that runs on with no opening marks.** In `"I have 3 labs.\n\nI saw "Hamlet"
  twice.\n\nMy advisor saw it 4 times.\n\nIt was fun," he said.`, the third paragraph becomes `My adviser saw it
  four times.`, and has no query. NOTES.md takes that mark to start a new quotation, but Limits doesn't warn of it.
- **Speech is corrected if its marks aren't recognized.** `3 labs` becomes `three labs` between `´` marks, `″` marks
  or `&quot;`, in `- > I have 3 labs.`, and in `He said'we have 3 labs' and left.`
- **A mark in doubt is curled as well as queried.** `He said, 'cause and effect are 2 things.\n\n'And 3 more.'` comes
  back with `’cause`. If that copy is sent again, its speech becomes `two things`.
- **Answering for two relatives loses the second.** `Ann Ray said so. Her cousins Bo and Cy left. Ann Ray came.` is
  queried. With `relative: Bo = Ito` and `relative: Cy = Ray`, it ends `Ray came.`, with no query or `UNUSED`.
- **An unknown abbreviation puts a capital inside a sentence.** `Calif. 3 years ago` becomes `Calif. Three years
  ago`, and `5 ft. 4 in.` becomes `five ft. Four in.`
- **A comment after a rule switches it off.** `spell: email = e-mail  # AP style` is saved, and `e-mail` is then left.
- **A surname that's new to the story is respelled at the start of a sentence.** Under `spell: gray = grey`, `Grey, a
  junior, said so.` becomes `Gray, a junior, said so.`, with no query.
- **A headline is a first mention if no blank line follows it,** or if it has a word such as `Calif.` So `Ann Ray
  wins\nAnn Ray, a junior, won.` gives `Ray, a junior`.
- **Smaller ones.** `d--n` becomes `d — n`, `5 °C` becomes `five °C`, and `two degrees from Yale` becomes `2 degrees
  from Yale`. Under `spell: percent = %`, `12%` becomes `12percent`.
- **A contrived sheet can stall a paragraph.** With `a/a/…/a`, of 461 bytes, under `figures after`, a 64 KiB
  paragraph of `a 3 a 3 …` runs for 10 seconds, and its connection is then reset.
