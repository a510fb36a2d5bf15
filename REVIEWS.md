# Reviews

## 2027-01-07, at 2ca6c12
I read the code and ran the built server on about 300 hand-written articles. Nothing went wrong in these:
- 770,000 random articles, with random answers, under 12,000 random sheets. Each got its `OK` and was undone exactly.
- The largest articles in 30 repetitive shapes (under 1.5 seconds each), and slow answers (3 seconds).
- A stranger's revision, a wrong token, 16 editors at once, a revision during an article, and a kill and restart.
- Requests that stop short, bad UTF-8, and data files cut short. A cut journal is refused with exit code 4.

### Bugs, worst first
The sheet is the starter sheet unless another is given, and `\n` is a line break. None of the wrong changes
gets a query.

1. **Quoted words are changed in two kinds of speech that run on.** Both should come back as spoken (SPEC.md,
   and rule 1 in NOTES.md). Neither is among the three kinds under Limits in README.md.
   - `"I have 3 labs.\n"Okay" is what my advisor said.\n\n"And 3 more," he said.` has `advisor` changed to
     `adviser`. With a space for the first line break, the speech is kept and the inner mark is queried.
   - `He said, ’I have 3 labs and an advisor.\n\n’And 3 more.’` gives `three labs and an adviser`. NOTES.md says
     that a backward mark gets a query and its paragraph is left alone, which is what happens with `”`.
2. **Words are deleted where a sentence ends in initials.** `She moved to L.A. Friends said she sings. She went
   back to L.A. Friends said they miss her.` names nobody, and should be unchanged or queried (rule 4). It ends
   `She went back to Friends said they miss her.` The same happens with `Washington, D.C. Organizers said`.
3. **A headline that ends in a double mark is taken for a sentence.** In NOTES.md a headline has no punctuation
   to end a sentence, and isn't a first mention. The ticket says that headlines stay as they are.
   - `Ann Ray shines in "Hamlet"\n\nAnn Ray, a junior, plays the lead.` should keep both names, as it does with
     `'Hamlet'`. The story starts `Ray, a junior,` and never gives her full name.
   - With `surname only: William Shakespeare = Shakespeare`, the headline `Club stages William Shakespeare's
     "Hamlet"` becomes `Club stages Shakespeare’s “Hamlet”`.
4. **Answering that a son shares his father's surname gets it shortened.** With `relative: Al = Ray`, `Al Ray
   said so. His son Al agreed. Al Ray left.` ends `Ray left.` It should stay whole, with a query, since two people
   are Rays (SPEC.md, and rules 2 and 8). It does stay whole with no answer.
5. **A relative is missed if their given name has followed any capitalized word.** `Ann Ray said so. "Hey Bo,"
   she said. Her brother Bo left. Ann Ray left.` ends `Ray left.` It should stay whole, with a query (rule 8),
   since Bo is nobody's surname. An earlier `Luckily Bo came.` or the headline `Cooking With Bo` does the same.
6. **A name under `not a person` is shortened.** README.md says that these never are. The sheet is `later mention:
   surname`, `person: Ann Ray = Ray` and `not a person: Ann Ray's Diner, Friends of Ann Ray`.
   - `Ann Ray said so. We ate at Ann Ray's Diner.` gives `Ray’s Diner`. It also happens if both rules are answers.
   - `Ann Ray said so. We joined Campus Friends of Ann Ray.` gives `Campus Friends of Ray`.
7. **A title is doubled.** Under `later mention: title and surname`, `Coach Ann Ray said so. We met head coach Ann
   Ray.` gives `head coach Coach Ray`. It should have one title, or be queried (rule 4). After `Prof. Ann Ray said
   so.`, `Profs. Ann Ray and Bo Kim` likewise becomes `Profs. Prof. Ray and Bo Kim`.
8. **Figures are spelled out that NOTES.md says are kept or queried.**

   | Kind | Sent | Came back |
   |-|-|-|
   | Ages | `The winners are Ann Ray, 9; Bo Kim, 7; and Cy Lee, 8.` | `… Ann Ray, nine; Bo Kim, seven; and Cy Lee, 8.` |
   | An age | `Omar al-Hassan, 9, won.` | `Omar al-Hassan, nine, won.` |
   | List labels | `The steps are 1) mix, 2) bake and 3) eat.` | `… one) mix, two) bake and three) eat.` |
   | A range | `We read pages 3--5.` | `We read pages 3 — five.` |
   | A score | `We won 3--2.` | `We won three — two.` |
   | A date | `It is on the 3rd of May.` | `It is on the third of May.` |

### For the owner to decide
These follow README.md, NOTES.md or the ticket, but could hurt a writer. I saw each of them.
- **Anyone with a famous surname is taken for the famous person.** Under `later mention: title and surname`, with
  Shakespeare listed, `Ms. Shakespeare said her class will read William Shakespeare.` ends `will read Ms.
  Shakespeare.`, with no query. With Bob Dylan listed, a student's `Dylan said` isn't queried either.
- **`Mrs. Albert Einstein` is spared only once.** With Einstein listed, her second mention becomes `Einstein`.
- **A spouse with the same title is taken for the same person.** `Dr. Ann Ray said so. Her husband, Dr. Ray,
  agreed. Dr. Ann Ray left.` becomes `… Her husband, Ray, agreed. Ray left.`
- **So is anyone with the same full name,** unless "another" comes first. `Ann Ray, a junior, said so. Ann Ray, a
  senior, said no.` gives `Ray, a senior`.
- **A `relative` answer can do nothing, with no `UNUSED`.** Ann Ray is still shortened after `Her uncle Bo` with
  `relative: Bo = Ray`, and after `Her sister Mary Jo` with `relative: Mary Jo = Ray`.
- **A headline that ends in `?` or `U.S.` counts as a first mention.** After `Can Ann Ray win?`, the story's own
  first `Ann Ray` becomes `Ray`.
- **Speech that runs on is changed in all three kinds under Limits.** `'I sold po' boys to 3 men.\n\n'And 3 more.'`
  gives `three men`, with no query.
- **A shared surname is missed** in `Wm. Ray`, `Soon Ray came` and `Mary Pat and Ann Ray`, as Limits says. It's also
  missed in `Bo, Cy, and Ann Ray`, in `Bo and his wife, Ann Ray`, and after a given name that's a weekday, as in
  `Sunday Okafor`. Limits doesn't have those.
- **What isn't a surname can be left as one.** A second `Xi Jinping` becomes `Jinping` unless he's listed, and after
  `Local Democrats said so.`, a second `Local Democrats` becomes `Democrats`.
- **Two smaller ones under Limits.** `not a person: Doctor X` still gives `I met Dr. X.`, and `spell: a.m. = am`
  can give `Which 1 a.m. I?`
