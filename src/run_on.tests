// Tests of speech that runs across paragraphs, with marks inside it that could pass for its end.
import random
import ./draws { pick }
import ./helpers { new_article, starter_sheet, styled }

// Expects nothing but marks to change, and a query about them in each paragraph with an advisor.
fn expect_kept_and_queried(text: Str) {
  var article = new_article(starter_sheet, "")
  for paragraph in text.split('|') {
    corrected = article.correct(paragraph, is_last: false)
    expect corrected.changes.filter(change => change.rule is not :quotes) == []
    if paragraph.contains("advisor") {
      expect corrected.queries.any(query => query.rule is :quotes)
    }
  }
}

test "speech goes on after an inner quotation that runs on" {
  expect_kept_and_queried(
    "“He told me, “I have 3 labs.|{each("", "“")}And 4 more,” and my advisor left.|“That was it,” he said."
  )
}

test "speech that runs on with no marks goes on after a quotation inside it" {
  inner = each(`I saw "Hamlet" twice.`, `He told me, "Go."`)
  expect_kept_and_queried(
    "\"I have 3 labs.|{inner}|My advisor saw it 4 times.|It was fun,\" he said."
  )
}

test "speech goes on after an inner quotation that starts a line" {
  expect_kept_and_queried(
    "\"I have 3 labs.\n\"Okay\" is what my advisor said.|\"And 3 more,\" he said."
  )
}

test "speech that starts with a backward single mark is kept" {
  expect_kept_and_queried("He said, ’I have 3 labs and an advisor.|’And 3 more.’")
}

data Marks { open: Text, close: Text }

const marks: List<Marks> = [
  Marks { open: "\"", close: "\"" },
  Marks { open: "“", close: "”" },
  Marks { open: "'", close: "'" },
  Marks { open: "‘", close: "’" },
]

// Draws a quotation that may run on, and may have others inside it. `outer` has the opening marks
// of those around it. A new paragraph repeats none of the marks, the first, the last or all.
fn draw_quotation(edit rng: random.Rng, outer: [Text]) -> Text {
  Marks { open, close } = pick(edit rng, marks)
  opened = outer + [open]
  var text = "{open}I saw 3 men"
  for _ in 0..rng.below(4) {
    if opened.size < 3 and rng.below(2) == 0 {
      text.add(" and he told me, {draw_quotation(edit rng, opened)} and my advisor left")
    } else {
      repeated: List<Text> = ["", opened[0], open, opened.join("")]
      text.add(".|{pick(edit rng, repeated)}And 4 more")
    }
  }

  "{text},{close}"
}

test "however quotations nest and run on, their words are kept and what follows is corrected" (
  seed: u64,
) {
  var rng = random.new(seed)
  for _ in 0..10 {
    speech = draw_quotation(edit rng, [])
    corrected = styled(starter_sheet, "{speech} he said.|My advisor has 2 cats.")
    expect without_marks(corrected) == without_marks("{speech} he said.|My adviser has two cats.")
    expect corrected.ends_with("|My adviser has two cats.")
  }
}

fn without_marks(text: Str) -> Text {
  var words: Text = text
  for mark in ["[?]", "\"", "“", "”", "'", "‘", "’"] { words = words.replace(mark, "") }
  words
}

test "speech is kept wherever its lines break, whatever is quoted inside it" {
  (outer, inner) = (each(marks), each(marks))
  for stop in [".", "?", "!", " in the U.S.", ",", ":", ""] {
    for words in ["Okay", "Okay,", "Okay!", "I have 4.", "The cats"] {
      for rest in ["is what my advisor said", "my advisor said", "he said. My advisor left"] {
        start = "{outer.open}I have 3 labs{stop} {inner.open}{words}{inner.close} {rest}."
        for at, byte in start.bytes {
          if byte != ' ' { continue }
          speech = "{start[..at]}\n{start[at + 1..]}|{outer.open}And 3 more,{outer.close} he said."
          expect without_marks(styled(starter_sheet, "{speech}|We saw 2."))
            == without_marks("{speech}|We saw two.")
        }
      }
    }
  }
}

test "speech goes on after a quoted word that starts one of its lines or paragraphs" {
  Marks { open, close } = each(marks)
  expect_kept_and_queried(
    "{open}I have 3 labs.{each("\n", "|")}{open}Okay{close} is what my advisor said."
      + "|My advisor has 4.|And 3 more,{close} he said."
  )
}

test "the copy after speech that plainly ends is corrected, with no query" {
  ending = each("more,” he said.", "more.”", "more” Bo Kim said.", "more” the dean said.")
  expect styled(
    starter_sheet,
    "\"I have 3 labs.|\"And 4 {ending.replace("”", "\"")} My advisor has 2 cats.",
  ) == "“I have 3 labs.|“And 4 {ending} My adviser has two cats."
}

test "speech is kept and queried if its opening mark faces backward, however it starts" {
  lead = each("", "It rained. ", "He said, ", "He said:", "He said ", "He shouted ", "He spoke (")
  mark = each("’", "”")
  for first in ["I", "We", "Students", "cats", "[It]", "...We", "3", "*We*"] {
    expect_kept_and_queried(
      "{lead}{mark}{first} had 3 labs and an advisor.|{mark}And 3 more.{mark}"
    )
  }

  expect_kept_and_queried("{lead}{mark}I had 3 labs.|My advisor had 4.|And 3 more.{mark}")
}

test "a backward mark after “said,” isn't taken for a year's" {
  expect_kept_and_queried("He said{each(",", ":")} ’20 people had an advisor.|’And 3 more.’")
}

test "speech goes on after an inner quotation whose mark looks like an apostrophe" {
  start = each("’I have", "’Cats have", "'Tis")
  expect_kept_and_queried("‘He told me, {start} 3 labs,’ and my advisor left.|‘And 3 more.’")
}

test "a typed apostrophe that starts a word costs no correction and gets no query" {
  start = each(
    "’Tis",
    "’Til then",
    "’Cause of",
    "He said, ’twas",
    "He said ’08 had",
    "In ’90s",
    "The ’Cats won",
  )
  expect styled(starter_sheet, "{start} the season for 3 cats.|We saw 2.")
    == "{start} the season for three cats.|We saw two."
}
