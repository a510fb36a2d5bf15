// Tests of speech that runs across paragraphs, with marks inside it that could pass for its end.
import ./helpers { new_article }

const starter_sheet: Str = embed "starter.sheet"

// Expects nothing but marks to change, and a query about them in each paragraph with an advisor.
fn expect_kept_and_queried(text: Str) {
  var article = new_article(starter_sheet, "")
  for paragraph in text.split('|') {
    corrected = article.correct(paragraph, is_last: false)
    expect corrected.changes.filter(change => change.rule is not :quotes) == []
    if paragraph.contains("advisor") {
      expect corrected.queries.any(query => query.rule is :quotes)
    }
  }
}

test "speech goes on after an inner quotation that runs on" {
  expect_kept_and_queried(
    "“He told me, “I have 3 labs.|{each("", "“")}And 4 more,” and my advisor left.|“That was it,” he said."
  )
}
