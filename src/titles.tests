// Tests of titles that can't simply be dropped when a name is shortened.
import ./helpers { styled }

const starter_sheet: Str = embed "starter.sheet"

// Expects the text to come back as it is, with a query at each [?].
fn expect_only_queries(text: Str, rules: Str = starter_sheet) {
  expect styled(rules, text.replace("[?]", "")) == text
}

test "a title that ends a line isn't deleted" {
  text = each(
    "These are the new officers.\nBo Kim, [?]Treasurer\nAnn Ray, Secretary",
    "Running for [?]President\nAnn Ray began in May.",
  )
  expect_only_queries("Ann Ray said so.|{text}")
}
