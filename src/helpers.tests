// Helpers for the tests of the style rules.
import ./answers
import ./article { Article }
import ./sheet

pub fn new_article(rules: Str, answered: Str) -> Article {
  Article(sheet.parse(rules), answers.parse(answered)) catch e {
    panic("line {e.line_number}: {e.problem}")
  }
}

// Corrects an article whose paragraphs are separated by |. Each query is shown as [?] before the
// text that it's about.
pub fn styled(rules: Str, submitted: Str, answered: Str = "") -> Text {
  var article = new_article(rules, answered)
  var shown = List<Text>()
  for paragraph in submitted.split('|') {
    corrected = article.correct(paragraph, is_last: false)
    var text = copy corrected.text
    for query in reverse corrected.queries { text.insert(query.at, "[?]") }
    shown.push(text)
  }

  shown.join("|")
}
