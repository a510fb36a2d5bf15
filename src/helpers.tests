// Helpers for the tests of the style rules.
import ./article { Article }
import ./sheet

// Corrects an article whose paragraphs are separated by |. Each query is shown as [?] before the
// text that it's about.
pub fn styled(rules: Str, submitted: Str) -> Text {
  var article = Article(sheet.parse(rules) catch e { panic("line {e.line_number}: {e.problem}") })
  var shown = List<Text>()
  for paragraph in submitted.split('|') {
    corrected = article.correct(paragraph, is_last: false)
    var text = copy corrected.text
    for query in reverse corrected.queries { text.insert(query.at, "[?]") }
    shown.push(text)
  }

  shown.join("|")
}
