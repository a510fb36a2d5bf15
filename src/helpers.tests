// Helpers for the tests of the style rules.
import ./answers
import ./article { Article, Corrected }
import ./sheet { BadLine }

pub const starter_sheet: Str = embed "starter.sheet"

pub fn new_article(rules: Str, answered: Str) -> Article {
  Article(sheet.parse(rules), answers.parse(answered)) catch e {
    panic("line {e.line_number}: {e.problem}")
  }
}

// Corrects an article whose paragraphs are separated by |. Each query is shown as [?] before the
// text that it's about.
pub fn styled(rules: Str, submitted: Str, answered: Str = "") -> Text {
  var article = new_article(rules, answered)
  var shown = List<Text>()
  for paragraph in submitted.split('|') {
    corrected = article.correct(paragraph, is_last: false)
    var text = copy corrected.text
    for query in reverse corrected.queries { text.insert(query.at, "[?]") }
    shown.push(text)
  }

  shown.join("|")
}

// The same, under the starter sheet.
pub fn in_house_style(submitted: Str) -> Text { styled(starter_sheet, submitted) }

// Two titles, and a spelling that's also a surname.
pub const name_rules = "title: Prof. = Professor, professor\ntitle: Supt.\nspell: gray = grey\n"

pub fn introduced(text: Str) -> Text { styled(name_rules + "first mention: full name", text) }

pub fn shortened(text: Str) -> Text { styled(name_rules + "later mention: surname", text) }

// Corrects a whole article under the starter sheet, and returns all that's said of each paragraph.
pub fn correct_all(paragraphs: [Text], answered: Str = "") -> List<Corrected> {
  var article = new_article(starter_sheet, answered)
  var corrected = List<Corrected>()
  for index, paragraph in paragraphs {
    corrected.push(article.correct(paragraph, is_last: index == paragraphs.size - 1))
  }

  corrected
}

// Shows each query's rule, and the text that it's about.
pub fn queries_in(corrected: Corrected) -> List<Text> {
  corrected.queries.map(query => "{query.rule.name}: {query.about}")
}

// Shows the mistake that `parse` finds in a sheet or in answers.
pub fn mistake_in(parse: fn() fails BadLine) -> Text {
  parse() catch e { return "{e.line_number}: {e.problem}" }
  "none"
}
