// What the style rules would like done to one paragraph.
import unicode
import ./changes { Proposal, Rule }
import ./tokens { Paragraph, Token }

// A question cuts off any name that has more bytes than this.
pub const max_name_in_query = 100

// A question for the writer about the text at the offset `at`.
pub data Query { at: Size, rule: Rule, about: Text, question: Text }

pub data Suggestions { proposals: List<Proposal> = [], queries: List<Query> = [] }

pub fn Suggestions.replace(edit self, start: Size, end: Size, now: Str, rule: Rule) {
  @proposals.push(Proposal { start, end, now, rule })
}

pub fn Suggestions.ask(edit self, token: Token, rule: Rule, question: Str) {
  @queries.push(Query { at: token.start, rule, about: token.text, question })
}

// Proposes new text for the tokens from `first` through `last`, unless that's what they say
// already.
pub fn Suggestions.rewrite(
  edit self,
  paragraph: Paragraph,
  first: Int,
  last: Int,
  now: Str,
  rule: Rule,
) {
  if paragraph.span(first, last) == now { return }
  @replace(paragraph.at(first).start, paragraph.at(last).end(), now, rule)
}

// Asks about the tokens from `first` through `last`.
pub fn Suggestions.ask_about(
  edit self,
  paragraph: Paragraph,
  first: Int,
  last: Int,
  rule: Rule,
  question: Str,
) {
  about = paragraph.span(first, last)
  @queries.push(Query { at: paragraph.at(first).start, rule, about, question })
}

// Withdraws each proposal for a title or a name that would disturb what another rule has queried.
// The queries have to be in order.
pub fn Suggestions.spare_queried_words(edit self) {
  queries = @queries
  @proposals.retain(proposal => {
    if proposal.rule is not :titles | :names { return true }
    rest = queries[queries.partition_point(query => query.at < proposal.start)..]
    inside = rest[..rest.partition_point(query => query.at < proposal.end)]
    inside.all(query => query.rule is :names or outlasts(query, proposal))
  })
}

// Whether a query is about words that the proposal keeps, and not about its title.
fn outlasts(query: Query, proposal: Proposal) -> Bool {
  about = unicode.lower(query.about).replace("'", "’")
  query.at > proposal.start and unicode.lower(proposal.now).contains(about)
}
