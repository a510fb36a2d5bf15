// What the style rules would like done to one paragraph.
import ./changes { Proposal, Rule }
import ./tokens { Token }

// A question for the writer about the text at the offset `at`.
pub data Query { at: Size, rule: Rule, about: Text, question: Text }

pub data Suggestions { proposals: List<Proposal> = [], queries: List<Query> = [] }

pub fn Suggestions.replace(edit self, start: Size, end: Size, now: Str, rule: Rule) {
  @proposals.push(Proposal { start, end, now, rule })
}

pub fn Suggestions.ask(edit self, token: Token, rule: Rule, question: Str) {
  @queries.push(Query { at: token.start, rule, about: token.text, question })
}
