// A mention together with its paragraph, which is what the rules for names work on.
import ./mentions { Mention }
import ./suggestions { Suggestions }
import ./tokens { Paragraph }

pub data Sighting { paragraph: read Paragraph, mention: Mention, name: Text }

pub fn Sighting.ask(self, question: Str, edit suggestions: Suggestions) {
  suggestions.ask_about(@paragraph, @mention.first, @mention.last, :names, question)
}
