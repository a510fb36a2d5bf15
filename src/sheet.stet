// Reads a style sheet, in which each line is a rule, a comment or blank. README.md lists the rules.
//
// The saved edition is parsed again for each article, so `parse` can never refuse what it once
// accepted. old_sheets.tests checks that. A new reason to refuse a sheet goes in `check_revision`.
import unicode
import ./phrases { Phrases }
import ./roster
import ./surname_only { SurnameOnly }
import ./tokens { Paragraph }
import ./word_lists { WordList }

const max_line_size = 500

// What to do about a phrase. The preferred spellings are kept, so that no part of one is respelled.
pub type Advice = keep | respell(Text) | query(Text)

pub type Threshold = Int where 0 <= it <= 100

pub type FirstMention = full_name | title_and_full_name
pub type LaterMention = surname | title_and_surname
pub type Dashes = spaced | closed

// A relative whose surname the writer has given.
pub data Relative { full_name: Text, surname: Text }

pub data Sheet {
  spellings: Phrases<Advice> = Phrases<Advice>.new(),
  spell_out_below: Threshold? = none,
  // These two have the sheet's other spellings of each word as well.
  figures_after: WordList = WordList(),
  figures_before: WordList = WordList(),
  titles: Phrases<Text> = Phrases<Text>.new(),    // The preferred form of each.
  abbreviations: Set<Text> = Set(),               // The words of those titles that end in a period.
  people: Phrases<Text> = Phrases<Text>.new(),    // The surname for each full name.
  surnames: Phrases<Bool> = Phrases<Bool>.new(),  // Those surnames by themselves.
  leading_surnames: Set<Text> = Set(),            // The keys of those that come first, as Xi does.
  surname_only: SurnameOnly = SurnameOnly(),      // Each of these is in `people` too.
  not_people: Phrases<Bool> = Phrases<Bool>.new(),
  relatives: Phrases<Relative> = Phrases<Relative>.new(),  // By given name, and only from answers.
  first_mention: FirstMention? = none,
  later_mention: LaterMention? = none,
  dashes: Dashes? = none,
  single_spaces: Bool? = none,
  serial_comma: Bool? = none,
  commas_inside_quotes: Bool? = none,
}

// Whether a `person` rule has this as its full name or its surname.
pub fn Sheet.has_person(self, name: Str) -> Bool {
  @people.get(name) is not none or @surnames.get(name) is not none
}

// Whether a `person`, `not a person` or `title` rule is about this phrase.
pub fn Sheet.lists(self, phrase: Str) -> Bool {
  @people.get(phrase) is not none
    or @not_people.get(phrase) is not none
    or @titles.get(phrase) is not none
}

pub data BadLine { line_number: Int, problem: Text }

pub data BadRule { problem: Text }

pub fn parse(text: Str) -> Sheet {
  var sheet = Sheet {}
  for_each_rule(text, (name, value) => sheet.add_rule(name, value))
  sheet.list_other_spellings()
  sheet
}

// Fails at the first mistake in a sheet that's yet to be saved.
pub fn check_revision(text: Str) {
  var sheet = Sheet {}
  for_each_rule(text, (name, value) => {
    sheet.add_rule(name, value)
    sheet.check_names(name, value)
  })

  _ = parse(text)  // This is how it will be read once it's saved.
}

// Fails if the rule that was just added leaves a name listed both as a person and as not one.
fn Sheet.check_names(self, rule: Str, value: Str) {
  names: List<Str> = match rule {
    "person" | "surname only" => [parse_person(value).0]
    "not a person" => parse_list(value)
    else => return
  }

  clashing =
    names.filter(name => @not_people.get(name) is not none and @people.get(name) is not none)
  first = clashing.first() else return

  // Of several, one that's under `surname only` is reported first.
  fail clash(clashing.first_where(name => @surname_only.has(phrases.key_for(name))) else first)
}

// Gives `add` what's before and after the colon, for each line that isn't blank or a comment.
pub fn for_each_rule(text: Str, add: fn(Str, Str) fails BadRule) {
  for index, line in text.lines() {
    {
      if split_rule(line.trim()) is some((name, value)) { add(name, value) }
    } catch e {
      fail BadLine { line_number: index + 1, problem: e.problem }
    }
  }
}

fn split_rule(line: Str) -> (Str, Str)? {
  if line.is_empty() or line.starts_with("#") { return none }
  if line.size > max_line_size { fail BadRule { problem: "it's over {max_line_size} bytes" } }
  if line.replace("\t", " ").has_controls() {
    fail BadRule { problem: "it has a control character" }
  }

  (name, rest) = line.cut(':')
  value = rest else fail BadRule { problem: "expected a rule's name and a colon" }
  (name.trim(), value.trim())
}

// Adds the sheet's other spellings of each word that's listed for figures.
fn Sheet.list_other_spellings(edit self) {
  var to_preferred = List<(Str, Str)>(), to_variant = List<(Str, Str)>()
  for variant, advice in @spellings.entries {
    :respell(preferred) = advice else continue

    // A listed word still counts once it has been respelled.
    to_preferred.push((variant, preferred))

    // The lists ignore capitals, so this makes "Per Cent" count, though only "per cent" is
    // respelled. A spelling with its own capitals, such as IN, may be another word without them.
    if variant == unicode.lower(variant) { to_variant.push((preferred, variant)) }
  }

  extend_figure_lists(edit @figures_after, edit @figures_before, to_preferred)
  extend_figure_lists(edit @figures_after, edit @figures_before, to_variant)
}

// Lists the second spelling of each pair, if a number beside the first already takes figures.
fn extend_figure_lists(edit after: WordList, edit before: WordList, pairs: [(Str, Str)]) {
  (listed_after, listed_before) = (copy after, copy before)
  for (known, other) in pairs {
    words = tokens.read(known)
    if listed_after.is_at_end(words.tokens) { after.add(other) }
    if listed_before.is_at_start(words.tokens) { before.add(other) }
  }
}

fn Sheet.add_rule(edit self, name: Str, value: Str) {
  match name {
    "spell" => {
      (preferred, variants) = parse_pair(value)
      define(edit @spellings, preferred, :keep)
      for variant in parse_list(variants) {
        define(edit @spellings, variant, :respell(preferred.replace("'", "’")))
      }
    }
    "query" => {
      (phrase, question) = parse_pair(value)
      define(edit @spellings, phrase, :query(question))
    }
    "spell out below" => set_once(edit @spell_out_below, parse_threshold(value))
    "figures after" => for word in parse_words(value) { @figures_after.add(word) }
    "figures before" => for word in parse_words(value) { @figures_before.add(word) }
    "title" => @add_title(value)
    "person" => {
      (full_name, surname) = parse_person(value)
      @add_person(full_name, surname)
    }
    "surname only" => {
      (full_name, surname) = parse_person(value)
      @add_person(full_name, surname)
      @surname_only.add(full_name, surname)
    }
    "not a person" => for phrase in parse_list(value) { @not_people.put(phrase, true) }
    "first mention" => set_once(edit @first_mention, match value {
      "full name" => FirstMention.full_name
      "title and full name" => :title_and_full_name
      else => fail BadRule { problem: "expected full name, or title and full name" }
    })
    "later mention" => set_once(edit @later_mention, match value {
      "surname" => LaterMention.surname
      "title and surname" => :title_and_surname
      else => fail BadRule { problem: "expected surname, or title and surname" }
    })
    "dashes" => set_once(edit @dashes, Dashes.from_name(value)
      else fail BadRule { problem: "expected spaced or closed" })
    "single spaces" => set_once(edit @single_spaces, parse_yes_or_no(value))
    "serial comma" => set_once(edit @serial_comma, parse_yes_or_no(value))
    "commas inside quotes" => set_once(edit @commas_inside_quotes, parse_yes_or_no(value))
    else => fail BadRule { problem: "there's no rule called {name}" }
  }
}

pub fn Sheet.add_person(edit self, full_name: Str, surname: Str) {
  define(edit @people, full_name, Text(surname))
  @surnames.put(surname, true)
  if full_name.starts_with("{surname} ") { @leading_surnames.add(roster.key_of(surname)) }
}

pub fn Sheet.add_title(edit self, value: Str) {
  (first, variants) = value.cut('=')
  preferred = parse_phrase(first)
  forms: List<Str> = if variants is some(list) { parse_list(list) } else { [] }
  for form in forms + [preferred] {
    define(edit @titles, form, preferred.replace("'", "’"))
    for word in form.words() {
      if word.ends_with(".") { @abbreviations.add(word) }
    }
  }
}

fn define<T: Copy + Equal>(edit known: Phrases<T>, phrase: Str, take meaning: T) {
  if known.get(phrase) is some(earlier) and earlier != meaning { fail clash(phrase) }
  known.put(phrase, meaning)
}

fn clash(phrase: Str) -> BadRule {
  BadRule { problem: "another rule is already about {phrase}" }
}

fn set_once<T>(edit setting: T?, take value: T) {
  if setting is not none {
    fail BadRule { problem: "an earlier line has already set this" }
  }

  setting = value
}

fn parse_yes_or_no(value: Str) -> Bool {
  match value {
    "yes" => true
    "no" => false
    else => fail BadRule { problem: "expected yes or no" }
  }
}

fn parse_threshold(value: Str) -> Threshold {
  if value.parse_digits(10) is some(number) and Threshold.of(number) is some(threshold) {
    return threshold
  }

  fail BadRule { problem: "expected a number from 0 to 100" }
}

fn parse_words(value: Str) -> List<Str> {
  words = parse_list(value)
  if words.any(word => word.words().count() > 1) {
    fail BadRule { problem: "expected single words, with commas between them" }
  }

  words
}

// Reads "FULL NAME = SURNAME".
pub fn parse_person(value: Str) -> (Str, Str) {
  (full_name, surname) = parse_pair(value)
  if not " {full_name} ".contains(" {surname} ") {
    fail BadRule { problem: "{surname} isn't part of {full_name}" }
  }

  (full_name, surname)
}

// Reads "PHRASE = ANYTHING".
pub fn parse_pair(value: Str) -> (Str, Str) {
  (left, right) = value.cut('=')
  if right is some(rest) and not rest.is_blank() { return (parse_phrase(left), rest.trim()) }
  fail BadRule { problem: "expected A = B" }
}

pub fn parse_list(value: Str) -> List<Str> {
  value.split(',').list().map(item => parse_phrase(item))
}

// A phrase can't have a quotation mark, so that putting it in the copy never makes a quotation.
pub fn parse_phrase(text: Str) -> Str {
  phrase = unicode.trim(text)
  words = tokens.read(phrase)
  if words.tokens.is_empty() { fail BadRule { problem: "a phrase is empty" } }
  for index, word in words.tokens {
    if is_common_mark(word.text) and not is_inside_word(words, index) {
      fail BadRule { problem: "a phrase can't have a quotation mark" }
    }
  }

  phrase
}

// The mark in "dell'Arte" or "x.edu?q=o'neil" is a token of its own, since in copy it might open a
// quotation.
fn is_inside_word(words: Paragraph, index: Int) -> Bool {
  (mark, next) = (words.at(index), words.at(index + 1))
  mark.text is "'" | "’"
    and words.at(index - 1).is_wordlike()
    and mark.gap is :nothing
    and next.gap is :nothing
    and next.kind is :word | :address
}

// No mark can be added, since a saved sheet may have it.
fn is_common_mark(text: Str) -> Bool {
  text is "\"" | "“" | "”" | "„" | "«" | "»" | "「" | "」" | "'" | "‘" | "’"
}
