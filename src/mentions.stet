// Finds whatever looks like a name in a paragraph, whether or not it's a person's.
import text_search
import unicode
import ./english
import ./marks
import ./phrases { Found }
import ./sheet { Sheet }
import ./tokens { Paragraph, Token }

const max_particles = 3
const max_aside_size = 8  // in tokens

// The indexes are of tokens. If there's a title, it's from `first` up to `name_start`, and `title`
// is its preferred form.
pub data Mention { first: Size, name_start: Size, last: Size, title: Text? }

pub fn find(paragraph: Paragraph, sheet: Sheet) -> List<Mention> {
  var mentions = List<Mention>(), index: Size = 0
  while index < paragraph.tokens.size {
    title = title_at(paragraph, index, sheet)
    name_start = if title is some(found) { found.last + 1 } else { index }
    last = name_end(paragraph, name_start, title is not none, sheet) else {
      index = max(name_start, index + 1)
      continue
    }

    mentions.push(Mention { first: index, name_start, last, title: title?.value })
    index = last + 1
  }

  mentions
}

// A title counts only if a name follows it, since Dean and Miss can be names themselves.
fn title_at(paragraph: Paragraph, index: Size, sheet: Sheet) -> Found<Text>? {
  word = paragraph.at(index).text
  found = sheet.titles.find(paragraph, index)
    else if english.titles.has(word) {
      Found { last: index, value: Text(word) }
    } else {
      return none
    }

  next = try next_name_word(paragraph, found.last)
  is_listed = listed_name_end(paragraph, index, sheet) is some(last) and last >= next
  if is_listed or english.name_suffixes.has(paragraph.at(next).text) { none } else { found }
}

// A name that's on the sheet is taken whole, even if it has a title in it, as Dr Pepper does.
fn listed_name_end(paragraph: Paragraph, start: Size, sheet: Sheet) -> Size? {
  thing = sheet.not_people.find(paragraph, start)?.last
  person = sheet.people.find(paragraph, start)?.last else return thing

  // A `surname only` rule doesn't cut into Albert Einstein College of Medicine.
  if thing is some(last)
      and sheet.surname_only.has(phrases.key_of(paragraph.tokens[start..=person])) {
    max(last, person)
  } else {
    person
  }
}

// Returns the last token of the name that starts here, if one does.
fn name_end(paragraph: Paragraph, start: Size, is_titled: Bool, sheet: Sheet) -> Size? {
  listed = listed_name_end(paragraph, start, sheet)
  first = if is_titled {
    next_name_word(paragraph, start - 1)
  } else {
    first_name_word(paragraph, start)
  }

  var last = try (listed else first)
  if is_titled and title_at(paragraph, start, sheet) is not none { return none }

  while not english.name_suffixes.has(paragraph.at(last).text) {
    next = next_name_word(paragraph, last)
      else after_nickname(paragraph, last)
      else suffix_after_comma(paragraph, last)
      else break

    // In "Student Body President Ann Ray", the name starts again at the title.
    if title_at(paragraph, last + 1, sheet) is not none { break }
    last = next
  }

  last
}

fn first_name_word(paragraph: Paragraph, index: Size) -> Size? {
  token = paragraph.at(index)
  next = next_name_word(paragraph, index)

  // "Junior Ann Ray" is a student called Ann Ray, but "Junior Ray" may be a whole name.
  if english.descriptions.has(token.text.lower_ascii())
      and next is some(second)
      and next_name_word(paragraph, second) is not none {
    return none
  }

  is_part_of_name = english.is_common_name(token.text)
    and (next is not none or detached_given_name(paragraph, index) is not none)
  if is_part_of_name or is_name_word(paragraph, index) { index } else { none }
}

// Returns the word that continues a name after this token, passing over particles such as "de la".
fn next_name_word(paragraph: Paragraph, index: Int) -> Size? {
  for next in index + 1..=index + 1 + max_particles {
    token = paragraph.at(next)
    if token.gap is :nothing or token.position is :starts_sentence { break }
    if is_name_word(paragraph, next) { return next }
    if not english.particles.has(token.text) { break }
  }

  none
}

// This is the Ray in: Robert "Big Bob" Ray.
fn after_nickname(paragraph: Paragraph, index: Int) -> Size? {
  if not marks.may_open_aside(paragraph.at(index + 1).text) { return none }
  if not paragraph.at(index + 2).is_capitalized() { return none }
  close = if paragraph.at(index + 3).is_capitalized() { index + 4 } else { index + 3 }
  if not marks.may_close_aside(paragraph.at(close).text) { return none }
  next_name_word(paragraph, close)
}

fn suffix_after_comma(paragraph: Paragraph, index: Size) -> Size? {
  has_suffix =
    paragraph.at(index + 1).text == "," and english.name_suffixes.has(paragraph.at(index + 2).text)
  if has_suffix { index + 2 } else { none }
}

fn is_name_word(paragraph: Paragraph, index: Int) -> Bool {
  token = paragraph.at(index)
  is_date = english.weekdays.has(token.text)
    or (english.months.has(token.text) and paragraph.at(index + 1).kind is :number)
  if token.kind is not :word or is_date or is_first_person(token.text) { return false }
  if not token.is_capitalized() { return has_prefix(token.text) }

  // In the middle of a sentence, even a common word is a name if it has a capital.
  token.position is :inside_sentence or not english.is_common_word(token.text)
}

fn is_first_person(word: Str) -> Bool {
  word == "I" or word.starts_with("I'") or word.starts_with("I’")
}

// Whether it's like al-Hassan, d'Angelo or deVos.
fn has_prefix(word: Str) -> Bool {
  (prefix, name) = unicode.split_prefix_where(word, char => not unicode.is_upper(char))
  not name.is_empty()
    and (english.particles.has(prefix) or english.name_prefixes.has(text_search.fold(prefix)))
}

// Returns the Ray in Ray-led, Ray'll, RAY'S, Ray.Then or Ray1. Ray-Cruz and O'Neil have no such
// ending.
pub fn stem_of(word: Str) -> Str? {
  (name, footnote) = unicode.split_suffix_where(word, char => char.is_digit())
  if not footnote.is_empty() { return name }

  (front, ending) = unicode.split_suffix_where(word, char => unicode.is_letter(char))
  if front.strip_suffix(".") is some(stem) { return stem }
  (stem, link) = unicode.split_suffix_where(front, char => is_hyphen(char) or char is '\'' | '’')
  is_second_name = tokens.starts_with_capital(ending) and ending != unicode.upper(ending)
  if link.is_empty() or is_second_name { none } else { stem }
}

fn is_hyphen(char: Char) -> Bool { char is '-' | '\u{2010}' | '\u{2011}' }

// Returns the surnames that may be hidden in its words, as Ray is in "Bo Ray-co-led" and in
// "Bo Ray-Cy Kim".
pub fn Mention.stems(self, paragraph: Paragraph) -> List<Str> {
  var stems = List<Str>()
  for index in @name_start + 1..=@last {
    word = paragraph.at(index)
    if not is_main_word(word) { continue }
    if stem_of(word.text) is some(stem) {
      stems.push(stem)
      if stem_of(stem) is some(shorter) { stems.push(shorter) }
    } else if index < @last and word.text.cut_last('-') is (front, some(_)) {
      stems.push(front)
    }
  }

  stems
}

// Returns the Bo in `Bo "the Kid" Ray`, `[Bo] Ray` or `anti-Bo Ray`, given the index of Ray.
pub fn detached_given_name(paragraph: Paragraph, surname: Int) -> Str? {
  is_adjacent = paragraph.at(surname - 1).is_capitalized()
  if is_adjacent or paragraph.at(surname).position is :starts_sentence { return none }

  var index = surname - 1
  while is_filler(paragraph.at(index)) { index -= 1 }
  if aside_start(paragraph, index) is some(start) { index = start - 1 }

  word = paragraph.at(index)
  if is_name_word(paragraph, index) or english.is_common_name(word.text) { return word.text }
  if word.is_capitalized() or not word.has_capital() { return none }
  word.text.cut_last('-').1 else word.text
}

fn is_filler(token: Token) -> Bool {
  token.is_markup() or token.text is "[" | "]" or english.particles.has(token.text)
}

// Returns the first token of the short aside, in marks or parentheses, that ends at this one.
fn aside_start(paragraph: Paragraph, end: Int) -> Int? {
  is_closed = marks.may_close_aside(paragraph.at(end).text)
  if not is_closed or not paragraph.at(end - 1).is_wordlike() { return none }
  for start in reverse end - max_aside_size..end {
    if marks.may_open_aside(paragraph.at(start).text) { return start }
  }

  none
}

// Whether it's like "Mary Jo" or "Bo T.", which may have no surname in it.
pub fn Mention.may_be_given_name(self, paragraph: Paragraph) -> Bool {
  last = paragraph.at(@last)
  last.is_initial() or english.second_given_names.has(unicode.lower(last.text))
}

// Such a title may be someone else's, as in a list with "Bo Kim, Treasurer" above "Ann Ray".
pub fn Mention.title_ends_line(self, paragraph: Paragraph) -> Bool {
  @title is not none and paragraph.at(@name_start).gap is :line_break
}

pub fn Mention.name(self, paragraph: Paragraph) -> Text {
  phrases.key_of(paragraph.tokens[@name_start..=@last])
}

// Returns text that's to take its place, with a capital if it starts a sentence.
pub fn Mention.capitalized_if_first(self, paragraph: Paragraph, text: Str) -> Text {
  if paragraph.at(@first).position is :starts_sentence { tokens.capitalized(text) } else { text }
}

// Whether a word of a name could be its surname.
fn is_main_word(token: Token) -> Bool {
  token.kind is :word
    and not token.is_initial()
    and not english.name_suffixes.has(token.text)
    and not english.particles.has(token.text)
}

// Returns each word that might be the surname, which is any but the first of several.
pub fn Mention.possible_surnames(self, paragraph: Paragraph) -> List<Str> {
  later = paragraph.tokens[@name_start + 1..@last + 1].filter(token => is_main_word(token))
  if later.is_empty() { [paragraph.at(@name_start).text] } else { later.map(token => token.text) }
}

// Returns the surname of a full name, or none if it's unclear, as it is in "Ana Garcia Lopez".
pub fn Mention.surname(self, paragraph: Paragraph) -> Text? {
  var words = paragraph.tokens[@name_start + 1..@last + 1]
  while words.first() is some(word) and word.is_initial() { words = words[1..] }
  while words.last() is some(word) and (english.name_suffixes.has(word.text) or word.text == ",") {
    words = words[..words.size - 1]
  }

  last = try words.last()
  if not is_main_word(last) or may_be_letters(last.text, paragraph.at(@name_start).text) {
    return none
  }

  has_only_particles =
    words[..words.size - 1].all(word => english.particles.has(word.text.lower_ascii()))
  if has_only_particles { phrases.key_of(words) } else { none }
}

// Whether a name's last word is like VIII, X or MD. Its capitals mean nothing in "ANN RAY".
fn may_be_letters(last: Str, first: Str) -> Bool {
  last is "PhD" | "Esq" or (last == unicode.upper(last) and first != unicode.upper(first))
}
