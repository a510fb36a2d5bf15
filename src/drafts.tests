// Makes a random style sheet, and an article along with what that sheet says it should become.
//
// Each piece of the article is written twice, as it's typed and as README.md says it comes back. So
// this calls none of the program's code, and has no way to go wrong together with it.
import random
import ./draws { pick }

// In `styled`, each query is shown as [?] before the text that it's about.
pub data Draft { sheet: Text, typed: Text, styled: Text }

// Each field is none or false if the sheet leaves that rule out.
data Style {
  threshold: Int?,
  spellings: List<Int?>,  // which of each pair in `spelling_pairs` is preferred
  title: Int?,            // which of `titles` is preferred
  dash: Text?,
  serial_comma: Bool?,
  has_single_spaces: Bool,
  has_figure_words: Bool,
  has_query: Bool,
}

const spelling_pairs: [[Str; 2]] = [
  ["adviser", "advisor"],
  ["email", "e-mail"],
  ["website", "web site"],
  ["café", "cafe"],
  ["gray", "grey"],
]

const titles: [Str] = ["Prof.", "Professor"]

// A number, its word and its ordinals. They're on both sides of each threshold that's drawn.
const numbers: [(Int, Str, Str, Str)] = [
  (0, "zero", "0th", "zeroth"),
  (2, "two", "2nd", "second"),
  (3, "three", "3rd", "third"),
  (9, "nine", "9th", "ninth"),
  (10, "ten", "10th", "tenth"),
  (12, "twelve", "12th", "twelfth"),
  (13, "thirteen", "13th", "thirteenth"),
  (20, "twenty", "20th", "twentieth"),
  (21, "twenty-one", "21st", "twenty-first"),
  (48, "forty-eight", "48th", "forty-eighth"),
  (99, "ninety-nine", "99th", "ninety-ninth"),
]

fn maybe<T: Copy>(edit rng: random.Rng, choices: [T]) -> T? {
  if rng.below(4) == 0 { none } else { pick(edit rng, choices) }
}

fn draw_style(edit rng: random.Rng) -> Style {
  Style {
    threshold: maybe(edit rng, [0, 3, 10, 13, 21, 100]),
    spellings: spelling_pairs.map(_ => maybe(edit rng, [0, 1])),
    title: maybe(edit rng, [0, 1]),
    dash: maybe(edit rng, [Text(" — "), "—"]),
    serial_comma: maybe(edit rng, [true, false]),
    has_single_spaces: rng.below(4) > 0,
    has_figure_words: rng.below(4) > 0,
    has_query: rng.below(4) > 0,
  }
}

fn Style.rules(self) -> List<Text> {
  var rules = List<Text>()
  if @threshold is some(limit) { rules.push("spell out below: {limit}") }
  for index, pair in spelling_pairs {
    if @spellings[index] is some(best) { rules.push("spell: {pair[best]} = {pair[1 - best]}") }
  }

  if @title is some(best) { rules.push("title: {titles[best]} = {titles[1 - best]}") }
  if @dash is some(dash) {
    rules.push("dashes: {if dash == "—" { "closed" } else { "spaced" }}")
  }

  if @serial_comma is some(yes) { rules.push("serial comma: {if yes { "yes" } else { "no" }}") }
  if @has_single_spaces { rules.push("single spaces: yes") }
  if @has_figure_words {
    rules.append(["figures after: room", "figures before: percent"])
  }

  if @has_query { rules.push("query: alumni = More than one?") }
  rules
}

type Writer {
  rng: random.Rng,
  style: Style,
  typed: Text = "",
  styled: Text = "",
  is_spoken: Bool = false,
}

fn Writer.pick<T: Copy>(edit self, choices: [T]) -> T { pick(edit @rng, choices) }

// Adds text that the style changes to `styled`, unless it's in speech.
fn Writer.add(edit self, typed: Str, styled: Str) {
  @add_anywhere(typed, if @is_spoken { typed } else { styled })
}

fn Writer.add_anywhere(edit self, typed: Str, styled: Str) {
  @typed.add(typed)
  @styled.add(styled)
}

fn Writer.keep(edit self, text: Str) { @add_anywhere(text, text) }

fn Writer.number(edit self) {
  (value, word, nth, ordinal) = @pick(numbers)
  threshold = @style.threshold else return @keep("{@pick([Text("{value}"), word, nth])} cats")

  figure = "{value}"
  usual: Text = if value < threshold { word } else { figure }
  listed = if @style.has_figure_words { figure } else { usual }
  typed = @pick([figure, word])
  match @rng.below(6) {
    0 | 1 => @add("{typed} cats", "{usual} cats")
    2 => @add("the {nth} try", "the {if value < threshold { ordinal } else { nth }} try")
    3 => @add("{typed} percent more", "{listed} percent more")
    4 => @add("room {figure} again", "room {listed} again")
    else => {
      doubt = if value < threshold { "[?]" } else { "" }
      @add("Apollo {figure} again", "Apollo {doubt}{figure} again")
    }
  }
}

fn Writer.spelling(edit self, at_start: Bool) {
  index = @rng.below(spelling_pairs.size)
  typed = @pick(spelling_pairs[index])
  best = if @style.spellings[index] is some(side) { spelling_pairs[index][side] } else { typed }
  if at_start { @add(with_capital(typed), with_capital(best)) } else { @add(typed, best) }
}

fn with_capital(word: Str) -> Text { word[..1].upper_ascii() + word[1..] }

fn Writer.list(edit self) {
  has_comma = @rng.below(2) == 0
  start = if has_comma { "tea, figs," } else { "tea, figs" }
  differs = @style.serial_comma is some(is_wanted) and is_wanted != has_comma
  @add("{start} and jam", "{start} {if differs { "[?]" } else { "" }}and jam")
}

// No rule changes these, though each has something that one would change elsewhere.
const exceptions: [Str] = [
  "$5 more", "5% more", "3.5 cats", "250 cats", "a 9-year-old", "May 3 news", "the 7:30 bus",
  "x.edu/advisor now", "#grey posts", "a professor", "advisory cafes",
]

fn Writer.phrase(edit self) {
  match @rng.below(10) {
    0..=2 => @number()
    3 | 4 => @spelling(at_start: false)
    5 => {
      typed = @pick(titles)
      best = if @style.title is some(side) { titles[side] } else { typed }
      @add("{typed} Ann Ray there", "{best} Ann Ray there")
    }
    6 => @list()
    7 => @add("alumni", if @style.has_query { "[?]alumni" } else { "alumni" })
    8 => @add_anywhere("what isn't Jo's", "what isn’t Jo’s")
    else => @keep(@pick(exceptions))
  }
}

// Adds what comes between two phrases.
fn Writer.link(edit self) {
  match @rng.below(4) {
    0 => {
      typed = @pick(["--", " -- ", "—", " — "])
      @add(typed, @style.dash else typed)
    }
    1 => {
      (typed, single) =
        @pick([("  with ", " with "), (" with   ", " with "), (" ; then ", "; then ")])
      @add(typed, if @style.has_single_spaces { single } else { typed })
    }
    else => @keep(@pick([" with ", "\nwith ", " with\r\n"]))
  }
}

fn Writer.clause(edit self) {
  for index in 0..=@rng.below(3) {
    if index > 0 { @link() }
    @phrase()
  }
}

// The marks as they're typed and as they come back, and a quotation to go inside them.
const marks: [([Str; 3], [Str; 3])] = [
  (["\"", "\"", "'go'"], ["“", "”", "‘go’"]),
  (["“", "”", "‘go’"], ["“", "”", "‘go’"]),
  (["'", "'", "\"go\""], ["‘", "’", "“go”"]),
  (["‘", "’", "“go”"], ["‘", "’", "“go”"]),
  (["«", "»", "'go'"], ["«", "»", "‘go’"]),
  (["«", "»", "‹go›"], ["«", "»", "‹go›"]),
  (["‹", "›", "\"go\""], ["‹", "›", "“go”"]),
]

// It may run across paragraphs, and the sentence goes on after it.
fn Writer.quotation(edit self) {
  (typed, curled) = @pick(marks)
  @is_spoken = true
  for index in 0..=@rng.below(3) {
    if index > 0 { @keep(".\n\n") }
    @add_anywhere("{typed[0]}We saw ", "{curled[0]}We saw ")
    if @rng.below(3) == 0 { @add_anywhere("{typed[2]} on ", "{curled[2]} on ") }
    @clause()
  }

  @add_anywhere(" today,{typed[1]}", " today,{curled[1]}")
  @is_spoken = false
}

fn Writer.sentence(edit self) {
  match @rng.below(6) {
    0 => {
      (value, word, _, _) = @pick(numbers)
      figure = "{value}"
      @add(figure, if @style.threshold is none { figure } else { with_capital(word) })
    }
    1 => @spelling(at_start: true)
    2 => @quotation()
    3 => {
      @keep("She told of ")
      @clause()
      @keep(@pick([" there: ", " with "]))
      @quotation()
    }
    else => @keep("They")
  }

  @keep(" said there were ")
  @clause()
  @keep(@pick([".", "?", "!"]))
}

pub fn draft(seed: u64) -> Draft {
  var rng = random.new(seed)
  style = draw_style(edit rng)
  var rules = style.rules()
  rng.shuffle(edit rules)

  var writer = Writer { rng, style }
  for _ in 0..=writer.rng.below(5) {
    // A line that starts with > is speech, to the end of its paragraph.
    is_block = writer.typed.ends_with("\n") and writer.rng.below(6) == 0
    if is_block {
      writer.is_spoken = true
      writer.keep("> We saw ")
      writer.clause()
      writer.is_spoken = false
    } else {
      writer.sentence()
    }

    writer.keep(if is_block { ".\n\n" } else { writer.pick([" ", "\n", "\n\n"]) })
  }

  writer.keep("The end.\n")
  Draft { sheet: rules.join("\n"), typed: writer.typed, styled: writer.styled }
}
