// Counts the quotations that are open as a paragraph's marks are read.
import ./english
import ./tokens { Paragraph }

// What a quotation's repeated mark came at the start of.
type Repeat = paragraph | line

// The open quotations of one kind, double or single, each of which is inside the one before.
pub type Nest {
  pub readonly depth: Size,

  // Before this token, a mark only repeats that of a quotation that ran on.
  pub readonly repeats_end: Size = 0,
  last_repeat: Repeat? = none,
}

// What an opening mark starts. A repeated one only continues a quotation.
pub type Opening = outermost | inner | repeated

// Whether it's sure which quotation a mark has closed. It isn't if what was taken for a repeated
// mark may have opened an inner one, and the speech may then go on.
pub type Closing = sure | doubtful

pub fn Nest.new(depth: Size) -> Nest { Nest { depth } }

// Notes that the mark at this token repeats that of a quotation from the paragraph before.
pub fn Nest.note_repeat(edit self, index: Size) { @repeats_end = index + 1 }

pub fn Nest.is_repeat(self, index: Int) -> Bool { index < @repeats_end }

pub fn Nest.open(edit self, paragraph: Paragraph, index: Int) -> Opening {
  if @depth > 0 and (@is_repeat(index) or may_start_paragraph(paragraph, index)) {
    @last_repeat = if @is_repeat(index) { Repeat.paragraph } else { :line }
    return :repeated
  }

  @depth += 1
  if @depth > 1 { :inner } else { :outermost }
}

pub fn Nest.close(edit self, paragraph: Paragraph, index: Int) -> Closing {
  repeat = if @depth == 1 { @last_repeat.take() } else { none }

  // That's more likely an inner quotation, so the outer one stays open.
  if repeat is not none and ends_quoted_word(paragraph, index) { return :doubtful }

  @depth = max(@depth - 1, 0)
  if repeat is some(:line) and index + 1 < paragraph.tokens.size { :doubtful } else { :sure }
}

// A mark that could face either way closes a quotation if one is open, and otherwise opens one.
pub fn Nest.open_or_close(edit self, index: Int) {
  if not @is_repeat(index) {
    @depth = if @depth > 0 { @depth - 1 } else { 1 }
  }
}

pub fn Nest.ensure_open(edit self) { @depth = max(@depth, 1) }

// Whether it's like the second mark in `"Okay" is fine`, and not in `"Okay" he said`.
fn ends_quoted_word(paragraph: Paragraph, index: Int) -> Bool {
  (before, next) = (paragraph.at(index - 1), paragraph.at(index + 1))
  before.kind is not :symbol
    and not before.text.ends_with(".")
    and next.is_wordlike()
    and not next.is_capitalized()
    and not [1, 2, 3].any(step => english.speech_verbs.has(paragraph.at(index + step).text))
}

// Without blank lines between paragraphs, the mark that continues a quotation starts a line.
fn may_start_paragraph(paragraph: Paragraph, index: Int) -> Bool {
  before = paragraph.at(index - 1).text
  paragraph.at(index).gap is :line_break and (before.ends_with(".") or before is "?" | "!")
}
