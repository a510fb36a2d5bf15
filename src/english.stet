// What the rules know about English, whatever the style sheet says.

// Makes a set from words that are separated by spaces or line breaks.
pub fn word_set(words: Str) -> Set<Text> { Set.of(words.words().map(word => Text(word))) }

// These come before a name or a number, so their period doesn't end a sentence.
pub const leading_abbreviations = word_set("""
  Mr. Mrs. Ms. Mx. Dr. Prof. Rev. Sen. Rep. Gov. Pres. Gen. Col. Capt. Lt. Sgt. Det. St. Mt. Ft.
  Jan. Feb. Mar. Apr. Aug. Sep. Sept. Oct. Nov. Dec. Vol. vol. pp. vs. approx.
  """)

// The period of one of these may also end a sentence.
pub const trailing_abbreviations = word_set("Jr. Sr. Inc. Corp. Co. Ltd. Ave. Blvd. Rd. Dept. etc.")

// Words that start with an apostrophe, as 'em does.
pub const elided_starts = word_set("em til till tis twas Tis Twas cause bout n")

// Words that may end with an apostrophe, apart from plurals and those like runnin'.
pub const elided_ends = word_set("ol o an th n")
