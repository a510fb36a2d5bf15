// What the rules know about English, whatever the style sheet says.

// Makes a set from words that are separated by spaces or line breaks.
pub fn word_set(words: Str) -> Set<Text> { Set.of(words.words().map(word => Text(word))) }

// These come before a name or a number, so their period doesn't end a sentence.
pub const leading_abbreviations = word_set("""
  Mr. Mrs. Ms. Mx. Dr. Prof. Rev. Sen. Rep. Gov. Pres. Gen. Col. Capt. Lt. Sgt. Det. St. Mt. Ft.
  Jan. Feb. Mar. Apr. Aug. Sep. Sept. Oct. Nov. Dec. Vol. vol. pp. vs. approx.
  """)

// The period of one of these may also end a sentence. In capitals, a title may be something else.
pub const trailing_abbreviations = word_set("""
  Jr. Sr. Inc. Corp. Co. Ltd. Ave. Blvd. Rd. Dept. etc. MR. MRS. MS. MX. DR. PROF.
  """)

// A period after one of these is more often an abbreviation's than a sentence's, if a figure
// follows.
pub const figure_labels = word_set("""
  apt art bldg ca ch ep est ext fig figs hwy jul jun nos pg prop rm rte sec ste tel
  """)

// A period after one of these is more often an abbreviation's than a sentence's, if a title
// follows.
const title_modifiers = word_set("""
  adj adm admin assn assoc asst atty brig cmdr dep dept dir dist exec fmr gov intl jr lt maj natl
  prof ret sec sr supt univ
  """)

// So is one after these, which need their capital.
const states = word_set("""
  Ala Ariz Ark Calif Colo Conn Del Fla Ga Ill Ind Kan Ky La Md Mass Mich Minn Miss Mo Mont Neb Nev
  Okla Ore Pa Penn Tenn Tex Va Vt Wash Wis Wyo
  """)

// Whether a word that has a period after it may be like the Asst in "Asst. Prof."
pub fn is_abbreviated_modifier(word: Str) -> Bool {
  title_modifiers.has(word.lower_ascii()) or states.has(word)
}

// After one of these, 's stands for "is" or "has".
pub const contracted_subjects = word_set("it he she that there here who what where")

// Words that start with an apostrophe, as 'em does.
pub const elided_starts = word_set("em til till tis twas Tis Twas cause bout n")

// These are taken to start with one only if it was typed as ’, since speech may well start with
// them.
pub const rarely_elided_starts = word_set(
  "cept cos cuz fore fraid kay neath nother nuff round scuse sup tween twere twill twixt twould"
)

// Words that may end with an apostrophe, apart from plurals and those like runnin'.
pub const elided_ends = word_set("ol o an th n")

pub const weekdays = word_set("Monday Tuesday Wednesday Thursday Friday Saturday Sunday")

pub const months = word_set("""
  January February March April May June July August September October November December
  Jan. Feb. Mar. Apr. Aug. Sep. Sept. Oct. Nov. Dec.
  """)

pub const determiners =
  word_set("a an the this these those his her its my our their your every each")

// Words that join or open clauses. One is no part of a name, even with a sentence's capital.
const function_words = word_set("""
  i we you he she it they there here who whom whose what which that when where why how
  and but or nor so yet if as because although though while unless until since once whether than
  about above across after against along among around at before behind below beside besides between
  by despite during for from in inside into like near of off on onto outside over past per through
  to toward towards under unlike upon via with within without according
  is are was were be been has have had does did can could would should must not no yes
  all any both some many most several few other another only just even also nearly almost roughly
  now then today tonight yesterday tomorrow later earlier soon recently afterward still again
  however meanwhile instead finally first next last often sometimes never perhaps maybe
  either neither whenever wherever therefore otherwise previously currently eventually
  ask asked tell told meet met see contact call email thank thanks
  """)

pub fn is_common_word(word: Str) -> Bool {
  lower = word.lower_ascii()
  function_words.has(lower) or determiners.has(lower) or weekdays.has(word)
}

// These are known as titles even if the style sheet doesn't list them.
pub const titles = word_set("""
  Mr. Mrs. Ms. Mx. Mr Mrs Ms Mx Miss Dr. Dr Doctor Prof. Professor Dean Provost Chancellor Principal
  President Coach Mayor Gov. Governor Sen. Senator Rep. Representative Rev. Rabbi Imam Judge
  Officer Chief Sgt. Lt. Capt. Col. Gen. Det. Director Chair Secretary Treasurer Editor
  """)

// Words that say what someone is, and come just before their name.
pub const descriptions = word_set("""
  freshman first-year sophomore junior senior alumnus alumna major professor
  teacher coach captain spokesman spokeswoman spokesperson director manager president editor
  """)

// The words that introduce a relative.
pub const kin = word_set("""
  brother sister twin husband wife mother father son daughter cousin
  brothers sisters twins husbands wives mothers fathers sons daughters cousins
  """)

pub const particles = word_set("""
  de del dela delas delos della dei degli des di da das do dos du la le las los y
  van von vom zu af der den te ten ter bin bint binti ibn al el st.
  """)

// Particles that are joined to the name, as in al-Hassan.
pub const name_prefixes: [Str] = ["al-", "el-", "d'", "d’"]

// These are often the second half of a given name, as in Mary Jo.
pub const second_given_names = word_set("""
  ann anne beth claire ellen grace jane jean jo kate lou lynn mae marie sue
  bob joe paul carlos josé luis maria maría
  """)

pub const name_suffixes = word_set("Jr. Sr. Jr Sr II III IV")

// Whether it's one of the common words that are also names.
pub fn is_common_name(word: Str) -> Bool {
  word is "An" | "He" | "My" | "Per" | "So" | "AN" | "HE" | "MY" | "PER" | "SO"
}

pub const speech_verbs = word_set(
  "said says asked asks added adds told tells wrote writes explained recalled replied noted"
)

// A name with one of these words is a place's, an organization's or a job's.
pub const institution_words = word_set("""
  Academy Administration Affairs Agency Airlines Assembly Association Athletics Authority Avenue Bank
  Board Building Bureau Campus Center Centre Church City Club College Commission Committee Company
  Corp. Council County Daily Department District Executive Foundation Government Group Health Hospital
  Inc. Institute Journal Library Life Ministry Motors Museum News Office Officer Party Police Press
  Safety School Senate Services Society State States Student Team Times Union United University
  """)

// Those of them that are also surnames.
pub const institution_surnames =
  word_set("Bank Board Bureau Center Church Council Daily Officer Press States Union")
