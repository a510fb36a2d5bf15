// The saved data, which is every edition of the style sheet.
import server/saved_state
import server/store
import ./sheet { BadLine, Sheet }

// Edition 0, which is in force until an editor revises it.
const starter_sheet: Str = embed "starter.sheet"

pub data Edition { editor: Text, saved_at: Moment, text: Text }

// The editions are numbered from 1, with no gaps.
pub type State { editions: store.Table<Int, Edition> = store.Table() }

pub State is store.Tables

pub const database = saved_state.Database<State>.new()

pub State is saved_state.Stored {
  fn rules(before: State, after: State, edit tx: saved_state.Tx) {
    editions_are_fixed = after.editions.all_old_rows(before.editions, _ => false)
    kept = tx.keeps_rule("an edition is never changed or removed", editions_are_fixed)
    proved require kept
  }
}

// The number of the edition that's in force.
pub fn State.latest(self) -> Size { @editions.size() }

pub fn State.text_of(self, number: Int) -> Text? {
  if number == 0 { starter_sheet } else { @editions.get(number)?.text }
}

// Returns the latest edition's number and its rules.
pub fn State.sheet_in_force(self) -> (Size, Sheet) {
  text = @text_of(@latest()) else panic("the editions have no gaps")
  (@latest(), sheet.parse(text) catch _ { panic("a sheet is checked before it's saved") })
}

// Why a revision was refused.
pub type Refusal = out_of_date(latest: Size) | bad_sheet(BadLine)

// Adds an edition and returns its number. `based_on` is the edition that the editor has revised.
pub fn State.revise(edit self, based_on: Int, take edition: Edition) -> Int fails Refusal {
  // Nobody overwrites a revision that they haven't seen.
  claim if succeeds { based_on == old @editions.size() and result == based_on + 1 }

  // The new edition is then in force, as its editor wrote it, and its sheet has no mistakes.
  claim if succeeds {
    @editions.size() == result and @editions.get(result) == some(edition)
  }

  claim if succeeds { sheet.parse(edition.text) succeeds }
  claim succeeds
    == (based_on == old @editions.size() and sheet.check_revision(edition.text) succeeds)

  if based_on != @latest() { fail Refusal.out_of_date(@latest()) }
  sheet.check_revision(edition.text) catch e { fail Refusal.bad_sheet(e) }
  @editions.insert(based_on + 1, edition)
  based_on + 1
}

pub fn State.history(self) -> List<Text> {
  @editions.all().map(row => "{row.key()} {row.value().saved_at} {row.value().editor}")
}
