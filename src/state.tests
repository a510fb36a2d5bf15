import ./article { Article }

fn edition(text: Str) -> Edition { Edition { editor: "ann", saved_at: Moment.epoch(), text } }

// Whether the store would save this change to a state that has one edition.
fn is_allowed(change: fn(edit State)) -> Bool {
  var saved = State {}
  saved.editions.insert(1, edition("# Old"))
  var changed = copy saved, tx = saved_state.fake_tx("", Moment.epoch())
  change(edit changed)
  saved_state.run_rules(saved, changed, edit tx)
  tx.broken_rule is none
}

test "an edition can be added, but not changed or removed" {
  expect is_allowed(state => state.editions.insert(2, edition("# New")))
  expect not is_allowed(state => state.editions.put(1, edition("# New")))
  expect not is_allowed(state => { _ = state.editions.remove(1) })
}

// Each rule about the name AL, and the surname that it gives, if it says that's a person.
const name_rules: [(Str, Str?)] = [
  ("person: AL = Vo", "Vo"),
  ("person: AL = Al", "Al"),
  ("surname only: AL = Vo", "Vo"),
  ("not a person: AL", none),
  ("not a person: Elm, AL, Oak", none),
]

test "a revision is refused at the later of two rules exactly when they disagree about a name" {
  ((first, one), (second, other)) = (each(name_rules), each(name_rules))
  (name, is_same) = each(("Al O'Day Vo", true), ("Al  O’Day Vo", true), ("Al Vo", false))
  text = "{first.replace("AL", "Al O'Day Vo")}\n\n{second.replace("AL", name)}\n# The end"
  var state = State {}
  if is_same and one != other {
    expect state.revise(0, edition("{text}\nA later mistake")) fails Refusal.bad_sheet(BadLine {
      line_number: 3,
      ..,
    })

    expect state.latest() == 0
  } else {
    expect state.revise(0, edition(text)) == 1
  }
}

test "an edition that was saved with a name as a person and as not one still works" {
  text = "later mention: surname\nnot a person: Ann Ray\nperson: Ann Ray = Ray"
  var state = State {}
  state.editions.insert(1, edition(text))
  expect state.text_of(1) == text

  var article = Article(state.sheet_in_force().1)
  corrected =
    article.correct("Bo Kim said so. Bo Kim left. Ann Ray said so. Ann Ray left.", is_last: true)
  expect corrected.text == "Bo Kim said so. Kim left. Ann Ray said so. Ann Ray left."
  expect state.revise(1, edition("person: Ann Ray = Ray")) == 2
}
