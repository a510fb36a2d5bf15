const rules = "title: Supt. = Superintendent, school chief\nperson: bell hooks = hooks"

// Lists the names, with each title in brackets.
fn found(text: Str) -> Text {
  style = sheet.parse(rules) catch _ { panic("the sheet is valid") }
  paragraph = tokens.read(text, style.abbreviations)
  names: List<Text> = find(paragraph, style).map(mention => match mention.title {
    some(title) => "[{title}] {mention.name(paragraph)}"
    none => mention.name(paragraph)
  })

  names.join("; ")
}

test found {
  "Yesterday Ann\nRay's aide met Li He Tuesday."         => "Ann Ray; Li He"
  "Ask Dr. de la Cruz, school chief Bo Kim or Supt. Li." => "[Dr.] de la Cruz; [Supt.] Bo Kim; [Supt.] Li"
  "Student Body President Ann Ray saw John Dean."        => "Student Body; [President] Ann Ray; John Dean"
  "The Rev. Dr. Al Ray, Jr. Bo Kim III left."            => "[Dr.] Al Ray, Jr.; Bo Kim III"
  "Junior Ann Ray left. Junior Ray left. An Vo left."    => "Ann Ray; Junior Ray; An Vo"
  `I saw Robert "Bob" Ray and Omar al-Hassan May 3.`     => `Robert "Bob" Ray; Omar al-Hassan`
  "We read bell hooks and J.K. Rowling."                 => "bell hooks; J.K. Rowling"
}

fn surname_of(name: Str) -> Text? {
  paragraph = tokens.read(name)
  find(paragraph, Sheet {})[0].surname(paragraph)
}

test surname_of {
  "Ann Ray"               => "Ray"
  "Ann T. O’Neil-Ray Jr." => "O'Neil-Ray"
  "Ana de la Cruz"        => "de la Cruz"
  "Dick Van Dyke"         => "Van Dyke"
  "Ana Garcia Lopez"      => none
  "Ann T."                => none
  "Ann"                   => none
}
