fn problem(text: Str) -> Text {
  _ = parse(text) catch e { return "{e.line_number}: {e.problem}" }
  "none"
}

test problem {
  "# A comment\r\n\n title :\tDean of Students" => "none"
  "\ntitle Quarterback"                         => "2: expected a rule's name and a colon"
  "spell out below: 2"                          => "1: there's no answer called spell out below"
  "title: Supt. = Superintendent"               => "1: only the sheet can set a title's style"
  "title: Supt. ="                              => "1: only the sheet can set a title's style"
  "title:"                                      => "1: a phrase is empty"
  "title: Dean\u{1b}"                           => "1: it has a control character"
  "person: Ann Ray"                             => "1: expected A = B"
  "person: Ann Ray = Ra"                        => "1: Ra isn't part of Ann Ray"
  "not a person: Oak Ridge,,Elm"                => "1: a phrase is empty"
  "not a person: \"Oak Ridge\""                 => "1: a phrase can't have a quotation mark"
}

expect problem("title: {"A".repeat(493)}") == "none"
expect problem("title: {"A".repeat(494)}") == "1: it's over 500 bytes"

test "two answers about one phrase have to agree, however it's spaced or its apostrophe is typed" {
  lines = ["person: AL = O'Day", "person: AL = Al", "not a person: Elm, AL", "title: AL"]
  (first, second) = (each(lines), each(lines))
  (earlier, later) = (first.replace("AL", "Al O'Day"), second.replace("AL", "Al  O'Day"))
  expect problem("{earlier}\n\n{later.replace("'", "’")}")
    == if first == second { "none" } else { "3: an earlier answer disagrees about Al  O’Day" }
}
