// The everyday marks that a rule may look for beside a word. A straight one may face either way.
//
// quotes.stet has its own, longer lists, since it has to find speech in any marks. So does
// sheet.stet, whose list can never change.

pub fn may_open(text: Str) -> Bool { text is "\"" | "“" | "'" | "‘" }

pub fn may_close(text: Str) -> Bool { may_close_double(text) or may_be_apostrophe(text) }

pub fn may_close_double(text: Str) -> Bool { text is "\"" | "”" }

pub fn may_be_apostrophe(text: Str) -> Bool { text is "'" | "’" }

// An aside, such as a nickname, is in marks or in parentheses.
pub fn may_open_aside(text: Str) -> Bool { may_open(text) or text == "(" }

pub fn may_close_aside(text: Str) -> Bool { may_close(text) or text == ")" }
