# The sheet that a new server starts with. A rule that's left out isn't applied.

spell: adviser = advisor
spell: advisers = advisors
spell: email = e-mail
spell: website = web site, Web site
spell: percent = per cent
spell: OK = okay
spell: toward = towards
query: alumni = Is this more than one person?
