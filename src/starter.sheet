# The sheet that a new server starts with. A rule that's left out isn't applied.

spell: adviser = advisor
spell: advisers = advisors
spell: email = e-mail
spell: website = web site, Web site
spell: percent = per cent
spell: OK = okay
spell: toward = towards
query: alumni = Is this more than one person?

spell out below: 10
figures after: age, ages, aged, chapter, grade, page, pages, room, No., p., pp., Vol.
figures before: percent, a.m., p.m., am, pm, o'clock, cents, degrees, mph, million, billion

title: Dr. = Doctor, Dr
title: Prof. = Professor, Prof
title: Gov. = Governor
title: Rep. = Representative
title: Sen. = Senator
title: Vice President = Vice-President
not a person: New York, White House
first mention: full name
later mention: surname

dashes: spaced
single spaces: yes
serial comma: no
commas inside quotes: yes
