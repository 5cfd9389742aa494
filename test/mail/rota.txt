Sun 2027-03-21 10:00-11:30  Welcome, hymn books  [welcome@stmarys.example]
  confirmed: Lee, Ann <ann@example.org>
  no answer: Zoë <zoe@example.org>

Sun 2027-03-28 06:00-07:00  Welcome, Easter dawn  [welcome@stmarys.example]
  moved from: Sun 2027-03-28 10:00-11:30
  confirmed: Zoë <zoe@example.org>
  ask again: Lee, Ann <ann@example.org>

Sun 2027-04-04 10:00-11:30  Welcome, hymn books  [welcome@stmarys.example]
  canceled

Sun 2027-04-11 10:00-11:30  Welcome, hymn books  [welcome@stmarys.example]
  confirmed: Lee, Ann <ann@example.org>
  no answer: Zoë <zoe@example.org>
