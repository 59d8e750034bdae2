# Notes

## Open questions
None.

## Rules that must always hold
1. I'm never shown a cause that came after its effect.
2. A link that the logs didn't state, or leave in doubt, is always marked as uncertain.
3. A person pressing a switch is never one side of a fight, also when the switch's own report stands
   between the press and the rule. README.md gives the limits, where the logs can't show the press.
4. A repeated report of the same state is no change: it obeys no toggle, and doesn't make, break or
   hide a fight.
5. What I see depends on what the logs say, and not on when their lines reached the panel.
6. The example that I save is the shortest seen, and never replaces a shorter one.
7. Dismissing hides only what I chose, lasts until I restore it, and never undoes a colleague's.
8. Saving never loses what a tester wrote, even when a disk fails or two panels save at once.
   README.md gives the one limit.
9. A command that a person has overridden is never waited for again.
10. A passing, offline or back report is never a turn of a fight, and never ends one.
11. A press's first change stays the person's, however many passing reports come first.
12. Two spellings of a number are one state of a numeric device, and different numbers never are.
13. A shifted log gives the same links and findings as it would with its times rewritten.
14. Every step that I open or save gives the time that I'll find in its log.
15. Rotating the logs never makes a line count twice. README.md gives the limits.
16. Each arrow in a loop's name is a trigger that its example shows.
17. A device that's waiting stays so until it obeys, is overridden or gets a newer command.

## Other rules
- The logs are in the program's own format, which README.md gives. A hub's log needs converting to it.
- "Repeatedly" means four changes in a row of one device, made in turn by two rules, in which each rule
  puts back its own state. Each has to follow the last within five minutes, or the tester's own time.
- The first change that a press leads to on each device is the person's, however many rules passed it
  on. Later ones are the rules' own, so a press can start a fight without being a side of it.
- Doubt goes the person's way. With guessed links, a press followed by two rules can't be told from a
  press that two rules passed on. So the next three lines excuse a press's later changes, though that
  may hide a fight.
- Guesses can't tell apart a rush of presses, each within 2 s of the last. So if a press of a rush
  leads to a rule that fires within 2 s of the latest, that rule's later changes are the person's too,
  unless ids link them to the press.
- A change that ids link to a press is the person's, if the last that the press was credited with on
  that device was only a guess.
- If one firing that a press led to seems to set a device to the same state twice, and either link to
  it is uncertain, the second change is the person's.
- A loop's name begins with its rule's earlier firing. After each rule comes the one that follows its
  last firing inside that chain, so a, b, c, b, a is `a → b → a`. The name is then turned to begin
  alphabetically. One name is one finding, and its example is the whole chain.
- A rule that triggers itself with no other rule between is shown as a loop.
- Events with the same time go in the order of the logs on the command line, and then of their lines.
  But a line waits for another log's line whose id it gives as its cause. If that id was used before, it
  only waits if the other line is a press or ids link it to one, even ids that the logs differ on. A link
  through the waiting line, or a later one of its log, doesn't count. That's settled when the line
  becomes the next in its log. If every log is waiting, a wait for a reused id gives way first.
  Failing all that, a log goes first while it has a press to come. Names and guesses don't reorder logs.
- A link through an id that the logs differ on counts as a guess in all of the other rules. Only lines
  that go before the effect can differ, so one of the same time that's ordered after it adds no `?`.
- A cause that's named but comes later, as when clocks disagree, isn't linked, and nothing is guessed
  in its place. The event shows "no earlier ID".
- For 2 s after a press, a rule or a command that names no cause is put down to that press, or to the
  latest event if the press led to it.
- A change within 2 s of a press of that name is the person's, even if a `toggle` command is unanswered,
  so a rule that toggles a lamp just after a press of it goes uncredited. If a command for that very
  state is unanswered as well, the later command wins.
- A device may use one id for all of its reports. So a repeat that has its original's id and no cause is
  only guessed to be a copy of it, and within 2 s of a press of that name is put down to the press. A
  copy can thus add a `?` to a finding, or move a chain to a later press.
- Only a press is guessed as a sensor's cause. A loop through the room itself needs `by=` or `cause=`.
- A switch's report may be linked to an older press whose value it matches. If the switch was pressed
  again in the 2 s before the report, the next change of each device is the person's once more.
- A device's first report that isn't passing or offline is a change. Values are compared as text,
  ignoring ASCII case, so `21` and `21.0` differ unless the device is numeric or ramps. Names are
  compared exactly.
- The order of the lines in the devices file doesn't matter. If they make a word both passing and
  offline, the line at fault is the first by which they do, which may be a `numeric` or `ramps` line.
  A `#` only begins a comment at the start of a line.
- A marked report may obey a command, but only a change answers a command or a press when links are
  guessed. So a later change to that value is still linked to it, as rules 10 and 11 need.
- A change doesn't take the cause of the passing reports before it.
- The State column grows to fit a passing or offline device's two values, up to 44 columns. If such a
  device has no change and no wait, Enter opens the chain behind its latest report.
- A repeated reading or report is never taken for a cause, unless a line gives its id.
- Any change by a person, a third rule or an unknown cause ends a run of reversals. That includes a
  state such as `opening`, unless the devices file makes it passing or offline. Each further turn of a
  fight counts as seeing it once more.
- A loop that takes more than 24 uncertain links to close is put down to coincidence, and isn't shown.
  An uncertain loop that was only seen once is listed last.
- A fight is certain if each change is certainly its rule's, whatever triggered the rules. So doubt
  about what set a rule off gives its fight no `?`, though the example marks that link.
- A press for the commanded value ends no wait. After an override, a newer command starts a new one.
- A device whose latest report already says what it's told has obeyed. If a change since it last
  obeyed carried out an older command, even a toggle, it's waiting again, unless it was last told to
  toggle. The change may name the older command or the rule that sent it. That wait is uncertain unless
  one of those changes has a certain link, and no other wait is. Its steps, its file and its dismissal
  are the same with or without the `?`.
- The shortest example has the fewest events, then takes the least time, and then came first.
- A finding has one example file. If that has lost its `Length:` line, or dismissed.json is damaged,
  the panel says so and leaves the file alone. It doesn't start with a damaged dismissed.json.
- An example isn't replaced if it changes during the save, or if the system can tell that a program has
  it open for writing. The panel says "Not saved". An old file has the example's permissions.
  Checking for an edit just before replacing the example is enough.
- A crash, or a disk that keeps failing, may leave a spare copy of an example as an old file. After
  "Not saved" for a failing disk, the example may have been replaced all the same, and the old one kept.
- A dismissal goes by the finding's name alone, so it hides any loop that has that name now, whichever
  version of the panel saved it.
- Dismissing a waiting device hides its later waits too, but the list of devices still shows them.
- A panel picks up other panels' dismissals when it starts, and when it dismisses or restores one.
- A line isn't read until its line break is written, and one with an unknown field is skipped.
- If a log is edited, trimmed or copied over, the events that were already read aren't added again,
  unless the file begins at the log's latest instant, as its successor might. What was read of a line
  that's since been changed or removed stays, with its old line number, until the panel is restarted.
  An edit that keeps the file's length may not be noticed.
- A rotated file's events go on being shown under the name that the panel first read it by, as in
  `hub.log:7`, even those that were only ever in `hub.log.1`. A line that can't be read is listed once,
  under the name that it was found by.
- All of these rules go by shifted times, apart from rule 14. By the logs' own times alone, a cause could
  seem to follow its effect, against rule 1. So a chain or an example that has a shifted step follows each
  logged time with its shift on the screen, and with the shifted time in a file. One that has none looks
  as it does without `--shift`.
- A shift has just one sign, so `++2s` and `-+2s` are refused. A shift of 0 counts as its log's one shift.
  Shifts are checked before any file is read.
- A log has to be a plain file that exists at the start, and can't be given twice.
