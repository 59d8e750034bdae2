# Notes

## Open questions
None.

## Rules that must always hold
README.md's limits say where the panel can't yet keep one of these.

1. I'm never shown a cause that came after its effect.
2. A link that the logs didn't state, or leave in doubt, is always marked as uncertain.
3. A person pressing a switch is never one side of a fight. A press's first change stays theirs, even if
   the switch's own report or passing reports come first.
4. A repeated, passing, offline or back report is no change. It obeys no toggle, and doesn't make, break
   or hide a fight.
5. What I see depends on what the logs say, and not on when their lines reached the panel.
6. The example that I save is the shortest seen, and never replaces a shorter one.
7. Dismissing hides only what I chose, lasts until I restore it, and never undoes a colleague's.
8. Saving never loses what a tester wrote, even when a disk fails or two panels save at once.
9. A device that's waiting stays so until it obeys, is overridden or gets a newer command. A command that
   a person has overridden is never waited for again.
10. Two spellings of a number are one state of a numeric device, and different numbers never are.
11. A shifted log gives the same links and findings as it would with its times rewritten.
12. Every step that I open or save gives the time that I'll find in its log.
13. Rotating the logs never makes a line count twice.
14. Each arrow in a loop's name is a trigger that its example shows.

## Other rules
### Order and links
- **Ties.** Events with the same time go in the order of the logs, and then of their lines, but a log goes
  first while it has a press to come. Above all, a line waits for another log's line whose id it gives. If
  that id was used before, it only waits if that line is a press or ids link it to one, even ids that the
  logs differ on, without going through the rest of its own log. That's settled when it becomes the next
  in its log. If every log is waiting, a wait for a reused id gives way first.
- **Named causes.** If a line names a cause that only comes later, nothing is guessed in its place. A link
  through an id that the logs differ on counts as a guess in all the other rules. Only lines that are
  ordered before the effect can differ.
- **Requests.** Only a change answers a command or a press when links are guessed, even if a marked report
  has obeyed it.
- **Repeats** are never a cause unless a line gives their id. A device may use one id for all its reports,
  so a repeat with its original's id is only guessed to be a copy. It can thus add a `?` to a finding, or
  move a chain to a later press.
- **Values** are compared as text, ignoring ASCII case, unless the device is numeric or ramps. Names are
  compared exactly. A device's first report that isn't passing or offline is a change.

### People
- **Guesses after a press.** For 2 s, a rule or a command that names no cause is put down to the press, or
  to the latest event if the press led to it.
- **A press's changes.** The first on each device is the person's, however many rules passed it on. Later
  ones are the rules' own, so a press can start a fight. But doubt goes the person's way, even if that
  hides a fight, so a later change is theirs too if any of these holds:
  - Ids link it to the press, and the last that the press was credited with there was only a guess.
  - It's the device's next change since the switch was pressed again, in the 2 s before a report that was
    matched to the older press.
  - The press is one of a rush, each within 2 s of the last, and the rule fired within 2 s of the latest,
    unless ids link the change to the press.
  - One firing seems to set the device to the same state twice, and either link to it is uncertain.

### Findings
- **Fights.** A change by a person, a third rule or an unknown cause ends a run of reversals. Each further
  turn counts as seeing the fight once more.
- **Loops.** A rule may trigger itself directly. A loop's name begins with its rule's earlier firing, and
  after each rule comes the one that follows its last firing in that chain, so a, b, c, b, a is
  `a → b → a`. The name is then turned to begin alphabetically. One name is one finding, and its example
  is the whole chain. An uncertain loop that was only seen once is listed last.
- **Waits.** A device is waiting again if a change since it obeyed carried out an older command, even a
  toggle, unless it was last told to toggle. The change may name that command or the rule that sent it.
  Only such a wait can have a `?`, which it has unless one of those changes has a certain link. Its steps,
  its file and its dismissal are the same either way.
- **The list of devices.** The State column grows to fit two values, up to 44 columns. If a device has no
  change, Enter opens the chain behind its wait, or else behind its latest report.

### Notes that testers keep
- **Examples.** The shortest has the fewest events, then takes the least time, and then came first. One
  isn't replaced if it has lost its `Length:` line, changes during the save, or is known to be open for
  writing, and the panel says "Not saved". An old file has the example's permissions. A crash or a failing
  disk may leave a spare old file, or replace the example despite "Not saved", with the old one kept.
- **Dismissals** go by the finding's name alone. A panel picks up other panels' when it starts, dismisses
  or restores. If dismissed.json is damaged, the panel says so and leaves it alone, and won't start.

### Files and options
- **Logs** have to be plain files that exist at the start, and can't be given twice. A line isn't read until
  its line break is written, and one with an unknown field is skipped.
- **Edits.** If a log is edited, trimmed or copied over, the events that were read aren't added again,
  unless the file begins at the log's latest instant, as its successor might. A line that's since been
  changed or removed stays, with its old number. An edit that keeps the file's length may not be noticed.
- **Rotated files.** Their events are shown under the name that the panel first read the file by, as in
  `hub.log:7`. A line that can't be read is listed once, under the name that it was found by.
- **The devices file** may have its lines in any order, and `#` only begins a comment at the start of one.
  If a word is both passing and offline, the line at fault is the first that makes it so, which may be a
  `numeric` or `ramps` line.
- **Shifts** are checked before any file is read. Each has just one sign, so `++2s` is refused, and a shift
  of 0 counts as its log's one shift.
