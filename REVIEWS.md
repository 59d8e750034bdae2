# Reviews

## 2027-01-07, of 2d67f14
I ran the built panel on a terminal. These gave no trouble: `--shift` at its limits, misspelled and with
rotation; times in other zones, in nanoseconds and in the year 9999; odd names, CR LF and a byte order
mark; a pipe, a folder or a second link as a log; two panels that save and dismiss in one folder; remarks
in a replaced example; a dismissed.json that's cut short; 900 random keys, with resizing and late lines;
and a million events with guessed links.

Times below are in seconds after 2027-01-06T10:00:00Z.

### Bugs, worst first
**1. A person's presses are a certain fight, though every link is stated, once a log's ids start again.**
Run on `hub.log dev.log`. dev.log begins with `sensor lux N id=sN` for N from 1 to 4, at 0, 1, 2 and 3.
An hour later it counts from 1 again. Four turns begin at 3600, 3610, 3620 and 3630, N counts them from
1, and every second turn has `b` and `off` in place of `a` and `on`:

    dev.log  +0  press wall on id=pN
    dev.log  +0  state wall on id=sN cause=pN
    hub.log  +0  rule a id=rN cause=sN
    hub.log  +0  command lamp on id=cN cause=rN
    dev.log  +1  state lamp on cause=cN

- Right: no finding, and the lamp is changed by `a person`, as it is without the four `lux` lines. Rule 3
  says so, and README.md says that "to be sure", it's enough to give ids from the press to the change.
  It also allows a log to reuse an id.
- Seen: `Fight lamp: a ⇄ b`, with no `?`. Its example gives the `lux` readings of an hour before as the
  rules' certain causes. NOTES.md's line on ties allows that order, but rule 3 rules out the result.

**2. Every event is counted twice when a log is rotated into another one that's being followed.**
Run on `hub.log.1 hub.log`, the two files that `hub.log*` gives. hub.log.1 has `sensor door open` at 0.
hub.log has these lines, all at 10:

    rule a id=r1 by=timer
    command lamp on id=c1 cause=r1
    state lamp on id=s1 cause=c1
    rule b id=r2 cause=s1
    command lamp off id=c2 cause=r2
    state lamp off cause=c2

Rename hub.log.1 to hub.log.2, and hub.log to hub.log.1. Begin a new hub.log with `sensor door shut` at 60.

- Right: 8 events and no finding, as a fresh start on the three files gives. The lamp only changed
  twice. README.md says that logs may be rotated, and rule 5 applies.
- Seen: 14 events and `Fight lamp: a ⇄ b`, with no `?` and no warning. Lines whose times differ are
  doubled too, though that made no false fight when I tried it.

**3. A loop is named by a link that never happened, and dismissing it hides a different loop.**

    0  rule a id=1
    1  rule b id=2 cause=1
    2  rule c id=3 cause=2
    3  rule b id=4 cause=3
    4  rule a id=5 cause=4

- Right: beside `b → c → b`, a loop in which a triggers b, such as `a → b → a` or `a → b → c → b → a`.
- Seen: `Loop a → c → b → a`, with no `?`. But a never triggered c, as the loop's own example shows.

Dismiss that loop, and add one that really goes that way:

    10  rule a id=11
    11  rule c id=12 cause=11
    12  rule b id=13 cause=12
    13  rule a cause=13

- Right: the new loop is listed, since dismissing hides only what was chosen (rule 7).
- Seen: it's hidden, and the dismissed one is counted `2×`.

**4. A line that's mended while the panel runs goes after the lines that it caused, and a fight is missed.**
hub.log has four turns, at 10, 20, 30 and 40. N counts them from 0, and every second turn has `b` and
`off`. A turn's three lines have the same time:

    rule a id=rN by=timer
    command lamp on id=cN cause=rN
    state lamp on cause=cN

Start with `rul` for `rule` on line 10, so that it's skipped. Then mend it, and save the file by renaming.

- Right: `Fight lamp: a ⇄ b`, as a restart gives. Events of the same time go in the order of their lines
  (NOTES.md), whenever those reached the panel (rule 5).
- Seen: no finding. Line 10 is listed after lines 11 and 12, and line 11 still has `no earlier r3`.

**5. A long fight takes minutes to load if each resent command names the one before it.**
The log has `rule a id=c0` and `rule b id=c1` at 0. Then for N from 2 to 79,999, it has
`command lamp on id=cN cause=cM` at N, where M is N − 2, and `state lamp on cause=cN` at N + 0.2. An odd N
has `off`.

- Right: under a second. README.md gives about 2 s for a million events, and this is 160,000.
- Seen: the right finding, after 81 s. Half as many events took 16 s, and a quarter 3 s.

**6. Warnings can push everything else off the screen.** Follow 20 logs at 80 by 24, each with a command
and then half a line, as writers that buffer their output leave them.

- Right: the findings can still be seen.
- Seen: 20 rows of `Waiting for the end of line 2 of …`, and no finding, device or event. With 10 logs,
  each list has one row.

**7. An edit lists a skipped line twice.** Start on a log whose first line is `junk`, and save it with a
comment above that. One line is bad, but the panel says `2 lines skipped`, and `l` lists lines 1 and 2.

### For the owner to decide
I saw each of these, and each could mislead a tester. README.md or NOTES.md gives the rule behind all but
the last three.

- **A reused id and a slow clock give a certain link to the wrong line.** If a hub counts its commands
  from 1 again, a report that's logged 50 ms before its command is linked to the old command of that id,
  even for another device. Four presses became a `Fight` of two rules that had last fired an hour before.
- **A switch that's slow to report makes its user a side of a fight.** With the switch's line 2.5 s after
  each press, and ids from that line on, it's a `Fight` with no `?`.
- **Presses of any switch can hide a fight.** A doorbell that's pressed every 2 s hid a lamp's `Fight?`,
  and the lamp was changed by `? a person`.
- **Trimming a log to its last instant doubles that instant.** Bug 2's six lines, with an earlier line
  trimmed from above them, became a `Fight`.
- **An edited log can differ from the panel, with no warning.** A rule's name that was corrected without
  changing the file's length wasn't noticed. A corrected value was added beside the wrong one. In both
  cases, the fight in the corrected log was missed.
- **Rules that turn blinds back before they arrive show no fight,** even after eight turns.
- **Dismissing one wait hides that device's waits for good,** even for another command hours later.
- **An example that was saved under a wrong shift can outlast the right one.** After a save with `-5.3s`,
  a save with the right `-5s` says "One at least as short is already in …".
- **One report that's dated 2037 fixes its device's state.** Later commands never show as waiting, and the
  lists give only the time of day, so nothing there shows why.
- **A line that's written to a rotated file is lost, with no warning, once the new file has anything in
  it,** even a comment. A lamp whose report was lost that way stayed waiting.
- **A leap second is read as the next day's first second.** `23:59:60.500` is listed as `00:00:00.500`,
  after its effect at `00:00:00.200`, which isn't linked to it.
