# Reviews

## 2027-01-07, of 2d67f14
I ran the built panel on a terminal. These gave no trouble: `--shift` at its limits, misspelled and with
rotation; times in other zones, in nanoseconds and in the year 9999; odd names, CR LF and a byte order
mark; a pipe, a folder or a second link as a log; two panels that save and dismiss in one folder; remarks
in a replaced example; a dismissed.json that's cut short; 900 random keys, with resizing and late lines;
and a million events with guessed links.

Times below are in seconds after 2027-01-06T10:00:00Z.

### Bugs, worst first
Bugs 1, 2 and 3 were fixed on 2027-01-08.

**1. A person's presses are a certain fight, though every link is stated, once a log's ids start again.**
Run on `hub.log dev.log`. dev.log begins with `sensor lux N id=sN` for N from 1 to 4, at 0, 1, 2 and 3.
An hour later it counts from 1 again. Four turns begin at 3600, 3610, 3620 and 3630, N counts them from
1, and every second turn has `b` and `off` in place of `a` and `on`:

    dev.log  +0  press wall on id=pN
    dev.log  +0  state wall on id=sN cause=pN
    hub.log  +0  rule a id=rN cause=sN
    hub.log  +0  command lamp on id=cN cause=rN
    dev.log  +1  state lamp on cause=cN

- Right: no finding, and the lamp is changed by `a person`, as it is without the four `lux` lines. Rule 3
  says so, and README.md says that "to be sure", it's enough to give ids from the press to the change.
  It also allows a log to reuse an id.
- Seen: `Fight lamp: a ⇄ b`, with no `?`. Its example gives the `lux` readings of an hour before as the
  rules' certain causes. NOTES.md's line on ties allows that order, but rule 3 rules out the result.

**2. Every event is counted twice when a log is rotated into another one that's being followed.**
Run on `hub.log.1 hub.log`, the two files that `hub.log*` gives. hub.log.1 has `sensor door open` at 0.
hub.log has these lines, all at 10:

    rule a id=r1 by=timer
    command lamp on id=c1 cause=r1
    state lamp on id=s1 cause=c1
    rule b id=r2 cause=s1
    command lamp off id=c2 cause=r2
    state lamp off cause=c2

Rename hub.log.1 to hub.log.2, and hub.log to hub.log.1. Begin a new hub.log with `sensor door shut` at 60.

- Right: 8 events and no finding, as a fresh start on the three files gives. The lamp only changed
  twice. README.md says that logs may be rotated, and rule 5 applies.
- Seen: 14 events and `Fight lamp: a ⇄ b`, with no `?` and no warning. Lines whose times differ are
  doubled too, though that made no false fight when I tried it.

**3. A loop is named by a link that never happened, and dismissing it hides a different loop.**

    0  rule a id=1
    1  rule b id=2 cause=1
    2  rule c id=3 cause=2
    3  rule b id=4 cause=3
    4  rule a id=5 cause=4

- Right: beside `b → c → b`, a loop in which a triggers b, such as `a → b → a` or `a → b → c → b → a`.
- Seen: `Loop a → c → b → a`, with no `?`. But a never triggered c, as the loop's own example shows.

Dismiss that loop, and add one that really goes that way:

    10  rule a id=11
    11  rule c id=12 cause=11
    12  rule b id=13 cause=12
    13  rule a cause=13

- Right: the new loop is listed, since dismissing hides only what was chosen (rule 7).
- Seen: it's hidden, and the dismissed one is counted `2×`.

**4. A line that's mended while the panel runs goes after the lines that it caused, and a fight is missed.**
hub.log has four turns, at 10, 20, 30 and 40. N counts them from 0, and every second turn has `b` and
`off`. A turn's three lines have the same time:

    rule a id=rN by=timer
    command lamp on id=cN cause=rN
    state lamp on cause=cN

Start with `rul` for `rule` on line 10, so that it's skipped. Then mend it, and save the file by renaming.

- Right: `Fight lamp: a ⇄ b`, as a restart gives. Events of the same time go in the order of their lines
  (NOTES.md), whenever those reached the panel (rule 5).
- Seen: no finding. Line 10 is listed after lines 11 and 12, and line 11 still has `no earlier r3`.

**5. A long fight takes minutes to load if each resent command names the one before it.**
The log has `rule a id=c0` and `rule b id=c1` at 0. Then for N from 2 to 79,999, it has
`command lamp on id=cN cause=cM` at N, where M is N − 2, and `state lamp on cause=cN` at N + 0.2. An odd N
has `off`.

- Right: under a second. README.md gives about 2 s for a million events, and this is 160,000.
- Seen: the right finding, after 81 s. Half as many events took 16 s, and a quarter 3 s.

**6. Warnings can push everything else off the screen.** Follow 20 logs at 80 by 24, each with a command
and then half a line, as writers that buffer their output leave them.

- Right: the findings can still be seen.
- Seen: 20 rows of `Waiting for the end of line 2 of …`, and no finding, device or event. With 10 logs,
  each list has one row.

**7. An edit lists a skipped line twice.** Start on a log whose first line is `junk`, and save it with a
comment above that. One line is bad, but the panel says `2 lines skipped`, and `l` lists lines 1 and 2.

### For the owner to decide
I saw each of these, and each could mislead a tester. README.md or NOTES.md gives the rule behind all but
the last three.

- **A reused id and a slow clock give a certain link to the wrong line.** If a hub counts its commands
  from 1 again, a report that's logged 50 ms before its command is linked to the old command of that id,
  even for another device. Four presses became a `Fight` of two rules that had last fired an hour before.
- **A switch that's slow to report makes its user a side of a fight.** With the switch's line 2.5 s after
  each press, and ids from that line on, it's a `Fight` with no `?`.
- **Presses of any switch can hide a fight.** A doorbell that's pressed every 2 s hid a lamp's `Fight?`,
  and the lamp was changed by `? a person`.
- **Trimming a log to its last instant doubles that instant.** Bug 2's six lines, with an earlier line
  trimmed from above them, became a `Fight`.
- **An edited log can differ from the panel, with no warning.** A rule's name that was corrected without
  changing the file's length wasn't noticed. A corrected value was added beside the wrong one. In both
  cases, the fight in the corrected log was missed.
- **Rules that turn blinds back before they arrive show no fight,** even after eight turns.
- **Dismissing one wait hides that device's waits for good,** even for another command hours later.
- **An example that was saved under a wrong shift can outlast the right one.** After a save with `-5.3s`,
  a save with the right `-5s` says "One at least as short is already in …".
- **One report that's dated 2037 fixes its device's state.** Later commands never show as waiting, and the
  lists give only the time of day, so nothing there shows why.
- **A line that's written to a rotated file is lost, with no warning, once the new file has anything in
  it,** even a comment. A lamp whose report was lost that way stayed waiting.
- **A leap second is read as the next day's first second.** `23:59:60.500` is listed as `00:00:00.500`,
  after its effect at `00:00:00.200`, which isn't linked to it.

## 2027-01-07, a second review, of 41a6d67
I ran the built panel on a terminal, and looked where the review above didn't. These gave no trouble: a
link to a log or its folder that's pointed elsewhere while the panel runs; a log that's swapped for a
pipe; a notes folder that's moved, removed or linked; an example that's a link, where a save may be
refused but loses nothing; odd log names with `--shift`; impossible dates; `--within` at its limits; an
empty log; the mouse, pasted text and tiny screens; no terminal, a hang-up and Ctrl-Z; a million
unreadable lines; and a log with a 1970 clock that grows beside a million events.

Times are in seconds, as above.

### Bugs, worst first
Bugs 1 and 2 were fixed on 2027-01-08.

**1. A device stops waiting though it never obeyed.** With no devices file, these lines rightly give
`Waiting lamp`:

     0  state lamp on
    10  command lamp off id=c1
    11  command lamp on id=c2
    12  state lamp off cause=c1

Add these:

    20  state lamp unavailable
    25  state lamp off

- Right: the lamp is still waiting for `on`. It was last told `on`, and hasn't reported that since.
  NOTES.md says that it's waiting "until it next reports what it was last told".
- Seen: no finding. The lamp is `off`, with nothing under "Hasn't obeyed".

A thermostat does the same with `heat numeric` in a devices file. Use 21 for `on` and 17 for `off` in the
first four lines, and add just `state heat 17.5` at 20. It's no longer waiting for 21.

**2. A wait that rests only on a guess has no `?`.**

     0    state lamp on
    10    command lamp on id=c1
    20    command lamp off id=c2
    20.3  state lamp off cause=c2
    50    state lamp on

- Right: a finding with a `?`, or none. The log states that the lamp obeyed its latest command. It's only
  waiting again if the last report carried out c1, and the panel shows that link as `?←`. README.md says
  that a `?` marks "a finding that has only been seen through such links".
- Seen: `Waiting lamp: hasn't obeyed yet`, with no `?`. Its example is the one step `lamp is told off`,
  so the guess doesn't show there either.

**3. A remark that begins with `Length: ` can have a longer example replace a shorter one.** Use the four
turns of the first review's bug 4, with no mistake, at 0, 5, 10 and 15. Save the fight, which is 12 events
in 15 s. Add this remark as the file's first line, as a tester might to note an earlier result:

    Length: 16 events in 40.000000 seconds

Start the panel on the same turns at 0, 10, 20 and 30, and save again.

- Right: the 15 s example stays, by rule 6. README.md allows remarks, and the panel's own line is intact.
- Seen: the 30 s example replaces it, and the shorter one is left as `.old1.txt`.

With turns at 0, 2, 4 and 6, the new example is shorter and should be saved. But after the remark
`Length: 8 events in 3.000000 seconds`, the panel says "One at least as short is already in …". After
`Length: about half a minute`, it says "Not saved", and that the file "isn't as the panel wrote it".

**4. Saving an open example can write a different and longer one.** Start on the first two lines, and open
the wait with Enter. Then add the other three, and press `s` on that page.

     0    state lamp off
    10    command lamp on id=c1
    40    state lamp on id=s1 cause=c1
    50    rule eco id=r1 cause=s1
    50.1  command lamp off cause=r1

- Right: the file has the example that's on the screen, which is also the shortest seen (rule 6). Failing
  that, the panel says that this wait is over.
- Seen: "Saved", under a page that still shows the one step `lamp is told on`. The file has the wait for
  `off`, which is 4 events in 40.1 s.

**5. A line that was read is listed as skipped.** Start on bug 3's first log, less its last 10 bytes. Then
copy the whole log over it in place, as a slow download does: its first 200 bytes, and half a second later
all of it.

- Right: 12 events and nothing skipped, as a restart gives (rule 5).
- Seen: all 12 events, but also `1 line skipped`, which `l` gives as
  `hub.log:12: the log was replaced before the line was finished`.

### For the owner to decide
I saw each of these, and each could mislead or hold up a tester.

- **Two rules that fade a dimmer between `off` and `100` show no fight,** even after eight turns. The
  devices file had `dimmer ramps`, every link was stated, and the dimmer reported 30 and 70 on its way.
- **With whole seconds, an unrelated press can hide a fight and make a false wait.** In each turn, the hub
  logs a rule and `command lamp toggle by=RULE`, and the lamp's own log has its report in the same second.
  Add `press doorbell on` after the last report, in that second too. The report now goes before its
  command, the `Fight?` is gone, and the lamp is waiting for `toggle`.
- **Two more kinds of rotation lose lines with no warning.** One copies the log and empties it, within
  about 200 ms of a line. The other is two rotations while the panel isn't looking, as under Ctrl-Z, which
  loses the middle file. A lamp whose report was lost stayed waiting.
- **A log and its copy, or two logs that overlap, count the same events twice.** The six lines of the
  first review's bug 2 became a `Fight` with no `?`, from a fresh start.
- **Blinds that are told `down` and report `closed` stay waiting,** even if the report names the command
  as its cause.
- **A certain fight's example may prove nothing.** If a shorter sighting had only guessed links, that's
  the one that's opened and saved, under a title with no `?`. The certain one can't be opened.
- **A saved wait can block the device's later ones.** Saving a wait for another command says "One at least
  as short is already in …", though that file is about the earlier command.
- **Two homes share their notes if the panel is started in the same folder.** Where their names match, one
  home's dismissals and examples count for the other.
- **Long names hide what matters at 80 columns.** With names like `light.living_room_ceiling` and
  `automation.living_room_motion_on`, two different fights read the same. Events lose their values and
  `(no change)`, and in a shifted example both `on` and `off` read `o…`.
- **A busy home with guessed triggers buries its findings.** A million events of 30 rules, with only the
  rules' causes guessed, gave 153,147 findings. Each key took 0.3 s, and the idle panel kept a core busy.
- **Many logs that each count ids from 1 take far more memory than README.md's 660 MB.** A million events
  took 1.7 GB in 200 logs, and 6 GB in 900.
