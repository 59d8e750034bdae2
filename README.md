# Fight Finder

Fight Finder is a terminal panel for people who test home automations. It follows a home's logs and
traces each change back to its trigger. It shows you rules that keep undoing each other, rules that
trigger themselves, and devices that haven't obeyed yet.

## From the logs to a saved example
Build the panel, and start it on a fresh copy of the sample home's logs:

    stet build
    rm -rf tmp/demo && mkdir tmp/demo && cp examples/hub.log examples/devices.log tmp/demo
    tmp/main tmp/demo/hub.log tmp/demo/devices.log --notes tmp/demo/notes

The findings are at the top, above the devices and the events. A `?` means that the panel isn't sure.

```text
╭ Findings (4) ────────────────────────────────────────────────────────────────╮
│Kind    What                                                Seen Latest       │
│Fight   thermostat: comfort ⇄ eco                             1× 18:58:01.000 │
│Fight?  lamp: daylight ⇄ dusk                                 2× 19:00:12.350 │
│Loop?   daylight → dusk → daylight                            3× 19:00:12.040 │
│Waiting blinds: hasn't obeyed yet                             1× 19:00:00.070 │
╰──────────────────────────────────────────────────────────────────────────────╯
```

The panel is live. Run this in another terminal, and the blinds stop waiting:

    echo '2027-01-06T19:00:20Z state blinds closed' >> tmp/demo/devices.log

Press Enter to open the shortest example of the thermostat's fight, `s` to save it, and `q` to quit. The
saved file gives each step's time, cause and line:

    cat tmp/demo/notes/fight-thermostat-*.txt

| Key | What it does |
|-|-|
| Tab, arrows, Page Up, Page Down, Home, End | Move between the panels and in them |
| Enter | Opens a finding's shortest example, or the chain behind a device's state, an event or a step |
| s | Saves the finding's shortest example |
| d, h, r | Dismisses a finding, shows the dismissed ones or goes back, and restores one |
| l | Lists the lines that couldn't be read, if there are any |
| Esc, q | Goes back, and quits |

## The logs
Your hub's log has to be converted to this format. Each line is an event, and begins with an RFC 3339
time. Blank lines and lines that begin with `#` are ignored.

    2027-01-06T19:00:00.000Z sensor  lux dark  id=s1
    2027-01-06T19:00:00.040Z rule    dusk      id=r1 cause=s1
    2027-01-06T19:00:00.060Z command lamp on   by=dusk
    2027-01-06T19:00:00.350Z state   lamp on
    2027-01-06T19:00:09.000Z press   lamp off

A `state` is what a device reports, and a `press` is a person asking for a state. A press or a command may
also ask for `toggle`. Names and values are single words, and the fields at the end are optional.

The logs are merged by time. Give the hub's log first, since equal times mostly go in the order of the
logs. NOTES.md has the exceptions.

Logs may be rotated, by renaming or by copying and emptying, and you can follow `hub.log.1` as well as
`hub.log`. A rotated file stays part of the log that first had it, so all of its lines keep that log's
shift and order. In a file that turns up after the start, a line is a copy, and doesn't count, if another
log has had it at the same line number in a file with the same first event.

## The options
| Option | What it sets |
|-|-|
| `--within 30s` | The longest time between two changes of a fight, in place of 5 minutes |
| `--notes DIR` | The folder for dismissals and examples, in place of fight-notes. Several panels can share it |
| `--devices FILE` | A file that says how devices report, which is read at the start |
| `--shift LOG=+TIME` | How much later a log's lines really happened, or with `-` how much earlier |

### How devices report
Blinds travel, dimmers fade and lamps drop off the network. The sample lounge only shows its fight,
`blinds: shade ⇄ sun`, if the panel is told so:

    tmp/main examples/lounge.log --devices examples/lounge.txt

That file has these lines:

    blinds passing opening closing
    * offline unavailable
    heat numeric
    dimmer ramps

A line begins with a device's exact name, or `*` for all, and lines add up. `passing` and `offline` take
one or more words, which are compared as that device's values are. Blank lines and lines that begin with
`#` are ignored. The panel doesn't start if the file can't be read, has any other line, or makes a word
both passing and offline for a device. Sensors aren't affected.

A `numeric` or `ramps` device's numbers are compared exactly, however long they are, and are shown in
their shortest form, so `021.50` is `21.5`. A number is an optional `-`, digits, and optionally `.` and
digits. Anything else stays text.

### A log whose clock is off
If a log's clock is slow, its reports can seem to come before their commands, and show `no earlier c1`.
The sample porch only shows its fight, `lamp: curfew ⇄ welcome`, with a shift:

    tmp/main examples/porch-hub.log examples/porch-lamp.log --shift examples/porch-lamp.log=+2s

Each log may have one shift. LOG is all before the last `=`, and is spelled as among the logs. TIME is
written as for `--within`, and is from 0 to 24 hours. With anything else, the panel exits with 2. A line
that's shifted out of the years 0000 to 9999 is skipped.

The rules and the lists all go by the shifted times. But each step that you open or save gives its own
line's time, in UTC, so that you can search its log. If an example has a shifted step, the screen adds
each step's shift and the selected step's shifted time, and a saved file adds each shifted time.

## The rules
### Findings
- A **fight** is four changes of a device in a row, in which two rules take turns and each puts back
  its own state, with no gap longer than `--within`. A person is never a side.
- A **loop** is a rule that fires with an earlier firing of itself among its causes. At most 24 of
  the links between them may be uncertain. Its name leaves out any loops inside it.
- A device is **waiting** until it obeys its latest command, or a press of it asks for anything else. Any
  later change obeys a `toggle`, however late and whatever the cause. If a device obeys and then carries
  out an older command, it's waiting again until it reports what it was last told. If only uncertain
  links say that it did so, it's shown as `Waiting?`, and as `? off` under "Hasn't obeyed".
- A `?` marks a link that's uncertain, or a finding that has only been seen through such links.

### Reports
A device's **state** is its latest change. Its **request** is its latest command or press, if that's at
most 60 s old and no change has followed. A report is the first of these that fits:

| It's shown with | If it's |
|-|-|
| `(no change)` | a repeat of the device's previous report |
| `(offline)` | an offline word |
| `(passing)` | a passing word, or a `ramps` device's number that's strictly between the requested number and either its state or its previous report |
| `(back)` | the device's state |
| nothing, and is a change | anything else |

The middle three are **marked reports**. They're no change, but they can be a cause, and they obey a
command for their own value. A device is only already as it's told if its latest report says so. While
it's passing or offline, the list of devices shows that too, as in `closed (opening)`.

### Links
| The line has | Its cause is | Shown as |
|-|-|-|
| `cause=ID` | the latest earlier line with `id=ID`, in any log | `←`, or `?←` if the logs differ on that id |
| `by=NAME` | the latest change, marked report, firing or press of that name. If there's none, as with `by=timer`, it has no cause | `?←` |
| neither, and is a rule | the latest change, marked report or press in the last 2 s | `?←` |
| neither, and is a command | the latest rule or press in the last 2 s | `?←` |
| neither, and is a change | the first of the four below that there is | `?←` |
| neither, and is a marked report | the latest press of that name in the last 2 s. Failing that, the device's request, if the report is passing or is back in the requested state | `?←` |
| neither, and is a sensor or a repeat | the latest press of that name in the last 2 s, whatever its value. For a repeat, failing that, the last line with its id, if that says the same | `?←` |

1. An unanswered press in the last minute, for that state or else for `toggle`.
2. An unanswered command for that state in the last minute, or an unanswered `toggle` if that's later.
3. The latest press of that name in the last 2 s, whatever its value.
4. An unanswered `toggle` command in the last minute.

Any change answers a toggle, so of two that are sent before the device reports, only the later is linked.
The logs differ on an id if their latest earlier lines with it differ in kind, name or value. An id that's
reused within one log stays certain.

### Saved examples
A finding has one example file, in which you can write remarks. When a shorter example replaces it, the
old file is kept beside it, byte for byte, under the first free ending of `.old1.txt`, `.old2.txt` and so
on. The panel names both files. If the old one can't be kept, it isn't replaced, and the panel says "Not
saved" and why.

## Limits
### Who gets the blame
- Any line of a switch within 2 s of its press is put down to the person. One that's later, has another
  name or matches an unanswered command isn't, so a person's rule may be shown in a `Fight`. So may one
  whose links are guessed, if the press takes over 2 s to reach its device. To be sure, give the press an
  `id=`, and each line from there to the change a `cause=`.
- Presses of any switch that keep coming within 2 s of each other can hide a `Fight?`. Ids cure that.
- A loop through the room itself, as from a lamp to its light sensor, needs `by=` or `cause=` to be seen.
- If two hubs use the same ids, a link may be wrong, and put a person's rule in a `Fight?`. If only the
  rule's trigger is in doubt, the fight has no `?`. Give each log its own ids.
- If ids are reused, as after a reboot, a line may be linked with no `?` to an old line, in place of
  another log's line of the same time. So may a report whose clock is slow, which can make presses a
  `Fight`. Don't reuse ids, and shift a slow log.
- If logs only give whole seconds, an unrelated press can move a report before its command, which hides a
  `Fight?` and leaves the device waiting. Finer times or ids cure that.

### Clocks
- One shift can't mend a clock that drifts or jumps.
- A report that's dated years ahead fixes its device's state and can hide its waits, and the lists only
  give the time of day. Its chain gives the date. Remove the line and restart.
- A leap second is read as the next day's first, so its lines may come after their effects, unlinked.

### Slow devices
- A device that always stops or is turned back before it arrives makes no change, so it shows no fight.
- A change doesn't take the cause of the passing reports before it, so a request for `up` is only linked
  to a slow device's `open` by ids.
- Blinds that are told `down` and report `closed` stay waiting, even with ids. Log one word for both.
- Rules that fade a `ramps` dimmer between `off` and `100` show no fight. Log `off` as `0`.

### Edited and rotated logs
- If two separate logs begin new files with the very same event, the lines that match count only once.
- If an edit moves a log's lines or changes its first event, and the log is rotated before the panel has
  noticed, those lines count twice.
- Logs that overlap at the start, such as a log and its copy, count their shared lines twice, which can
  make a false `Fight`. Give only one of them.
- Lines can be lost with no warning, and leave a device waiting, if they're written to a rotated file
  after the new one has anything in it, or within 200 ms before a copy and emptying, or if two rotations
  pass unseen. Follow the rotated names too.

Restart the panel after you edit or copy over a log. Until then:

- A corrected line may go unnoticed, or be added beside the wrong one, and a mended line goes after the
  others of its time. Each can hide a fight.
- A log that's trimmed to its last instant counts that instant twice, which can make a false `Fight`.
- A bad line is listed as skipped again after an edit, and a half-written line may be listed though it was
  read in the end.

### Saving and dismissing
- An edit of an example is lost if it's written in the instant between the panel's last check of that file
  and its replacing it.
- A remark that begins with `Length: ` is taken for the example's length if it's above the panel's own
  line. A longer example may then replace a shorter one, or a save be refused. Write remarks below it.
- `s` on an open wait saves the device's current wait, which may not be the one on the screen. Open it
  again first.
- An example that was saved under a wrong shift, or for a device's earlier wait, can block the right one
  with "One at least as short is already in …". Move that file away.
- A certain fight's example may only have guessed links, if that was its shortest. You can still open each
  change's chain from the events.
- Dismissing a wait hides all of that device's later waits, until you restore it. The list of devices
  still shows them.
- Two homes share their dismissals and examples if you start in one folder. Give each its own `--notes`.

### The screen
- Each log with a warning takes a row, so 20 of them hide the lists on 24 rows. Use a taller terminal.
- At 80 columns, long names are cut, so that two fights may read the same and events lose their values.
  Use a wider terminal.

### Time and memory
- The whole history stays in memory. A million events take about 2 s to load and 700 MB, and a very late
  line pauses the panel for as long.
- Memory grows with the square of the number of different rules in one chain, and 20,000 take 1.6 GB.
- Time can grow with the square of the lines that share a time and an id in a chain from a press, and
  20,000 take 50 s.
- A long fight in which each command gives an earlier one as its cause takes over a minute to load 160,000
  events.
- A million events take 1.7 GB in 200 logs that each count ids from 1, and 6 GB in 900. Give each log its
  own ids.
- A busy home whose rules' causes are guessed can show over 100,000 findings, which slows each key and
  keeps a core busy. Give the rules a `cause=`.

## What's proved
The proofs are about the events that the panel holds, and the links that it has made between them. So
for all of the rules below, these are only tested:

- reading the options, the devices file and the logs, and that no line is lost or counted twice
- the order of events that have the same time, and that it doesn't matter when a line arrives
- which earlier event a line is linked to, so even a certain link isn't proved to be the real cause
- the screen and the saved files, apart from the wording that a rule below names

The proofs don't rule out a crash. Given all that, these hold for any events:

- **Order.** Events are kept in order of time, and a cause always comes before its effect. In an opened
  chain or example, the row that's picked as a step's cause is that cause, and is above it.
- **Links.** A link is certain just if its line gave the id of that very cause, and the logs don't differ
  on that id. An event's cause is worded with a `?` just if its link is uncertain.
- **Repeats.** A reading or a report is a repeat just if the last one of that kind and name had the same
  value.
- **Marks.** A report that isn't a repeat is offline just if it's one of its device's offline words, and
  is otherwise passing if it's a passing word. Only a `ramps` device has other passing reports, and which
  those are is only tested. The rest are back just if they say the device's state.
- **Numbers.** Two numbers have the same shortest form just if they're equal, however long they are, and
  any other text stays as it is. That a numeric device's lines are put in that form is only tested.
- **Shifts.** Shifting an event moves its time by just that much, and changes neither what it says nor
  the time that it was logged for. It's refused just if that would leave the years 0000 to 9999. The
  other proofs go by the shifted times. Giving each line its log's shift, and which time is shown or
  saved, are only tested.
- **People.** A press has no cause, and a change is only a person's if its chain begins with a press. On
  each device, the first change that a press leads to is the person's, however many rules or marked
  reports come between. So is the first that's certainly linked to the press. If all of that press's
  changes there are certainly linked to it, a later one that a rule passed on is the rule's. Who gets the
  later changes of uncertain chains is only tested.
- **Fights.** A fight is found just if two rules took turns at four changes of a device in a row, each
  put back its own state, and no gap was too long. None of the four is a person's change, a repeat or a
  marked report, though repeats and marked reports may come between. Its label has a `?` unless, in one
  such four, every link from each change back to its rule is certain.
- **Loops.** A loop is detected just if a rule fires with an earlier firing of itself among its causes,
  at most 24 uncertain links back. Behind each listed loop, some rule did trigger itself. Its label has a
  `?` unless it was seen at least once with only certain links. Which rules it names and in what order,
  which loops count as the same one, and that each detected loop is listed are only tested.
- **Waiting.** A command isn't waited for once a press of its device has asked for anything else, or while
  the device's latest report says what it was told, unless that's `toggle`. That a device which hasn't
  obeyed is listed as waiting, that it stays so, and which waits have a `?` are only tested.
- **Changed by** says `a person` for a person's change, and otherwise names the nearest rule in the
  change's chain. It has a `?` just if a link back to that press or rule is uncertain. That it's given
  for the device's latest change is only tested.
- **Examples.** Of the times that a fight or a loop was seen, none is shorter than the one chosen as its
  example. An example is only chosen to replace a saved one if it's shorter than the length written in
  that file. Picking an example's steps, measuring it and reading that length back are only tested.
- **Dismissals.** Dismissing or restoring a finding changes no other entry in the list of dismissals, and
  a finding is hidden just if it's on that list. Saving the list and sharing it between panels are only
  tested.

## What's only tested
- Links, waits, findings and examples are compared with a slow model on generated histories, with and
  without a devices file. Late lines, repeated reports and shifted clocks are tried on those too.
- A generated household knows who really made each change. With ids, the panel has to agree exactly.
  Without them, a rule that only acts for people is never a side, if each act is over in 2 s. Both are
  also tried with devices that travel and drop off, and with two logs that only give whole seconds.
- Generated chains check each arrow in a loop's name, and generated lamps check how long a wait lasts and
  whether it has a `?`.
- Generated logs are rotated, trimmed and rewritten, and each line has to count once.
- Saving is tested with failing disks, crashes, power cuts and testers acting at once.
- Reading lines and the screen have example tests, and the built program is run on the sample logs and on
  a million events.
