# Fight Finder

A terminal panel that follows a home's logs, traces changes back to their triggers, and spots
automations that keep undoing each other. Build it, and try it on the sample home:

    stet build
    tmp/main examples/hub.log examples/devices.log

```text
╭ Findings (4) ────────────────────────────────────────────────────────────────╮
│Kind    What                                                Seen Latest       │
│Fight   thermostat: comfort ⇄ eco                             1× 18:58:01.000 │
│Fight?  lamp: daylight ⇄ dusk                                 2× 19:00:12.350 │
│Loop?   daylight → dusk → daylight                            3× 19:00:12.040 │
│Waiting blinds: hasn't obeyed yet                             1× 19:00:00.070 │
╰──────────────────────────────────────────────────────────────────────────────╯
```

Below the findings are the devices and the events. The panel is live, so if you run this in another
terminal, the blinds stop waiting:

    echo '2027-01-06T19:00:20Z state blinds closed' >> examples/devices.log

- A **fight** is four changes of a device in a row, in which two rules take turns and each puts back
  its own state. Each change has to follow the last within 5 minutes, or what you give as
  `--within 30s`. A person is never a side, and a repeated report is no change.
- A **loop** is a rule that fires with an earlier firing of itself among its causes. At most 24 of
  the links between them may be uncertain. Its name leaves out any loops inside it.
- A device is **waiting** until it obeys its latest command. It has obeyed a `toggle` once it reports
  any change after it, however late and whatever the cause. Once a press of it asks for anything else,
  that command is never waited for again. If it obeys and then carries out an older command, it's
  waiting again until it reports what it was last told, whatever else it reports. If only uncertain
  links say that it did so, it's shown as `Waiting?`, and as `? off` under "Hasn't obeyed".
- A `?` marks a link that's uncertain, or a finding that has only been seen through such links.

| Key | What it does |
|-|-|
| Tab, arrows, Page Up, Page Down, Home, End | Move between the panels and in them |
| Enter | Opens a finding's shortest example, or the chain behind a device's state, an event or a step of an example |
| s | Saves the finding's shortest example as a text file |
| d, h, r | Dismisses a finding, shows the dismissed ones or goes back, and restores one |
| l | Lists the lines that couldn't be read, if there are any |
| Esc, q | Goes back, and quits |

Dismissals and examples are kept in the folder fight-notes, or the one that you give as
`--notes DIR`. Several panels can share it.

A finding has one example file, in which you can write remarks. When a shorter example replaces it, the
old file is kept beside it, byte for byte. Its name ends in `.old1.txt`, `.old2.txt` or the first such
ending that's free, and the panel names both files. If it can't be kept, it isn't replaced, and the
panel says "Not saved" and why. The panel checks for your edits just before it replaces the file, so
only one that's written in the instant after that check is lost.

## The logs
Each line is an event, and begins with an RFC 3339 time. The logs are merged by time, and may be
rotated. Give the hub's log first, since equal times mostly go in the order of the logs. Blank lines
and lines that begin with `#` are ignored.

    2027-01-06T19:00:00.000Z sensor  lux dark  id=s1
    2027-01-06T19:00:00.040Z rule    dusk      id=r1 cause=s1
    2027-01-06T19:00:00.060Z command lamp on   by=dusk
    2027-01-06T19:00:00.350Z state   lamp on
    2027-01-06T19:00:09.000Z press   lamp off

A `state` is what a device reports, and a `press` is a person asking for a state. A press or a
command may also ask for `toggle`. Names and values are single words. The fields at the end are
optional:

| The line has | Its cause is | Shown as |
|-|-|-|
| `cause=ID` | the latest earlier line with `id=ID`, in any log | `←`, or `?←` if the logs differ on that id |
| `by=NAME` | the latest change, marked report, firing or press of that name. If there's none, as with `by=timer`, it has no cause | `?←` |
| neither, and is a rule | the latest change, marked report or press in the last 2 s | `?←` |
| neither, and is a command | the latest rule or press in the last 2 s | `?←` |
| neither, and is a change of state | the first of the four below that there is | `?←` |
| neither, and is a [marked report](#how-devices-report) | the latest press of that name in the last 2 s. Failing that, the device's request, if the report is passing or is back in the requested state | `?←` |
| neither, and is a sensor or a repeated report | the latest press of that name in the last 2 s, whatever its value. For a repeat, failing that, the last line with its id, if that says the same | `?←` |

1. An unanswered press in the last minute, for that state or else for `toggle`.
2. An unanswered command for that state in the last minute, or an unanswered `toggle` if that's later.
3. The latest press of that name in the last 2 s, whatever its value.
4. An unanswered `toggle` command in the last minute.

Any change answers a toggle. So of two toggles that are sent before the device reports, only the later
is linked.

The logs differ on an id if their latest earlier lines with it differ in kind, name or value, as when
two hubs each count from 1. Such a link may be wrong, and may even put a person's rule in a `Fight?`.
If it's only the link to what set the rule off, the fight has no `?`. The cure is to give each log its
own ids. An id that's reused within one log, or that two logs give to the same thing, stays certain.

A line waits for another log's line of the same time whose id it gives. If that id was used before, as
when ids start again after a reboot, the logs can't settle which line is meant. It then only waits if the
other line is a press, or ids link it to one without going through the waiting line. So with reused ids,
other lines of the same time can still be linked to the wrong one, with no `?`.

The log can't settle whether a switch's line tells of a press, so the rule of 2 s has limits. A line
that's in time is put down to the person, even if something else caused it. One that comes later, has
another name than the press, or matches an unanswered command isn't, so the rule that it sets off may
be shown as fighting. So may a rule whose links are guessed, if the press takes more than 2 s to reach
its device. To be sure, give the press an `id=`, and each line from there to the change a `cause=`.

Doubt goes the person's way. So while presses of any switch keep coming within 2 s of each other, a
fight with guessed links can be hidden altogether.

The whole history stays in memory. A million events take about 2 s to load and 700 MB. A late line
has everything after it worked out again, so one that's very late pauses the panel for as long. Memory
also grows with the square of the number of different rules in one chain: 20,000 take 1.6 GB. Time can
grow with the square of the lines that share both a time and an id in a chain from a press: 2,000 take
0.5 s, and 20,000 take 50 s.

## Following a log and its rotated files
You can follow `hub.log.1` as well as `hub.log`. When one is rotated into the other's name, by renaming or
by copying and emptying, each of its lines counts once. The file stays part of the log that first had
it, so its lines keep that log's shift and order, and so do any that it gains afterwards.

The files can't always show which is a copy, so there's one rule. In a file that turns up after the start,
a line is a copy if another log has had the same line, at the same line number, in a file with the same
first event. That has limits:

- If two separate logs begin new files with the very same event, the lines that match count only once.
- If an edit moves a log's lines or changes its first event, and it's rotated before the panel has
  noticed, those lines count twice.
- Logs that overlap at the start still count twice.

## How devices report
Blinds travel, dimmers fade and lamps drop off the network. Say how yours do in a file, which is read at
the start:

    tmp/main examples/lounge.log --devices examples/lounge.txt

That shows `Fight blinds: shade ⇄ sun`. Without the option the fight is missed, and the heat seems to
be waiting. The file has these lines:

    blinds passing opening closing
    * offline unavailable
    heat numeric
    dimmer ramps

A line begins with a device's exact name, or `*` for all, and lines add up. `passing` and `offline` take
one or more words, which are compared as that device's values are. Blank lines and lines that begin with
`#` are ignored. The panel doesn't start if the file can't be read, has any other line, or makes a word
both passing and offline for a device. Sensors aren't affected.

For a `numeric` or `ramps` device, a number in a report, a command or a press is compared exactly,
however long it is, and is shown in its shortest form, so `021.50` is `21.5`. A number is an optional
`-`, digits, and optionally `.` and digits. Anything else stays text.

A device's **state** is its latest change. Its **request** is its latest command or press, if that's at
most 60 s old and no change has followed. A report is the first of these that fits:

| It's shown with | If it's |
|-|-|
| `(no change)` | what the device's previous report said |
| `(offline)` | an offline word |
| `(passing)` | a passing word, or a `ramps` device's number that's strictly between the requested number and either its state or its previous report |
| `(back)` | the device's state |
| nothing, and is a change | anything else |

The middle three are **marked reports**. They're no change, whether for fights, toggles or a press's
first change, but they can be a cause, and they obey a command for their own value. A device is only
already as it's told if its latest report says so. While it's passing or offline, the list of devices
shows that too, as in `closed (opening)`.

A device that always stops or is turned back before it arrives makes no change, so it shows no fight.

A change doesn't take the cause of the passing reports before it. So a command or a press for `up` needs
ids to be linked to a slow device's `open`: give it an `id=`, and that report a `cause=`.

## A log whose clock is off
If a log's clock is slow, its reports can seem to come before their commands, and show `no earlier c1`.
Say how much later its lines really happened, or with `-` how much earlier:

    tmp/main examples/porch-hub.log examples/porch-lamp.log --shift examples/porch-lamp.log=+2s

That shows `Fight lamp: curfew ⇄ welcome`, which is missed without the option.

`--shift LOG=+TIME` or `--shift LOG=-TIME` may be given once for each log. LOG is all before the last
`=`, and is spelled as among the logs. TIME is written as for `--within`, and is from 0 to 24 hours.
With anything else, the panel exits with 2.

The order of events, links, marks, limits of time and an example's length all go by the shifted times,
and the lists of findings, devices and events show them. A line that's shifted out of the years 0000 to
9999 is skipped, and listed under `l`.

Each step that you open or save gives the time that its own line has, in UTC, so that you can search its
log. On the screen, any shift comes next, and the selected step's shifted time is below the list:

```text
 # Logged       Shift Event                                 Cause
 1 10:00:10.000       rule welcome fires                    no earlier timer
 2 10:00:10.100       lamp is told on                       ← step 1
 3 10:00:08.400 +2s   lamp reports on                       ← step 2
```

A saved example that has a shifted step gives both times on each row, with the log's own first.

One shift can't mend a clock that drifts or jumps.

## What's proved
The proofs are about the events that the panel holds, and the links that it has made between them. So
for all of the rules below, these are only tested:

- reading the options, the devices file and the logs, and that no line is lost or counted twice
- the order of events that have the same time, and that it doesn't matter when a line arrives
- which earlier event a line is linked to, so even a certain link isn't proved to be the real cause
- the screen and the saved files, apart from the wording that a rule below names

The proofs don't rule out a crash. Given all that, these hold for any events:

- **Order.** Events are kept in order of time, and a cause always comes before its effect. In an opened
  chain or example, the row that's picked as a step's cause is that cause, and is above it.
- **Links.** A link is certain just if its line gave the id of that very cause, and the logs don't differ
  on that id. An event's cause is worded with a `?` just if its link is uncertain.
- **Repeats.** A reading or a report is a repeat just if the last one of that kind and name had the same
  value.
- **Marks.** A report that isn't a repeat is offline just if it's one of its device's offline words, and
  is otherwise passing if it's a passing word. Only a `ramps` device has other passing reports, and which
  those are is only tested. The rest are back just if they say the device's state.
- **Numbers.** Two numbers have the same shortest form just if they're equal, however long they are, and
  any other text stays as it is. That a numeric device's lines are put in that form is only tested.
- **Shifts.** Shifting an event moves its time by just that much, and changes neither what it says nor
  the time that it was logged for. It's refused just if that would leave the years 0000 to 9999. The
  other proofs go by the shifted times. Giving each line its log's shift, and which time is shown or
  saved, are only tested.
- **People.** A press has no cause, and a change is only a person's if its chain begins with a press. On
  each device, the first change that a press leads to is the person's, however many rules or marked
  reports come between. So is the first that's certainly linked to the press. If all of that press's
  changes there are certainly linked to it, a later one that a rule passed on is the rule's. Who gets the
  later changes of uncertain chains is only tested.
- **Fights.** A fight is found just if two rules took turns at four changes of a device in a row, each
  put back its own state, and no gap was too long. None of the four is a person's change, a repeat or a
  marked report, though repeats and marked reports may come between. Its label has a `?` unless, in one
  such four, every link from each change back to its rule is certain.
- **Loops.** A loop is detected just if a rule fires with an earlier firing of itself among its causes,
  at most 24 uncertain links back. Behind each listed loop, some rule did trigger itself. Its label has a
  `?` unless it was seen at least once with only certain links. Which rules it names and in what order,
  which loops count as the same one, and that each detected loop is listed are only tested.
- **Waiting.** A command isn't waited for once a press of its device has asked for anything else, or while
  the device's latest report says what it was told, unless that's `toggle`. That a device which hasn't
  obeyed is listed as waiting, that it stays so, and which waits have a `?` are only tested.
- **Changed by** says `a person` for a person's change, and otherwise names the nearest rule in the
  change's chain. It has a `?` just if a link back to that press or rule is uncertain. That it's given
  for the device's latest change is only tested.
- **Examples.** Of the times that a fight or a loop was seen, none is shorter than the one chosen as its
  example. An example is only chosen to replace a saved one if it's shorter than the length written in
  that file. Picking an example's steps, measuring it and reading that length back are only tested.
- **Dismissals.** Dismissing or restoring a finding changes no other entry in the list of dismissals, and
  a finding is hidden just if it's on that list. Saving the list and sharing it between panels are only
  tested.

## What's only tested
- Links, waiting devices, examples and all of the findings and their marks are compared with a slow
  model on generated histories, with and without a devices file. These also check that no line is lost
  and no finding changed by when it arrives, and that repeated reports change no finding, whatever
  causes they give. A repeat whose id a later line names is tried as a second copy. With the same
  `cause=`, it makes or hides no finding. With no cause, it cuts no chain, but may hand one to a press.
- A generated household, with two switches, two devices, three automations and overlapping acts, knows
  who really made each change. With ids, the panel has to agree exactly. With any mix of ids, names and
  timing, a rule that only acts for people is never a side, as long as each act is over in 2 s. Both
  are also tried with devices that travel and drop off the network, and with the lines split between
  two logs that only give whole seconds. There a person's change has to stay theirs, whichever ids were
  used before. If three logs each count from 1, a cause that's shown as certain has to read like the
  real one.
- Generated logs with clocks that are off have to give the same links and findings when they're shifted
  as with their times rewritten. Each step of their saved examples has to have its own line's time.
- In generated chains of rules, each arrow in a loop's name has to be a trigger that its example shows.
- Generated uses of a wall switch are never a fight, and a generated lamp waits just until it obeys,
  also when it's several commands behind, or until a person overrides it. No other line may end a wait,
  but for a newer command, and a wait has no `?` just if it stands without the reports' uncertain links.
- Saving, and keeping the example that it replaces, are tested with failing disks, crashes, power cuts
  and testers acting at once.
- A generated log is rotated, trimmed and rewritten, and each event has to be read once. Another is
  rotated through three followed names, and each line has to count once, with its own log's shift.
- Reading lines and the screen have example tests, and the built program is run on the sample home and on
  a million events.
