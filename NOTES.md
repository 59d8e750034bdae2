# Notes

## Open questions
SPEC.md is a short brief, so these were decided here. The owner may want them otherwise.

- **What do the test home's logs look like?** No format is given, so the program has a plain one of
  its own, with one event on a line. A real hub's log needs converting to it.
- **How often is "repeatedly"?** A fight is four changes in a row of one device, made in turn by two
  rules, in which each rule puts back its own state. Each change has to follow the last within five
  minutes, unless the tester chooses another time.
- **Is a rule that a switch sets off a person or an automation?** The first change that a press leads
  to on each device is the person's, however many rules passed it on. Later ones are the rules' own,
  so a press can start a fight without being a side of it.
- **Is a rule that triggers itself with no other rule between a loop?** It's shown as one.

## Rules that must always hold
1. I'm never shown a cause that came after its effect.
2. A link that the log didn't state is always marked as uncertain.
3. A person pressing a switch is never one side of a fight.
4. A repeated report of the same state is no change: it doesn't make, break or hide a fight.
5. What I see depends on what the logs say, and not on when their lines reached the panel.
6. The example that I save is the shortest seen, and never replaces a shorter one.
7. Dismissing hides only what I chose, lasts until I restore it, and never undoes a colleague's.
