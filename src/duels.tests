// Scripts in which rules take turns at the lamp. In the words that describe one, a turn such as
// a:on says who sets it to what.

pub const four_turns = "a:on b:off a:on b:off"

// `number` counts from 1, and `at` is in seconds.
pub data Turn { number: Int, at: F64, who: Text, value: Text }

// This is for a test that writes its own lines for each turn.
pub fn each_turn(words: Str = four_turns, start: F64 = 0.0, gap: F64 = 10.0) -> List<Turn> {
  var found = List<Turn>()
  for before, word in words.words().list() {
    (who, some(value)) = word.cut(':') else panic("a turn has a colon")
    found.push(Turn { number: before + 1, at: start + F64(before) * gap, who, value })
  }

  found
}

// How a log tells of a turn. The lags are from its start, and with none there's no command.
pub data Telling { has_ids: Bool = true, command_lag: F64? = none, report_lag: F64 = 0.0 }

pub const by_timing = Telling { has_ids: false, command_lag: 0.1, report_lag: 0.4 }

// A turn is taken by a rule that a timer sets off, or else by `hand` for a press, `relay` for a
// rule that a press sets off, or `nobody`. The ids are r1, r2 and so on, and c1, c2 for the
// commands.
pub fn turns(
  words: Str = four_turns,
  start: F64 = 0.0,
  gap: F64 = 10.0,
  telling: Telling = Telling {},
) -> Text {
  each_turn(words, start, gap).map(turn => turn.lines(telling)).join("")
}

fn Turn.lines(self, telling: Telling) -> Text {
  id = telling.field("id=r{@number}")
  var lines: Text = match @who {
    "nobody" => ""
    "hand" => "{@at} press lamp {@value} {id}\n"
    "relay" => "{@at} press wall up\n{@at} state wall {@value} by=wall\n{@at} rule relay {id}\n"
    else => "{@at} rule {@who} {id} by=timer\n"
  }

  var cause = telling.field("cause=r{@number}")
  if telling.command_lag is some(lag) {
    lines.add("{@at + lag} command lamp {@value} {telling.field("id=c{@number}")} {cause}\n")
    cause = telling.field("cause=c{@number}")
  }

  "{lines}{@at + telling.report_lag} state lamp {@value} {cause}\n"
}

fn Telling.field(self, written: Str) -> Text {
  if @has_ids { written } else { "" }
}
