// How far each log's clock is off, as --shift says.
import cli

const longest_shift = 24h

pub table Problem | message: Str {
  bad_form        | "it has to be LOG=+TIME or LOG=-TIME"
  bad_time        | "TIME has to be from 0 to 24 hours, such as 250ms, 30s or 1h30m"
  unknown_log     | "LOG has to be spelled as one of the logs is"
  repeated        | "that log already has a shift"
}

pub data BadShift { given: Text, problem: Problem }

// Returns each log's shift, in the order of the logs.
pub fn parse(all_given: [Text], log_names: [Text]) -> List<Duration> {
  var shifts = Map<Text, Duration>()
  for given in all_given {
    (log, shift) = parse_one(given) catch problem { fail BadShift { given, problem } }
    if not log_names.has(log) { fail BadShift { given, problem: :unknown_log } }
    if shifts.has(log) { fail BadShift { given, problem: :repeated } }
    shifts[log] = shift
  }

  log_names.map(name => shifts.get(name) else 0s)
}

fn parse_one(given: Str) -> (Str, Duration) {
  (log, some(signed)) = given.cut_last('=') else fail Problem.bad_form
  if signed.strip_prefix("+") is some(later) { return (log, parse_time(later)) }
  if signed.strip_prefix("-") is some(earlier) { return (log, -parse_time(earlier)) }
  fail Problem.bad_form
}

// Going through cli reads TIME just as for --within. time.parse_duration accepts more.
data TimeOption { time: Duration }

TimeOption is cli.Cli

fn parse_time(text: Str) -> Duration {
  if text.starts_with("+") or text.starts_with("-") { fail Problem.bad_form }
  option = cli.parse<TimeOption>("fightfinder", ["--time", text]) catch _ { fail Problem.bad_time }
  if option.time > longest_shift { fail Problem.bad_time }
  option.time
}
