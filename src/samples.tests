// Logs for tests. A line of a script is a log's line, with a number of seconds for its time.
import io
import time
import ./event { Event, Source }
import ./home { Home }
import ./profiles { Profiles }

pub const ten_o_clock = Moment.from_seconds(1_799_229_600)  // on 2027-01-06

pub fn moment(seconds: F64) -> Moment {
  Moment.from_ms((seconds * 1000.0).round().to_int() else panic("that isn't a time"))
}

pub fn log_text(script: Str, start: Moment = Moment.epoch()) -> Text {
  var text = ""
  for line in script.lines() {
    (seconds, some(rest)) = line.trim().cut(' ') else continue
    elapsed = moment(seconds.to_float() else panic("no time")) - Moment.epoch()
    text.add("{time.format(start + elapsed)} {rest}\n")
  }

  text
}

// Adds to a file in the working folder, as a log's writer does.
pub fn append(name: Str, bytes: [u8]) {
  file = io.open_to_write("./{name}")
  file.write_at(file.size(), bytes)
}

pub fn events(script: Str, log: Size = 0, start: Moment = Moment.epoch()) -> List<Event> {
  var found = List<Event>()
  for at, line in log_text(script, start).lines() {
    entry = event.parse(line) catch e { panic("{line}: {e.message}") }
    source = Source { log, line: at + 1, serial: at + 1 }
    found.push(Event.of(entry else panic("a blank line"), source))
  }

  found
}

pub const devices = """
  blinds passing opening closing
  * offline unavailable
  heat numeric
  dimmer ramps
  """

pub const hallway = """
  0 sensor motion seen id=m
  1 rule light cause=m
  2 command lamp on
  3 state lamp on
  9 state lamp on
  9 rule night by=timer
  """

pub const circle = """
  20 sensor door open id=d
  21 rule wake id=w cause=d
  22 rule eco id=e cause=w
  23 rule wake cause=e
  """

pub fn profiles_of(file: Str) -> Profiles {
  profiles.parse(file) catch bad { panic("line {bad.line}: {bad.problem.message}") }
}

// A home that has read this script as its first log, and was given this devices file.
pub fn home_of(script: Str = "", devices_file: Str = "", longest_gap: Duration = 5m) -> Home {
  var home = Home.new(longest_gap, profiles_of(devices_file))
  home.add(events(script))
  home
}
