// One line of a log, and how it's read.
import time

pub table Kind | has_value: Bool {
  sensor       | true
  rule         | false
  command      | true
  state        | true
  press        | true
}

// The value of a press or a command that asks for any change, and not for one state.
pub const toggle = "toggle"

// What a line says about its own cause. `id` is written cause=ID and picks out one event. `name` is
// written by=NAME, and only says which sensor, rule, device or switch it was.
pub type Hint = nothing | id(Text) | name(Text)

// Where an event was read. `log` is the log's position on the command line. `serial` counts that
// log's events, and doesn't start again when it's rotated, as `line` does.
pub data Source { log: Size, line: Size, serial: Size }

pub data Event {
  time: Moment,          // when it counts as having happened
  shift: Duration = 0s,  // how much later that is than its line says
  kind: Kind,
  name: Text,
  value: Text,  // in lower case, and empty for a rule
  id: Text?,
  hint: Hint,
  source: Source,
}

// What a line says by itself. It becomes an event once it's known which log it belongs to.
pub data Entry { time: Moment, kind: Kind, name: Text, value: Text, id: Text?, hint: Hint }

pub fn Event.of(take entry: Entry, source: Source) -> Event {
  Entry { time: logged, kind, name, value, id, hint } = take entry
  Event { time: logged, kind, name, value, id, hint, source }
}

// This tells events apart, and orders them until ties.stet interleaves those of the same time.
pub type Place = (Moment, Size, Size)

pub fn Event.place(self) -> Place { (@time, @source.log, @source.serial) }

// The time that its own line has.
pub fn Event.logged_time(self) -> Moment { @time - @shift }

// Allows for a log whose clock is off.
pub fn Event.shift_by(edit self, shift: Duration) {
  claim succeeds == (time.min_millis <= (old @time + shift).ms() <= time.max_millis)
  claim if succeeds {
    self == Event { ..old self, time: old @time + shift, shift: @shift }
  }

  // A tester can still find its line.
  claim @logged_time() == (old self).logged_time()

  shifted = @time + shift
  if not (time.min_millis <= shifted.ms() <= time.max_millis) { fail Problem.shifted_out }
  @time = shifted
  @shift += shift
}

// The id that it gives as its cause. A press has no cause, whatever its line says.
pub fn Event.cause_id(self) -> Str? {
  if @kind is not :press and @hint is :id(id) { id } else { none }
}

// Whether it's a press, or ids alone link it to one, even if the logs differ on them.
// `leads_to_press` says the same of the line that an id means.
pub fn Event.is_from_press(self, leads_to_press: fn(Str) -> Bool) -> Bool {
  @kind is :press or (@cause_id() is some(id) and leads_to_press(id))
}

pub fn Event.says_the_same(self, other: Event) -> Bool {
  @kind == other.kind and @name == other.name and @value == other.value
}

pub table Problem | message: Str {
  not_text        | "it isn't plain UTF-8 text"
  bad_time        | "it doesn't begin with a time such as 2027-01-07T19:00:00Z"
  bad_kind        | "the time isn't followed by sensor, rule, command, state or press"
  no_name         | "it has no name"
  no_value        | "it has no value"
  bad_field       | "it ends in something other than id=ID, cause=ID or by=NAME"
  repeated_field  | "it has two ids or two causes"
  cut_short       | "the log was replaced before the line was finished"
  shifted_out     | "--shift takes it out of the years 0000 to 9999"
}

// Whether a line is blank or is a comment.
pub fn is_ignored(line: [u8]) -> Bool { line.trim().is_empty() or line.trim().starts_with("#") }

// Returns none unless the line is UTF-8 text that's safe to show.
pub fn words_in(line: [u8]) -> List<Str>? {
  words = (try line.utf8()).words().list()
  for word in words {
    for char in word.chars {
      if char.is_unsafe_to_print() { return none }
    }
  }

  words
}

// Returns none for a line that's ignored.
pub fn parse(line: [u8]) -> Entry? {
  if is_ignored(line) { return none }
  words = words_in(line) else fail Problem.not_text
  moment = time.parse(words[0]) else fail Problem.bad_time
  kind = Kind.from_name(words.get(1) else fail Problem.bad_kind) else fail Problem.bad_kind
  name = plain_word(words, 2) else fail Problem.no_name
  value = if kind.has_value { plain_word(words, 3) else fail Problem.no_value } else { "" }

  var entry = Entry {
    time: moment,
    kind,
    name,
    value: value.lower_ascii(),
    id: none,
    hint: :nothing,
  }

  for field in words[if kind.has_value { 4 } else { 3 }..] { entry.add_field(field) }
  entry
}

// Returns the word at this position, unless it's missing or is a field.
fn plain_word(words: [Str], at: Size) -> Str? {
  word = try words.get(at)
  if word.has('=') { none } else { word }
}

fn Entry.add_field(edit self, field: Str) {
  (key, some(value)) = field.cut('=') else fail Problem.bad_field
  if value.is_empty() { fail Problem.bad_field }
  match key {
    "id" if @id is none => @id = value
    "cause" if @hint is :nothing => @hint = :id(value)
    "by" if @hint is :nothing => @hint = :name(value)
    "id" | "cause" | "by" => fail Problem.repeated_field
    else => fail Problem.bad_field
  }
}
