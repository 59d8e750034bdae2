// How each device reports, as the file that's given by --devices says.
import ./event { Event }
import ./numbers

pub type Profile {
  pub readonly is_numeric: Bool = false,
  pub readonly ramps: Bool = false,
  pub readonly passing: Set<Text> = Set(),
  pub readonly offline: Set<Text> = Set(),
}

// The form in which this device's values are compared and shown.
pub fn Profile.spelling(self, value: Str) -> Text {
  if @is_numeric { numbers.shortest_form(value) } else { value }
}

// Each profile in `named` includes what the * lines say.
pub type Profiles { named: Map<Text, Profile> = Map(), others: Profile = Profile {} }

pub fn Profiles.new() -> Profiles { Profiles {} }

pub fn Profiles.of(self, device: Str) -> read Profile { @named.get(device) else @others }

// Gives a number its one spelling, so that from here on values can be compared as text.
pub fn Profiles.respell(self, edit event: Event) {
  profile = @of(event.name)
  if profile.is_numeric and event.kind is :state | :command | :press {
    event.value = profile.spelling(event.value)
  }
}

table Habit | takes_words: Bool {
  passing   | true
  offline   | true
  numeric   | false
  ramps     | false
}

pub table Problem | message: Str {
  not_text        | "it isn't plain UTF-8 text"
  bad_habit       | "the device isn't followed by passing, offline, numeric or ramps"
  no_words        | "passing and offline take one or more words"
  extra_words     | "numeric and ramps take no words"
  clash           | "it makes a word both passing and offline"
}

pub data BadLine { line: Size, problem: Problem }

pub fn parse(file: [u8]) -> Profiles {
  var profiles = Profiles.new()
  for at, line in (file.strip_prefix("\u{feff}") else file).split('\n').list() {
    if event.is_ignored(line) { continue }
    profiles.add_line(line) catch problem { fail BadLine { line: at + 1, problem } }
  }

  profiles
}

fn Profiles.add_line(edit self, line: [u8]) {
  parts = event.words_in(line) else fail Problem.not_text
  [device, keyword, ..] = parts else fail Problem.bad_habit
  habit = Habit.from_name(keyword) else fail Problem.bad_habit
  words = parts[2..]
  if habit.takes_words and words.is_empty() { fail Problem.no_words }
  if not habit.takes_words and not words.is_empty() { fail Problem.extra_words }

  if device == "*" {
    @others.add(habit, words)
    for _, edit profile in @named { profile.add(habit, words) }
  } else {
    @named.get_or_insert(device, @others).add(habit, words)
  }
}

fn Profile.add(edit self, habit: Habit, words: [Str]) {
  values = words.map(word => @spelling(word.lower_ascii()))
  match habit {
    :passing => @passing.extend(values)
    :offline => @offline.extend(values)
    :numeric => @make_numeric()
    :ramps => {
      @make_numeric()
      @ramps = true
    }
  }

  if @passing.has_any(@offline) { fail Problem.clash }
}

// Earlier lines may have given words that are numbers.
fn Profile.make_numeric(edit self) {
  @is_numeric = true
  @passing = Set.of(@passing.map(word => @spelling(word)))
  @offline = Set.of(@offline.map(word => @spelling(word)))
}
