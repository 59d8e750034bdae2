// The state of the panel, and what a tester can do to it.
import ./devices { Device }
import ./event { Place }
import ./excerpt { Excerpt }
import ./logs { Batch, SkippedLine }
import ./home { Finding, Home, Pattern }
import ./notes
import ./report
import ./wording

// An excerpt that a tester has opened.
pub data Page { excerpt: Excerpt, selected: Size, example_of: Pattern? = none }

// How the last thing that the tester asked for went.
pub data Notice { text: Text, is_failure: Bool = false }

pub data App {
  log_names: List<Text>,
  notes_folder: Path,
  home: Home,
  dismissed: List<Pattern> = [],
  shows_dismissed: Bool = false,  // in place of the other findings
  notice: Notice? = none,
  skipped: List<SkippedLine> = [],
  shows_skipped: Bool = false,
  warnings: List<Text> = [],
  selected_event: Place? = none,  // If it's none, the selection follows the newest.
  selected_finding: Pattern? = none,
  finding_row: Size = 0,  // where the selection stays if that finding goes away
  selected_device: Text? = none,
  pages: List<Page> = [],  // The last is on top.
}

pub fn App.add(edit self, take batch: Batch) {
  @home.add(take batch.events)
  @skipped.append(take batch.skipped)
  @warnings = take batch.warnings
}

pub fn App.event_row(self) -> Size {
  place = @selected_event else return max(@home.timeline.steps.size - 1, 0)
  @home.timeline.position_of(place)
}

pub fn App.select_event(edit self, row: Size) {
  steps = @home.timeline.steps
  @selected_event = if row + 1 < steps.size { steps[row].event.place() } else { none }
}

pub fn App.open_chain(edit self, last: Size) {
  title = "What led to: {wording.step_text(@home.timeline.steps[last])}"
  chain = @home.timeline.chain(last)
  @pages.push(Page { excerpt: Excerpt.of(title, @home.timeline, chain), selected: chain.size - 1 })
}

pub fn App.device_row(self, devices: [Device]) -> Size {
  devices.find_where(device => device.name == @selected_device) else 0
}

// The findings that the list shows, and how many it leaves out.
pub fn App.listed_findings(self) -> (List<Finding>, Size) {
  // A finding is left out just if it belongs on the other list.
  claim every finding in @home.findings() {
    result.0.has(finding) == (@dismissed.has(finding.pattern) == @shows_dismissed)
  }

  all = @home.findings()
  listed = all.filter(finding => @dismissed.has(finding.pattern) == @shows_dismissed)
  (listed, all.size - listed.size)
}

pub fn App.switch_list(edit self) {
  @shows_dismissed = not @shows_dismissed
  @finding_row = 0
}

// A finding only moves to the other list once that has been saved.
pub fn App.set_dismissed(edit self, pattern: Pattern, is_dismissed: Bool) {
  verb = if is_dismissed { "dismissed" } else { "restored" }
  @dismissed = notes.set_dismissed(@notes_folder, pattern, is_dismissed) catch e {
    @notice = Notice { text: "Not {verb}: {e}", is_failure: true }
    return
  }

  @notice = Notice { text: "You {verb} {wording.summary(pattern)}" }
}

// The selection goes with its finding when others come and go.
pub fn App.row_among(self, findings: [Finding]) -> Size {
  findings.find_where(finding => finding.pattern == @selected_finding) else @finding_row
}

pub fn App.select_finding(edit self, findings: [Finding], row: Size) {
  @selected_finding = findings.get(row)?.pattern
  @finding_row = row
}

pub fn App.shortest_example(self, finding: Finding) -> Excerpt {
  title = "{wording.label(finding)} {wording.summary(finding.pattern)}"
  Excerpt.of(title, @home.timeline, @home.example(finding))
}

pub fn App.open_example(edit self, finding: Finding) {
  @pages.push(Page {
    excerpt: @shortest_example(finding),
    selected: 0,
    example_of: finding.pattern,
  })
}

// Saves the shortest example so far, which may have been seen since its page was opened.
pub fn App.save_example(edit self, pattern: Pattern) {
  findings = @home.findings()
  finding = findings.first_where(each => each.pattern == pattern) else {
    @notice = Notice { text: "Not saved: the logs no longer show this", is_failure: true }
    return
  }

  length = finding.shortest.length
  file = report.file_name(pattern)
  text = report.text(@shortest_example(finding), length, @log_names)
  outcome = notes.save_example(@notes_folder, file, text, length) catch e {
    @notice = Notice { text: "Not saved: {e}", is_failure: true }
    return
  }

  folder = @notes_folder.display()
  @notice = Notice {
    text: match outcome {
      :saved => "Saved {folder}/{file}"
      :replaced(kept_as) => "Saved {folder}/{file}, and kept the old one as {folder}/{kept_as}"
      :not_shorter => "One at least as short is already in {folder}/{file}"
    },
  }
}

// Opens the whole chain behind the step that's selected on the top page.
pub fn App.trace_selected_step(edit self) {
  page = @pages.last() else return
  @open_chain(@home.timeline.position_of(page.excerpt.rows[page.selected].step.event.place()))
}
