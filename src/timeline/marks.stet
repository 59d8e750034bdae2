// Marks the reports that are no change of state.
part of timeline

// Why a report is no change, though it isn't a repeat. The device is off the network, is on its way
// somewhere, or has returned from either to the state that it was in.
pub type Mark = offline | passing | back

// `change` is the device's latest, which gives its state.
fn Timeline.mark_for(self, report: Event, change: Size?) -> Mark? {
  profile = @profiles.of(report.name)
  if profile.offline.has(report.value) { return :offline }
  if profile.passing.has(report.value) { return :passing }
  if profile.ramps and @is_on_ramp(report) { return :passing }
  if @steps[try change].event.value == report.value { :back } else { none }
}

// The previous report counts as well as the state, since a device may be turned back on its way.
fn Timeline.is_on_ramp(self, report: Event) -> Bool {
  goal = @steps[@current_request(report) else return false].event.value
  [@latest_change(report.name), @latest_report(report.name)].any(start => {
    start is some(at) and numbers.is_between(report.value, @steps[at].event.value, goal)
  })
}
