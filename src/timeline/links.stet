// Links a line to the cause that it names, and says whether that's certain.
part of timeline

pub data Link { cause: Size, is_certain: Bool }

fn Timeline.link_for(self, event: Event, is_repeat: Bool, mark: Mark?) -> Link? {
  claim if result is some(link) {
    link.is_certain == is_beyond_doubt(@steps, event, link.cause)
      and if link.is_certain { event.hint is :id(id) and @steps[link.cause].event.id == id }
  }

  if event.kind is :press { return none }  // A person needs no reason.

  // If the log names a cause that can't be found, a guess would only contradict it.
  cause = try match event.hint {
    :id(id) => @latest_with_id(id)
    :name(name) => @latest.get(:named(name))
    :nothing if is_repeat => @own_press(event) else @original(event)
    :nothing if mark is some(found) => @own_press(event) else @guess_for_marked(event, found)
    :nothing => @guess_cause(event)
  }

  if event.hint is :id(id) {
    proof last_uses_are_noted(self, id, cause)
  }

  Link { cause, is_certain: event.hint is :id(_) and not @is_ambiguous(cause) }
}

// Whether another log has this step's id for something else, so that either may be meant.
fn Timeline.is_ambiguous(self, at: Size) -> Bool {
  @steps[at].namesakes.any(other => not @steps[other].event.says_the_same(@steps[at].event))
}

fn Timeline.namesakes_of(self, event: Event) -> List<Size> {
  claim are_namesakes(@steps, event, result)

  id = event.id else return []
  last = @latest_with_id(id) else return []
  proof last_uses_are_noted(self, id, last)
  (@steps[last].namesakes + [last]).filter(at => @steps[at].event.source.log != event.source.log)
}

// An id's latest step and its namesakes are each log's last use of that id.
proof fn last_uses_are_noted(timeline: Timeline, id: Str, last: Size) {
  require timeline.latest.get(:with_id(id)) == last

  spec steps = timeline.steps
  claim every at: Size {
    is_last_use(steps, at, id) == (at == last or steps[last].namesakes.has(at))
  }
}
