// How events are put into words.
import time
import ./event { Event }

// The time of day in UTC, to the millisecond.
pub fn clock(moment: Moment) -> Text { time.format_ms(moment)[11..23] }

pub fn action(event: Event) -> Text {
  match event.kind {
    :sensor => "{event.name} senses {event.value}"
    :rule => "rule {event.name} fires"
    :command => "{event.name} is told {event.value}"
    :state => "{event.name} reports {event.value}"
    :press => "a person presses {event.name} {event.value}"
  }
}
