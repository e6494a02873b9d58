// The wait at the end of a ride, in which the results take no press. A press that begins so early
// was meant for the ride, however late it's let go.
import browser

const wait_time = 1.5s

type Source = key(name: Text) | pointer(id: Int)

// The keys and pointers that have been pressed since the wait ended.
var timely = Set<Source>()

// A click doesn't say which press it comes from, but it follows that pointer's own events.
var is_pointer_timely = false

// This is on the clock that stamps events, since a busy page hears of a press after it began.
var ended_at = 0.0

pub live is_waiting = begin_wait.running

pub action begin_wait() {
  restart if running

  @timely = Set<Source>()
  await sleep(wait_time)
  @ended_at = Event("ready").time_stamp
}

pub fn key_down(event: KeyboardEvent) {
  if not event.repeat { begin_press(:key(event.key), event) }
}

pub fn pointer_down(event: browser.PointerEvent) {
  begin_press(:pointer(event.pointer_id), event)
  @is_pointer_timely = @timely.has(:pointer(event.pointer_id))
}

pub fn pointer_up(event: browser.PointerEvent) {
  @is_pointer_timely = @timely.has(:pointer(event.pointer_id))
}

fn begin_press(source: Source, event: Event) {
  if not @is_waiting and event.time_stamp >= @ended_at { @timely.add(source) }
}

// Only these keys can press a button or close the results.
pub fn is_early_key(event: KeyboardEvent) -> Bool {
  event.key is " " | "Enter" | "Escape" and not @timely.has(:key(event.key))
}

// A click that comes from a key or a screen reader has no `detail`.
pub fn is_early_click(event: MouseEvent) -> Bool { event.detail > 0 and not @is_pointer_timely }
