// The wait at the end of a ride, in which the results take no press. A press that begins so early
// was meant for the ride, however late it's let go.
import browser

const wait = 1.5s

type Source = key(name: Text) | pointer(id: Int)

// The keys and pointers that have been pressed since the wait ended.
var timely = Set<Source>()

// A click doesn't say which press it comes from, but it follows that pointer's own events.
var is_pointer_timely = false

// This is on the clock that stamps events, since a busy page hears of a press after it began.
var ended_at = 0.0

pub live is_waiting = begin.running

pub action begin() {
  restart if running

  @timely = Set<Source>()
  await sleep(wait)
  @ended_at = Event("ready").time_stamp
}

// Call this as the results appear. It stops an early press before any handler hears of it.
pub fn stop_early_presses() {
  window.on_pointerdown(event => follow_pointer(event, is_new: true), capture: true)
  window.on_pointerup(event => follow_pointer(event, is_new: false), capture: true)
  window.on_mousedown(event => screen_click(event), capture: true)
  window.on_click(event => screen_click(event), capture: true)
  window.on_keydown(event => screen_key(event, is_new: not event.repeat), capture: true)
  window.on_keyup(event => screen_key(event, is_new: false), capture: true)
}

// Returns whether the press that this event is part of began after the wait.
fn note(source: Source, event: Event, is_new: Bool) -> Bool {
  if is_new and not @is_waiting and event.time_stamp >= @ended_at { @timely.add(source) }
  @timely.has(source)
}

fn follow_pointer(event: browser.PointerEvent, is_new: Bool) {
  @is_pointer_timely = note(:pointer(event.pointer_id), event, is_new)
}

// A click that comes from a key or a screen reader has no `detail`. The mousedown is stopped too,
// or a finger that's lifted late would move the focus.
fn screen_click(event: MouseEvent) {
  if event.detail > 0 and not @is_pointer_timely { stop(event) }
}

fn screen_key(event: KeyboardEvent, is_new: Bool) {
  if event.key is " " | "Enter" | "Escape" and not note(:key(event.key), event, is_new) {
    stop(event)
  }
}

fn stop(event: Event) {
  event.prevent_default()
  event.stop_propagation()
}
