// Moving about the street after the parade, by dragging, by the wheel, or from stop to stop.
import extra/gestures
import ./rules/camera { Camera }
import ./rules/catches { Catch }
import ./rules/tour { Tour }

// A flick carries on as far as it would have gone in this many milliseconds.
const coasting_time = 250.0

pub var tour = Tour([], 0.0)

var pointers = gestures.Pointers.new()
var flick = gestures.Flick.new()

pub fn begin(judged: [Catch?], x: F64) { @tour = Tour(judged, x) }
pub fn go_back() { @tour.go_back() }
pub fn go_on() { @tour.go_on() }
pub fn go_to(balcony: Int) { @tour.go_to(balcony) }

pub fn glide(seconds: F64, at_once: Bool = false) {
  @tour.glide(if at_once { 10.0 } else { seconds })
}

pub fn press(event: PointerEvent) {
  if event.button == 0 { @pointers.press(event) }
}

pub fn move(event: PointerEvent, camera: Camera) {
  motion = @pointers.move(event) else return
  @flick.add(motion, event.time_stamp)
  @tour.drag(-motion.dx / camera.scale)
}

pub fn lift(event: PointerEvent, camera: Camera) {
  @pointers.lift(event)
  if @flick.speed(event.time_stamp) is some((across, _)) {
    @tour.scroll(-across * coasting_time / camera.scale)
  }

  @flick = gestures.Flick.new()
}

pub fn cancel(event: PointerEvent) { @pointers.cancel(event) }

// The street only runs sideways, so a wheel that turns up and down scrolls it too.
pub fn turn_wheel(event: PointerEvent, camera: Camera) {
  if event.ctrl or event.meta { return }
  event.prevent_default()
  motion = gestures.wheel(event)
  @tour.scroll(-(motion.dx + motion.dy) / camera.scale)
}
