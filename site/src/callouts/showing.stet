// The callouts that are on the screen.
import browser
import ../paint/pen { Pen }
import ../rules/area
import ../rules/camera { Camera }
import ./callout { Callout, callout_seconds, fit }
import ./lettering

// The newest is last.
pub var callouts: List<Callout> = []

pub fn add(callout: Callout) { @callouts.push(callout) }

pub fn clear() { @callouts = [] }

pub fn age_by(seconds: F64) {
  for edit callout in @callouts { callout.age += seconds }
  @callouts.retain(callout => callout.age < callout_seconds)
}

// Moves the callouts into the window, and out from behind the boxes that cover the street. The pen
// has to be looking through the camera.
pub fn make_room(pen: Pen, camera: Camera, boxes: [DOMRect]) {
  homes = @callouts.map(callout => lettering.home_of(pen, callout))
  covers = boxes.map(box => area.behind(camera, box.left, box.top, box.right, box.bottom))
  fit(edit @callouts, homes, area.seen_by(camera), covers)
}
