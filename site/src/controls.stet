// Aiming, twirling and letting go, with a pointer or the keys.
import ./game
import ./stray_presses/filter

// Whatever began a twirl is the only thing that can end it, so a second finger or a stray click
// doesn't throw the necklace.
type Grip = space_bar | pointer(id: Int)

var grip: Grip? = none

// The sight keeps its place in the window while the street passes, so this is in shares of the
// window's width and height.
var across = 0.56
var down = 0.48

var arrows = Set<Text>()
var steering_seconds = 0.0

pub live aim = game.camera.point_at(@across, @down)

pub fn press(event: PointerEvent) {
  if event.button != 0 or @grip is not none or not filter.may_twirl(event) { return }
  take_hold(:pointer(event.id))
  move(event)
}

pub fn move(event: PointerEvent) {
  if @grip is some(:pointer(id)) and id != event.id { return }
  if event.width > 0.0 and event.height > 0.0 {
    aim_at(event.x / event.width, event.y / event.height)
  }
}

pub fn lift(event: PointerEvent) {
  if @grip == :pointer(event.id) { let_go() }
}

pub fn cancel(event: PointerEvent) {
  if @grip == :pointer(event.id) { interrupt() }
}

pub fn key_down(event: KeyEvent) {
  if event.ctrl or event.meta or event.alt { return }
  match event.key {
    " " => if @grip is none { take_hold(:space_bar) }
    "ArrowLeft" | "ArrowRight" | "ArrowUp" | "ArrowDown" => @arrows.add(event.key)
    else => return
  }

  event.prevent_default()
}

pub fn key_up(event: KeyEvent) {
  @arrows.swap_remove(event.key)
  if event.key != " " or game.screen != :riding { return }

  // Otherwise this would also click a button that has the focus.
  event.prevent_default()
  if @grip == :space_bar { let_go() }
}

// Forgets all that's held down, without throwing.
pub fn interrupt() {
  @grip = none
  @arrows = Set<Text>()
  game.stop_twirling()
}

// The sight starts slowly, for fine changes, and speeds up while an arrow is held.
pub fn steer(seconds: F64) {
  @steering_seconds = if @arrows.is_empty() { 0.0 } else { @steering_seconds + seconds }
  distance = min(160.0 + 1000.0 * @steering_seconds, 720.0) * seconds
  aim_at(
    @across + axis("ArrowLeft", "ArrowRight") * distance / max(game.camera.width, 1.0),
    @down + axis("ArrowUp", "ArrowDown") * distance / max(game.camera.height, 1.0),
  )
}

fn axis(less: Str, more: Str) -> F64 {
  (if @arrows.has(more) { 1.0 } else { 0.0 }) - (if @arrows.has(less) { 1.0 } else { 0.0 })
}

fn aim_at(across: F64, down: F64) {
  @across = across.clamp(0.0, 1.0)
  @down = down.clamp(0.0, 1.0)
}

fn take_hold(grip: Grip) {
  game.start_twirling()
  if game.parade.twirl is not none { @grip = grip }
}

fn let_go() {
  @grip = none
  game.release(@aim)
}
