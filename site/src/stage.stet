// The canvas, and the loop that moves the game on and draws it.
import browser
import ./callouts/showing
import ./controls
import ./game
import ./hud
import ./paint/pen { Pen }
import ./paint/scene { Scene }
import ./paint/sight
import ./rules/camera { Viewport }
import ./stroll

// A hidden tab gets no frames, so a longer gap than this counts as only this long.
const longest_frame = 0.25

pub view Stage() {
  <canvas
    id="street"
    class={game.screen.name}
    role="img"
    aria-label="A street of iron balconies"
    on.pointerdown={match game.screen {
      :riding => controls.press(event)
      :touring => stroll.press(event)
      else => {}
    }}
    on.pointermove={
      if game.screen == :touring { stroll.move(event, game.camera) } else { controls.move(event) }
    }
    on.pointerup={
      controls.lift(event)
      stroll.lift(event, game.camera)
    }
    on.pointercancel={
      controls.cancel(event)
      stroll.cancel(event)
    }
    on.wheel={if game.screen == :touring { stroll.turn_wheel(event, game.camera) }}
    on.contextmenu.prevent={}
    on.mount={await animate(element)}
  ></canvas>
}

fn animate(canvas: HTMLCanvasElement) {
  pen = canvas.get_context("2d", alpha: false) else return
  var last_frame = await Window.next_frame()
  loop {
    draw(pen, fit_to_window(canvas))
    now = await Window.next_frame()
    seconds = min((now - last_frame) / 1000.0, longest_frame)
    controls.steer(seconds)
    game.advance(seconds)
    last_frame = now

    // A catch changes the figures and the advice, and its callout must keep clear of the new ones.
    await next_draw()
  }
}

fn draw(pen: Pen, density: F64) {
  scene.look_through(pen, game.camera, density)

  // A ride's last callouts are still fading behind its results. Measuring the Hud takes time, so
  // that's only done when there's a callout to place.
  if game.screen is :riding | :paused | :finished and not showing.callouts.is_empty() {
    showing.make_room(pen, game.camera, hud.boxes())
  }

  picture = Scene {
    camera: game.camera,
    parade: game.parade,
    catches: game.catches,
    night: game.night,
    granted: game.granted,
    callouts: showing.callouts,
    seconds: game.seconds,
    is_calm: game.is_calm,
    has_fireworks: game.screen is :finished | :touring,
  }

  picture.draw(pen)
  if game.screen == :riding and game.parade.beads_in_hand() is not none {
    picture.draw_chances(pen)
    sight.draw(pen, controls.aim, game.parade.twirl)
  }

  if game.screen == :touring and stroll.tour.balcony() is some(balcony) {
    picture.draw_spotlight(pen, balcony)
  }
}

// Returns how many of the canvas's pixels there are to a CSS pixel.
fn fit_to_window(canvas: HTMLCanvasElement) -> F64 {
  (width, height) = Window.size()
  is_calm = Window.matches_media("(prefers-reduced-motion: reduce)")
  game.fit_device(Viewport { width: F64(width), height: F64(height) }, is_calm)
  density = min(window.device_pixel_ratio, 2.0)
  across = (F64(width) * density).to_int_clamped(1, 16_384)
  down = (F64(height) * density).to_int_clamped(1, 16_384)
  if canvas.width != across or canvas.height != down {
    canvas.width = across
    canvas.height = down
  }

  density
}

// Downloads what the canvas shows.
pub fn save_picture() {
  canvas = document.element("canvas#street")
  picture = await canvas.blob("image/png") else return
  Files.download(File([picture], "beads-on-the-balcony.png", type: "image/png"))
}
