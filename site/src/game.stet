// The game's state, and the ways that it changes.
import ./announcer
import ./rules/news
import ./rules/camera { Camera, Viewport }
import ./rules/parade { Parade }
import ./rules/tally { tally_of }
import ./rules/vector { Vector }

// How far across the window the rider is. Most of the view is of what's coming.
const rider_share = 0.3

pub var parade = Parade()
pub var viewport = Viewport { width: 1280.0, height: 760.0 }

// How long the page has been open, which is what the scenery moves by.
pub var seconds = 0.0

pub live camera = Camera(@viewport, @parade.float_x, rider_share)
pub live catches = @parade.catches()
pub live tally = tally_of(@catches)

pub fn resize(viewport: Viewport) { @viewport = viewport }

pub fn advance(seconds: F64) {
  @seconds += seconds
  @parade.advance(seconds)
  announcer.keep_up(@parade.thrown, @catches, seconds)
}

pub fn start_twirling() { @parade.start_twirling() }
pub fn stop_twirling() { @parade.stop_twirling() }

pub fn release(aim: Vector) {
  if @parade.twirl is some(whirl) { announcer.say(news.advice_after(whirl.stage())) }
  @parade.release(aim)
}
