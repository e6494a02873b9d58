// The game's state, and the ways that it changes.
import ./announcer
import ./best
import ./rules/camera { Camera, Viewport }
import ./rules/news
import ./rules/parade { Parade }
import ./rules/records { Record }
import ./rules/rehearsal
import ./rules/tally { tally_of }
import ./rules/vector { Vector }
import ./rules/wishes { Night }
import ./sound/band
import ./sound/cues
import ./sound/speaker
import ./stray_presses/early_press
import ./stroll

// How far across the window the rider is. Most of the view is of what's coming.
const rider_share = 0.3

// In a wide window, the title takes up the left.
const rehearsal_share = 0.48

pub type Screen = title | riding | paused | finished | touring

pub var screen = Screen.title
pub var night = Night.friday
pub var parade = rehearsal.warmed_up()
pub var viewport = Viewport { width: 1280.0, height: 760.0 }

// Whether the player has asked their device for less motion.
pub var is_calm = false

// The time that the scenery moves by.
pub var seconds = 0.0

pub live camera = match @screen {
  :title if @viewport.width > 700.0 => Camera(@viewport, @parade.float_x, rehearsal_share)
  :touring => Camera(@viewport, stroll.tour.x, 0.5)
  else => Camera(@viewport, @parade.float_x, rider_share)
}

pub live catches = @parade.catches()
pub live tally = tally_of(@catches)

// The balconies whose wishes are granted.
pub live granted = wishes.granted(@night, @parade.thrown, @catches)

live is_loop_open = @screen == :riding and @parade.twirl?.stage() == :open

task play_music {
  run while @screen == :riding and not speaker.is_muted

  await band.play()
}

task ring_as_loop_opens {
  run while @is_loop_open

  cues.loop_opens()
}

pub fn fit_device(viewport: Viewport, is_calm: Bool) {
  @viewport = viewport
  @is_calm = is_calm
}

pub fn advance(seconds: F64) {
  match @screen {
    :paused => return
    :title if @is_calm => return
    :title => rehearse(seconds)
    :riding => ride(seconds)
    :finished => {}
    :touring => stroll.glide(seconds, at_once: @is_calm)
  }

  if not @is_calm { @seconds += seconds }
  announcer.keep_up(@parade.thrown, @catches, @granted, seconds)
}

fn rehearse(seconds: F64) {
  if @parade.is_over() {
    @parade = Parade()
    announcer.start_over()
  }

  rehearsal.advance(edit @parade, seconds)
}

fn ride(seconds: F64) {
  @parade.advance(seconds)
  if @parade.is_over() {
    best.enter_score(@tally.score)
    best.enter_record(@night, Record { wishes: @granted.size, score: @tally.score })
    early_press.begin_wait()
    show_results()
  }
}

// A ride keeps its night from start to finish.
pub fn choose_night(night: Night) {
  if @screen != :title { return }
  @night = night

  // The rehearsal meets other wishes now, but that isn't news.
  announcer.start_over()
}

pub fn start() {
  @parade = Parade()
  @screen = :riding
  announcer.start_over()
  speaker.wake()
}

pub fn start_next_night() {
  @night = @night.next()
  start()
}

pub fn pause() {
  if @screen == :riding { @screen = :paused }
}

pub fn resume() {
  if @screen == :paused { @screen = :riding }
}

pub fn skip_to_end() {
  @parade.retire()
  announcer.advise("On to the end of the street!")
  resume()
}

pub fn show_results() { @screen = :finished }

pub fn start_tour() {
  stroll.begin(@catches, @camera.left + @camera.width / 2.0)
  @screen = :touring
}

pub fn ask_for_purple() {
  if @screen == :riding { @parade.ask_for_purple() }
}

pub fn start_twirling() {
  if @screen == :riding { @parade.start_twirling() }
}

pub fn stop_twirling() {
  if @screen != :title { @parade.stop_twirling() }
}

pub fn release(aim: Vector) {
  if @screen != :riding { return }
  whirl = @parade.twirl else return
  @parade.release(aim)
  cues.throw()
  announcer.advise(
    if @parade.can_twirl() { news.advice_after(whirl.stage()) } else { "That was your last throw." }
  )
}
