// The state of the game, and the clock that drives it.
import ./address { occasion_at }
import ./controls
import ./day { Day, Move }
import ./occasion { Occasion }
import ./playback { Playback }
import ./records
import ./schedule { ticks_per_second }
import ./score { Score }
import ./sound
import ./speaker { Speaker }
import ./understudy

// The demonstration skips this far into a day, to where the streams are in full flow. Skipping is
// most of the wait after a choice, and players browse the bookings, so those skip less.
table demonstration_start(of: Occasion) -> Int {
  :day(_)     => 7 * ticks_per_second
  :booking(_) => 2 * ticks_per_second
}

// The day runs on this long after its last microphone, so that the player sees how that went.
const curtain_ticks = 2 * ticks_per_second

pub type Phase = briefing | playing | paused | closing

pub var phase = Phase.briefing
pub var scene = demonstration(occasion_at(Window.address()))

pub live occasion = @scene.occasion
pub live showing = @scene.day().showing
pub live walls = @scene.day().crowd.floor.walls
pub live talks = @scene.day().talks
pub live outcomes = @scene.day().outcomes
pub live score = Score.of(@outcomes)
pub live seconds_left = @scene.day().seconds_left()
pub live rewinds_left = @scene.history.rewinds_left

fn demonstration(of: Occasion) -> Playback {
  var today = Day(of.listing().plan())
  for _ in 0..demonstration_start(of) { understudy.play_tick(edit today) }
  Playback.demonstration(of, today)
}

pub fn brief(chosen: Occasion) {
  @scene = demonstration(chosen)
  enter(:briefing)
  address.show(chosen)
}

// The browser sends this when the player goes to an address, even the one that's showing, and not
// when the game changes it.
task follow_address {
  loop {
    await Window.wait_for(["popstate"])
    brief(occasion_at(Window.address()))
  }
}

pub fn start() {
  @scene = Playback(@occasion)
  enter(:playing)
  sound.flip(@showing)
}

pub fn pause() {
  if @phase == :playing { enter(:paused) }
}

pub fn resume() {
  if @phase == :paused { enter(:playing) }
}

fn enter(next: Phase) {
  @phase = next

  // A key that's let go in another window, or in a dialog, would never be reported.
  controls.release_all()
}

pub fn flip_badge() {
  if @phase != :playing { return }
  @scene.flip_badge()
  sound.flip(@showing)
}

pub fn go_back() {
  claim never uses Speaker

  if @phase != :playing { return }
  if @scene.go_back() { controls.forget_destination() }
}

task keep_time {
  run while @phase is :briefing | :playing

  var last_frame = await Window.next_frame()
  loop {
    now = await Window.next_frame()

    // A machine that stalls slows the game down, and doesn't skip ahead.
    seconds = min(now - last_frame, 250.0) / 1000.0
    last_frame = now
    if @phase == :playing { play(seconds) } else { demonstrate(seconds) }
  }
}

fn play(seconds: F64) {
  (settled_before, left_before) = (@outcomes.size, @seconds_left)
  @scene.run(seconds, today => Move { heading: controls.steer_from(today.crowd.floor.coordinator) })

  for outcome in @outcomes[settled_before..] { sound.verdict(outcome) }
  if @seconds_left != left_before and @seconds_left is 1..=3 { sound.countdown() }

  // The score doesn't wait for the curtain, since the player may leave before it falls.
  if @outcomes.size > settled_before and @scene.day().is_over() { records.submit(@scene) }

  if is_curtain_down(@scene.day()) { enter(:closing) }
}

fn demonstrate(seconds: F64) {
  // The understudy's score isn't the player's.
  claim records.submit never called

  if Window.matches_media("(prefers-reduced-motion: reduce)") { return }
  @scene.run(seconds, understudy.next_move)
  if is_curtain_down(@scene.day()) { @scene = demonstration(@occasion) }
}

fn is_curtain_down(today: Day) -> Bool {
  today.is_over() and today.crowd.tick >= today.span_of(none).last + curtain_ticks
}

task pause_when_away {
  loop {
    await Window.wait_for(["blur", "visibilitychange"])
    pause()
  }
}
