// The spring that's being played on the ground, if any, and how far it has got.
import ./keeper
import ./rules/spring { Spring }
import ./scene/show { Act, Show, opening_beat, steps_done }

pub const years_to_hurry = 10

pub var playing: Show? = none
pub var beat = opening_beat
pub var is_replay = false

pub live act: Act? = @playing?.act_at(@beat)
pub live steps_shown = steps_done(@beat)
pub live encore_steps_shown = @playing.map(it => steps_done(@beat - it.encore_beat())) else 0
pub live is_in_suspense = @act == :dancing and not @is_replay

// Until the eggs hatch, the save is a year ahead of the spring that the keeper is in.
pub live is_before_hatching = not @is_replay and @playing?.year == keeper.year - 1

// The spring is settled and saved before it's played, so leaving halfway through loses nothing.
pub fn begin_spring(feeds_dancers: Bool = false) {
  @playing = keeper.hold_spring(feeds_dancers)
  @is_replay = false
  @beat = opening_beat
}

pub fn replay(year: Int, spring: Spring) {
  hurry.stop()
  @playing = Show(year, spring, if spring.wanderer_in_wings() is some(male) { [male] } else { [] })
  @is_replay = true
  @beat = opening_beat
}

pub fn skip_to_end() {
  if @playing is some(playing) { @beat = max(@beat, playing.closing_beat()) }
}

pub fn close() { @playing = none }

// Runs through several springs, and stays on the matches of the last. It leaves a called pair's
// spring to the keeper, unless it was started there.
pub action hurry() {
  skip if running

  for turn in 0..years_to_hurry {
    if turn > 0 and keeper.arrival is not none { return }
    begin_spring(feeds_dancers: true)
    if @playing is none { return }
    skip_to_end()
    await sleep(700ms)
  }
}

// This tab or another may start over, which ends whatever the old flock was doing.
task dismiss_old_flock {
  restart on keeper.seed

  hurry.stop()
  close()
}

task keep_time {
  run while @playing is not none

  var last_frame = await Window.next_frame()
  loop {
    now = await Window.next_frame()

    // A hidden tab gets no frames, so a long gap counts as a short one.
    @beat += min(now - last_frame, 250.0) / 1000.0 * beats_a_second()
    last_frame = now
  }
}

// A long dance works itself up into a frenzy.
fn beats_a_second() -> F64 {
  if @act == :dancing { 1.8 + 0.045 * @beat } else { 2.0 }
}
