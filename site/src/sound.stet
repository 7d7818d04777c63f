// Each step has a sound and each patch has a note, so a craze can be heard as the dancers fall into
// unison.
import browser
import random
import ./rules/steps { Step }
import ./theater

// The patches' notes are a pentatonic scale, in which any of them sound well together.
const notes = [261.63, 329.63, 392.0, 440.0, 587.33]

// This is none while the sound is off.
var audio: AudioContext? = none

pub live is_on = @audio is not none

pub action toggle() {
  overlap if running

  if @audio.take() is some(context) {
    await context.close()
  } else if window.supports("AudioContext") {
    @audio = AudioContext()
  }
}

task sound_each_step {
  run while theater.act is some(:dancing | :encore) and theater.beat >= 0.0
  restart on if theater.act == :encore { theater.encore_steps_shown } else { theater.steps_shown }

  context = @audio else return
  playing = theater.playing else return
  for at, performance in playing.spring.program {
    if playing.step_at(performance, theater.beat) is some(step) {
      sound_step(context, step, notes[at])
    }
  }
}

task chime_for_the_matches {
  run while theater.act == :over

  context = @audio else return
  for at, note in notes {
    glide(context, 2.0 * note, 2.0 * note, 0.7, delay: 0.09 * F64(at))
  }
}

fn sound_step(context: AudioContext, step: Step, note: F64) {
  match step {
    :scrape => rustle(context, 6.0 * note)
    :bow => glide(context, note * 0.56, note * 0.5, 0.45)
    :hop => glide(context, note, note * 2.0, 0.22)
  }
}

fn glide(context: AudioContext, from: F64, to: F64, seconds: F64, delay: F64 = 0.0) {
  start = context.current_time + delay
  tone = OscillatorNode(context, type: :triangle)
  tone.frequency.set_value_at_time(from, start)
  tone.frequency.exponential_ramp_to_value_at_time(to, start + 0.07)
  tone.connect(envelope(context, start, seconds))
  tone.start(start)
  tone.stop(start + seconds)
}

fn rustle(context: AudioContext, pitch: F64) {
  // A tone whose pitch jumps at random every two milliseconds is heard as a scratch.
  var rng = random.new(1)
  start = context.current_time
  tone = OscillatorNode(context, type: :triangle)
  for jump in 0..70 {
    tone.frequency.set_value_at_time(pitch * (0.1 + 2.0 * rng.float()), start + 0.002 * F64(jump))
  }

  tone.connect(envelope(context, start, 0.14))
  tone.start(start)
  tone.stop(start + 0.14)
}

fn envelope(context: AudioContext, start: F64, seconds: F64) -> GainNode {
  volume = GainNode(context)
  volume.gain.set_value_at_time(0.001, start)
  volume.gain.exponential_ramp_to_value_at_time(0.09, start + 0.02)
  volume.gain.exponential_ramp_to_value_at_time(0.001, start + seconds)
  volume.connect(context.destination)
  volume
}
