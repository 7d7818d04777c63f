// A male's turn on a patch, and the track that it leaves.
import json { Json }
import ./steps { Dance, Step, Surface, cost, effort }

pub const longest_encore = 3

// These claims hold for every Performance, whether it was just danced or read back from a save.
pub type Performance {
  pub readonly name: Text,
  pub readonly dance: Dance,
  pub readonly energy: Size,
  pub readonly surface: Surface,
  pub readonly track: List<Step>,           // The steps that were judged.
  pub readonly encore: List<Step>? = none,  // This is empty for a favorite who was too tired.
}
  // The track is the start of his own dance, step for step.
  claim @track.size <= @dance.size and @track == @dance[..@track.size]
  // He never spends energy that he doesn't have.
  claim effort(@surface, @track) <= @energy
  // He stops early only if he can't pay for the next step.
  claim if @track.size < @dance.size {
    effort(@surface, @track) + cost(@surface, @dance[@track.size]) > @energy
  }
  // An encore is the start of his dance again, and is paid for out of the same energy.
  claim if @encore is some(steps) {
    steps.size <= min(longest_encore, @dance.size)
      and steps == @dance[..steps.size]
      and effort(@surface, @track) + effort(@surface, steps) <= @energy
  }
  // Once he has run out he dances no more, even a cheaper step. Otherwise, he cuts his encore short
  // only if he can't pay for its next step.
  claim if @encore is some(steps) {
    if @track.size < @dance.size {
      steps.is_empty()
    } else if steps.size < min(longest_encore, @dance.size) {
      effort(@surface, @track) + effort(@surface, steps) + cost(@surface, @dance[steps.size])
        > @energy
    }
  }

pub Performance is Json

pub fn perform(name: Str, dance: Dance, energy: Size, surface: Surface) -> Performance {
  claim result.name == name and result.dance == dance
  claim result.energy == energy and result.surface == surface and result.encore is none

  // Whatever the ground, no step comes free, and a male with plenty of energy is never cut short.
  claim result.track.size <= energy
  claim if energy >= 3 * dance.size { result.track == dance }
  claim result.ran_out() == (effort(surface, dance) > energy)

  Performance { name, dance, energy, surface, track: steps_paid_for(dance, energy, surface) }
}

pub fn Performance.with_encore(self) -> Performance {
  claim result.encore is not none and result.is_same_but_for_encore(self)

  wanted = if @ran_out() { 0 } else { @whole_encore_size() }
  left = @energy - effort(@surface, @track)
  Performance { ..self, encore: steps_paid_for(@dance[..wanted], left, @surface) }
}

pub spec fn Performance.is_same_but_for_encore(self, other: Performance) -> Bool {
  @name == other.name
    and @dance == other.dance
    and @energy == other.energy
    and @surface == other.surface
    and @track == other.track
}

fn steps_paid_for(steps: [Step], energy: Int, surface: Surface) -> List<Step> {
  var track = List<Step>(), left = energy
  for step in steps {
    if cost(surface, step) > left { break }
    left -= cost(surface, step)
    track.push(step)
  }

  track
}

// Every step that marked his patch, in order.
pub fn Performance.marks(self) -> List<Step> { @track + (@encore else []) }

pub fn Performance.energy_after(self, step_count: Size) -> Int {
  @energy - effort(@surface, @marks().first_items(step_count))
}

pub fn Performance.ran_out(self) -> Bool { @track.size < @dance.size }

pub fn Performance.whole_encore_size(self) -> Int { min(longest_encore, @dance.size) }
