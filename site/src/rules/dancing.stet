// A male's turn on a patch, and the track that it leaves.
import json { Json }
import ./steps { Dance, Step, Surface, cost, effort }

// These claims hold for every Performance, whether it was just danced or read back from a save.
pub type Performance {
  pub readonly name: Text,
  pub readonly dance: Dance,
  pub readonly energy: Size,
  pub readonly surface: Surface,
  pub readonly track: List<Step>,
}
  // The track is the start of his own dance, step for step.
  claim @track.size <= @dance.size and @track == @dance[..@track.size]
  // He never spends energy that he doesn't have.
  claim effort(@surface, @track) <= @energy
  // He stops early only if he can't pay for the next step.
  claim if @track.size < @dance.size {
    effort(@surface, @track) + cost(@surface, @dance[@track.size]) > @energy
  }

pub Performance is Json

pub fn perform(name: Str, dance: Dance, energy: Size, surface: Surface) -> Performance {
  claim result.name == name and result.dance == dance
  claim result.energy == energy and result.surface == surface

  // Whatever the ground, no step comes free, and a male with plenty of energy is never cut short.
  claim result.track.size <= energy
  claim if energy >= 3 * dance.size { result.track == dance }
  claim result.ran_out() == (effort(surface, dance) > energy)

  var track = List<Step>(), left: Int = energy
  for step in dance {
    if cost(surface, step) > left { break }
    left -= cost(surface, step)
    track.push(step)
  }

  Performance { name, dance, energy, surface, track }
}

pub fn Performance.energy_after(self, step_count: Size) -> Int {
  @energy - effort(@surface, @track.first_items(step_count))
}

pub fn Performance.ran_out(self) -> Bool { @track.size < @dance.size }
