// Acts out a saved spring. The dancers have nothing to go by but the saved tracks, so what's seen
// is what's kept. Time is counted in beats, and each step takes one, starting at beat 0.
import math { pi }
import ../rules/animals { Male }
import ../rules/dancing { Performance, longest_encore }
import ../rules/nesting { nests_of }
import ../rules/patches { Patch, Place, flock_size, patch_count }
import ../rules/spring { Spring }
import ../rules/steps { Step, longest_dance }
import ./gathering { admirer_spots }
import ./geometry { Point, ease }
import ./layout
import ./poses
import ./scene { Actor, Heart, Scene, Tag, plumes_of, standing }

// The males take their marks before the first step.
pub const opening_beat = -1.5
const pause_beats = 1.5
const walking_beats = 4.0
const heart_flight_beats = 2.0

pub type Act = dancing | choosing | encore | over

pub type Show {
  pub readonly year: Int,
  pub readonly spring: Spring,
  onlookers: List<Male>,  // The males in the wings, who aren't part of the saved spring.
  goals: List<Point>,     // Where each female walks to.
}

pub fn Show.new(year: Int, spring: Spring, onlookers: [Male] = []) -> Show {
  // A spring is saved as its show is made, so a panic here would stop it from being held at all.
  claim never panics

  var show = Show { year, spring, onlookers, goals: [] }
  dancers = Patch.all.map(patch => show.dancer(patch, show.closing_beat()))
  passing = Patch.all.flat_map(patch => show.before_each_encore_step(patch))
  show.goals =
    admirer_spots(spring.verdicts.map(verdict => verdict.choice), dancers, passing: passing)
  show
}

fn Show.before_each_encore_step(self, patch: Patch) -> List<Actor> {
  step_count = @spring.dancer_on(patch).encore?.size else 0
  List.filled_by(step_count, done => @dancer(patch, @encore_beat() + F64(done)))
}

pub fn steps_done(beat: F64) -> Int {
  beat.floor().to_int_clamped(0, longest_dance + longest_encore)
}

fn Show.choosing_beat(self) -> F64 { F64(@spring.longest_track()) + pause_beats }

pub fn Show.encore_beat(self) -> F64 { @choosing_beat() + walking_beats }

pub fn Show.closing_beat(self) -> F64 { @encore_beat() + F64(@spring.longest_encore()) }

// The steps that a male is working through, and the beat that he has reached in them. An encore
// takes up the count where his dance left off.
fn Show.progress(self, performance: Performance, beat: F64) -> (List<Step>, F64) {
  marks = performance.marks()
  if beat < @encore_beat() or marks.size == performance.track.size {
    return (performance.track, beat)
  }

  (marks, F64(performance.track.size) + (beat - @encore_beat()))
}

pub fn Show.step_at(self, performance: Performance, beat: F64) -> Step? {
  (steps, his_beat) = @progress(performance, beat)
  steps.get(steps_done(his_beat))
}

fn Show.marks_at(self, performance: Performance, beat: F64) -> List<Step> {
  (steps, his_beat) = @progress(performance, beat)
  steps.first_items(steps_done(his_beat))
}

pub fn Show.act_at(self, beat: F64) -> Act {
  if beat < @choosing_beat() {
    :dancing
  } else if beat < @encore_beat() {
    :choosing
  } else if beat < @closing_beat() {
    :encore
  } else {
    :over
  }
}

pub fn Show.scene_at(self, beat: F64) -> Scene {
  var scene = Scene {
    surfaces: @spring.program.map(performance => performance.surface),
    tracks: @spring.program.map(performance => @marks_at(performance, beat)),
  }

  for patch in Patch.all {
    male = @dancer(patch, beat)
    scene.tags.push(@dancers_tag(male, patch, beat))
    scene.actors.push(male)
  }

  for at, male in @onlookers {
    if @onlooker(patch_count + at, male, beat) is some(actor) { scene.actors.push(actor) }
  }

  for place in 0..flock_size {
    female = @judge(place, beat)
    scene.hearts += @applause(place, beat)
    if @act_at(beat) == :over {
      celebrate(edit scene, female, nests_of(place, @spring), beat)
    }

    scene.tags.push(@judges_tag(female, place, beat))
    scene.actors.push(female)
  }

  scene
}

fn Show.dancers_tag(self, male: Actor, patch: Patch, beat: F64) -> Tag {
  performance = @spring.dancer_on(patch)
  energy_left = performance.energy_after(@marks_at(performance, beat).size)
  is_chosen = @act_at(beat) != :dancing and not @spring.admirers(patch).is_empty()
  Tag {
    ..male.name_tag(),
    energy_share: F64(energy_left) / F64(performance.energy),
    party: if is_chosen { patch } else { none },
  }
}

// Once she has chosen, her name goes with her.
fn Show.judges_tag(self, female: Actor, place: Place, beat: F64) -> Tag {
  verdict = @spring.verdicts[place]
  if @act_at(beat) == :dancing { return Tag { ..female.name_tag(), taste: verdict.taste } }
  Tag { ..female.name_tag(), spot: female.spot + Point(0.0, 24.0), party: verdict.choice }
}

fn Show.dancer(self, patch: Patch, beat: F64) -> Actor {
  performance = @spring.dancer_on(patch)
  is_wanderer = @spring.is_wanderer(:male, performance.name)
  male =
    standing(:member(:male(Int(patch))), performance.name, performance.dance, is_wanderer, beat)
  if beat < 0.0 {
    return walk(male, layout.mark_spot(patch, 0.0), 1.0 - beat / opening_beat, beat)
  }

  // He moves on to the next mark in the first part of each beat, and stays on the last.
  (steps, his_beat) = @progress(performance, beat)
  (last_beat, phase) = (F64(steps.size), his_beat - his_beat.floor())
  along = max(0.0, min(his_beat.floor() + ease(phase * 2.5), last_beat) - 1.0)
  spot = layout.mark_spot(patch, along)
  pose = match @step_at(performance, beat) {
    some(step) => poses.dancing(step, phase)
    none if performance.ran_out() => poses.spent(his_beat - last_beat)
    none => poses.proud(his_beat - last_beat)
  }

  Actor { ..male, spot, pose, faces_left: spot.y < layout.center_of(patch).y }
}

// The males in the wings walk off, so that no female who stands there seems to have chosen one.
fn Show.onlooker(self, place: Place, male: Male, beat: F64) -> Actor? {
  actor =
    standing(:member(:male(place)), male.name, male.genes.dance, male.is_wanderer(), beat / 2.0)
  exit = Point(
    if actor.spot.x < layout.width / 2.0 { -100.0 } else { layout.width + 100.0 },
    actor.spot.y,
  )
  match @act_at(beat) {
    :dancing => actor
    :choosing => walk(actor, exit, (beat - @choosing_beat()) / walking_beats, beat)
    :encore | :over => none
  }
}

fn Show.judge(self, place: Place, beat: F64) -> Actor {
  verdict = @spring.verdicts[place]
  (plumes, is_wanderer) = (plumes_of(verdict.taste), @spring.is_wanderer(:female, verdict.name))
  female = standing(:member(:female(place)), verdict.name, plumes, is_wanderer, beat / 2.0)
  goal = @goals[place]
  match @act_at(beat) {
    :dancing => female
    :choosing => walk(female, goal, (beat - @choosing_beat()) / walking_beats, beat)
    :encore | :over => Actor {
      ..female,
      spot: goal,
      faces_left: goal.x > @dancer(verdict.choice, beat).spot.x,
      is_in_front: true,
    }
  }
}

fn walk(actor: Actor, goal: Point, progress: F64, beat: F64) -> Actor {
  Actor {
    ..actor,
    spot: actor.spot.toward(goal, ease(progress)),
    faces_left: goal.x < actor.spot.x,
    pose: poses.walking(beat + actor.spot.x),
  }
}

// Each time that a male she's watching completes one of her phrases, a heart flies from her to him.
fn Show.applause(self, place: Place, beat: F64) -> List<Heart> {
  verdict = @spring.verdicts[place]
  var hearts = List<Heart>()
  for patch in verdict.lookout.view() {
    track = @spring.dancer_on(patch).track
    for end in 1..=track.size {
      flight = (beat - F64(end)) / heart_flight_beats
      if 0.0 <= flight < 1.0
          and verdict.taste.phrases().any(phrase => track[..end].ends_with(phrase)) {
        hearts.push(flying_heart(layout.female_spot(place), layout.center_of(patch), flight))
      }
    }
  }

  hearts
}

fn flying_heart(from: Point, to: Point, flight: F64) -> Heart {
  arc = (pi * flight).sin()
  Heart {
    spot: from.toward(to, flight) - Point(0.0, 75.0 + 40.0 * arc),
    size: min(1.0, 3.0 * arc) * 0.8,
  }
}

fn celebrate(edit scene: Scene, female: Actor, nest_count: Int, beat: F64) {
  throb = (beat * 2.0 + female.spot.x).sin()
  scene.hearts.push(Heart {
    spot: female.spot + Point(if female.faces_left { 16.0 } else { -16.0 }, -92.0) * female.scale(),
    size: (1.25 + 0.15 * throb) * female.scale(),
  })

  for nest in 0..nest_count {
    scene.nests.push(female.spot + Point(26.0 * F64(nest) - 13.0 * F64(nest_count - 1), 4.0))
  }
}
