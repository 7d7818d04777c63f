// Reads the fashion from a spring's tracks.
import ./spring { Spring, differ_only_in_encores }
import ./steps { Dance, Step }

// A figure is the fashion once it fills this share of the ground.
pub const craze_percent = 40

// Every loop of up to three steps, leaving aside where in the loop a dancer starts.
pub table Craze   | label: Str {
  trench          | "The Trench"
  grovel          | "The Grovel"
  pogo            | "The Pogo"
  bow_and_scrape  | "The Bow and Scrape"
  hot_sand        | "The Hot Sand"
  seesaw          | "The Seesaw"
  gardener        | "The Gardener"
  apology         | "The Apology"
  runway          | "The Runway"
  hiccup          | "The Hiccup"
  jack_in_the_box | "The Jack-in-the-Box"
  curtain_call    | "The Curtain Call"
  waltz           | "The Cretaceous Waltz"
  meteor          | "The Meteor"
}

pub fn Craze.figure(self) -> List<Step> {
  match self {
    :trench => [:scrape]
    :grovel => [:bow]
    :pogo => [:hop]
    :bow_and_scrape => [:bow, :scrape]
    :hot_sand => [:scrape, :hop]
    :seesaw => [:bow, :hop]
    :gardener => [:scrape, :scrape, :bow]
    :apology => [:scrape, :bow, :bow]
    :runway => [:scrape, :scrape, :hop]
    :hiccup => [:scrape, :hop, :hop]
    :jack_in_the_box => [:bow, :bow, :hop]
    :curtain_call => [:hop, :hop, :bow]
    :waltz => [:scrape, :bow, :hop]
    :meteor => [:hop, :bow, :scrape]
  }
}

// The six steps that the field guide shows.
pub fn Craze.dance(self) -> Dance {
  figure = @figure()
  figure.repeat(6 / figure.size)
}

pub data Fashion { craze: Craze, percent: Int }

// The figure that fills the most ground, if it fills enough.
pub fn fashion_of(spring: Spring) -> Fashion? {
  total = steps_danced(spring)
  if total == 0 { return none }

  craze = try Craze.all.max_by(rival => ground_filled(rival, spring))
  percent = 100 * ground_filled(craze, spring) / total
  if percent >= craze_percent { Fashion { craze, percent } } else { none }
}

pub proof fn no_encore_changes_the_fashion(one: Spring, other: Spring) {
  require differ_only_in_encores(one, other)
  claim steps_danced(one) == steps_danced(other) and fashion_of(one) == fashion_of(other)

  prove steps_danced(one) == steps_danced(other)
  prove every craze: Craze { ground_filled(craze, one) == ground_filled(craze, other) }
}

pub fn steps_danced(spring: Spring) -> Int {
  spring.program.sum(performance => performance.track.size)
}

fn ground_filled(craze: Craze, spring: Spring) -> Int {
  figure = craze.figure()
  spring.program.sum(performance => steps_in_loops(figure, performance.track))
}

// How many steps lie in a run of the figure that's too long to be an accident.
fn steps_in_loops(figure: [Step], track: [Step]) -> Int {
  run = figure.size + 3
  var count = 0, counted_to = 0
  for end in run..=track.size {
    if not is_loop_of(figure, track[end - run..end]) { continue }
    count += min(run, end - counted_to)
    counted_to = end
  }

  count
}

fn is_loop_of(figure: [Step], steps: [Step]) -> Bool {
  // The steps repeat at the figure's length, and the figure is somewhere among them.
  steps.starts_with(steps[figure.size..])
    and List.filled_by(figure.size, at => at).any(at => steps[at..].starts_with(figure))
}

// The year in which each craze was first the fashion.
pub fn discoveries(fashions: [Fashion?]) -> Map<Craze, Int> {
  var years = Map<Craze, Int>()
  for index, fashion in fashions {
    if fashion is some(found) and not years.has(found.craze) { years[found.craze] = index + 1 }
  }

  years
}

// How far things have gone, by the average length of the dances that were attempted.
pub fn excess(spring: Spring) -> Str {
  match spring.program.sum(performance => performance.dance.size) / spring.program.size {
    0..=7 => "Modest"
    8..=13 => "Showy"
    14..=21 => "Extravagant"
    22..=31 => "Ridiculous"
    else => "Completely out of hand"
  }
}
