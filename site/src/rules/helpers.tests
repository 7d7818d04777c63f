import codec
import sha256
import ./animals { Female, Male, Who }
import ./game { Game }
import ./ground { Ground }
import ./heredity { Genes }
import ./spring { Spring }
import ./steps { Step, Surface }
import ./taste { Taste }
import ./wanderers { Pair }

// Reads steps from their first letters, so that "sbh" is a scrape, a bow and a hop.
pub fn spell(letters: Str) -> List<Step> {
  letters.bytes.map(letter => match letter {
    's' => Step.scrape
    'b' => Step.bow
    'h' => Step.hop
    else => panic("no step starts with that letter")
  })
}

pub fn liking(first: Str, second: Str) -> Taste {
  Taste { from_mother: spell(first), from_father: spell(second) }
}

// A flock whose first spring is easy to work out by hand. Unfed, a male dances five steps on earth.
pub fn sample_ground() -> Ground {
  males: List<Male> = [
    male("Ash", "sbsbsbsb"), male("Basalt", "hhh"), male("Cinder", "bbs"),
    male("Dash", "hhhhhhhhhhhh"), male("Ember", "sbhsb"), male("Flint", "ssss"),
    male("Gravel", "bh"), male("Hob", "bbbbb"),
  ]
  females: List<Female> = [
    female("Alder", "hh", "hhh"), female("Briar", "sb", "bs"), female("Cycad", "bb", "ss"),
    female("Dewy", "hh", "bh"), female("Elm", "bb", "bbs"), female("Fern", "sbh", "hh"),
    female("Ginkgo", "sbs", "ss"), female("Hazel", "hh", "hh"),
  ]
  Ground(males, females, List.filled(5, Surface.earth))
}

fn male(name: Str, dance: Str) -> Male {
  Male { name, genes: Genes { dance: spell(dance), taste: liking("sh", "sh") } }
}

fn female(name: Str, first: Str, second: Str) -> Female {
  Female { name, genes: Genes { dance: spell("hshs"), taste: liking(first, second) } }
}

pub fn sample_game() -> Game { game_on(sample_ground()) }

// This ground in spring 4, with the Pogo's pair, Scout and Lyra, waiting at its edge.
pub fn visited(ground: Ground) -> Game {
  var game = Game(1)
  game.call_valley(:pogo)
  for _ in 0..3 { game.hold_spring() }
  game.ground = ground
  game
}

// The sample flock, whose males take these dances in turn from the Mound on.
pub fn ground_dancing(dances: [Str]) -> Ground {
  sample = sample_ground()
  males = List.filled_by(8, place => male(sample.males[place].name, dances[place % dances.size]))
  Ground(males, sample.females, sample.surfaces)
}

// The same, but every female likes these two phrases.
pub fn like_minded_ground(dances: [Str], first: Str = "hh", second: Str = "bb") -> Ground {
  ground = ground_dancing(dances)
  Ground(ground.males, ground.females.map(it => female(it.name, first, second)), ground.surfaces)
}

// A spring in which well-fed males attempt these dances.
pub fn spring_of(dances: [Str]) -> Spring {
  var ground = ground_dancing(dances)
  ground.feed_dancers()
  Spring.held_on(ground)
}

// Elm, the fifth female, will give 2 points both to Flint on the Mound and to Gravel on East Ring.
pub fn elms_tie() -> Game {
  sample = sample_ground()
  males: List<Male> = [
    male("Flint", "shhbb"), male("Basalt", "bhbh"), male("Gravel", "shhbbh"), male("Dash", "ss"),
    male("Ember", "ss"), male("Ash", "ss"), male("Cinder", "ss"), male("Hob", "ss"),
  ]
  var females = sample.females, game = Game(1)
  females[4] = female("Elm", "bb", "sbb")
  game.ground = Ground(males, females, sample.surfaces)
  game
}

pub fn checksum(save: Str) -> Text { codec.hex(sha256.sha256(save)[..8]) }

// A save as a build from before encores would have written it.
pub fn without_encores(save: Str) -> Text {
  var kept = "", rest = save
  loop {
    (start, some(encore)) = rest.cut_text(`,"encore":[`) else return kept + rest
    kept += start
    rest = encore.cut(']').1 else panic("an encore has no end")
  }
}

pub const pogo_pair = Pair { valley: :pogo, year: 4 }

pub fn fed(take ground: Ground, meals: [(Who, Int)]) -> Ground {
  for (who, berries) in meals {
    for _ in 0..berries { ground.feed(who) }
  }

  ground
}

// The Pogo's wanderers have taken these places.
pub fn welcomed(take ground: Ground, places: [Who]) -> Ground {
  for who in places { expect ground.welcome(pogo_pair, who) is none }
  ground
}

// One berry is left. Ash has eaten 3 on the Mound, and Basalt 2 on West Ring.
pub fn nearly_eaten_ground() -> Ground {
  fed(sample_ground(), [(:male(0), 3), (:male(1), 2), (:male(6), 8), (:male(7), 6)])
}

// Every male dances only scrapes, and every female likes SS and SS. West Nook is moss.
pub fn scrapers() -> Ground {
  var ground = like_minded_ground(["ssss"], first: "ss", second: "ss")
  ground.resurface(:west_nook, :moss)
  ground
}

// All eight females will choose Ash, on the Mound, if he dances HH or BB. The others dance SSSS.
pub fn ash_dances(dance: Str, berries: Int, surface: Surface = :earth) -> Ground {
  var ground = like_minded_ground([dance, "ssss", "ssss", "ssss", "ssss"])
  ground.resurface(:mound, surface)
  fed(ground, [(:male(0), berries)])
}

// Basalt and Cinder dance these on the rings, with 2 berries each. The others dance SSSS.
pub fn rings_dance(west: Str, east: Str) -> Ground {
  fed(like_minded_ground(["ssss", west, east, "ssss", "ssss"]), [(:male(1), 2), (:male(2), 2)])
}

pub fn game_on(ground: Ground) -> Game {
  var game = Game(1)
  game.ground = ground
  game
}
