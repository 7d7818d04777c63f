// The members of the flock.
import json { Json }
import ./fashion { Craze }
import ./heredity { Genes, Twist }
import ./patches { Place, flock_size }

pub const unfed_energy = 10
pub const energy_per_berry = 8

// The most berries that one animal will eat.
pub const male_appetite = 8
pub const female_appetite = 3

pub type MaleMeal = Int where 0 <= it <= male_appetite
pub type FemaleMeal = Int where 0 <= it <= female_appetite

pub data Parents { mother: Text, father: Text }

// The parents of the first flock aren't known, and nor are a wanderer's. Only a wanderer has a
// valley, and every other animal counts as flock-born.
pub data Male {
  name: Text,
  genes: Genes,
  parents: Parents? = none,
  twist: Twist = :copied,
  berries: MaleMeal = 0,
  valley: Craze? = none,
}

pub data Female {
  name: Text,
  genes: Genes,
  parents: Parents? = none,
  berries: FemaleMeal = 0,
  valley: Craze? = none,
}

pub Male is Json
pub Female is Json

// The save keeps each sex in a form of its own, so this is how a rule is written once for both.
pub trait Eater { unfed(take self) -> Self }

pub Male is Eater {
  fn unfed(take self) -> Male { Male { ..self, berries: 0 } }
}

pub Female is Eater {
  fn unfed(take self) -> Female { Female { ..self, berries: 0 } }
}

pub fn Male.is_wanderer(self) -> Bool { @valley is not none }
pub fn Female.is_wanderer(self) -> Bool { @valley is not none }

// Picks out one animal of this year's flock.
pub type Who = male(Place) | female(Place)

pub type Sex = male | female

pub fn Who.new(sex: Sex, place: Place) -> Who {
  if sex == :male { :male(place) } else { :female(place) }
}

pub fn Who.sex(self) -> Sex {
  if self is :male(_) { :male } else { :female }
}

pub fn Male.energy(self) -> Int { unfed_energy + energy_per_berry * @berries }

const male_names: List<Text> = """
  Ash Basalt Cinder Dash Ember Flint Gravel Hob Ingot Jasper Knuckle Loam Marl Nugget Onyx Pumice
  Quill Rumble Shale Tuff Umber Vim Wattle Yip Zinc Agate Boulder Chert Dune Flurry Gabbro Hubbub
  Jig Kip Lark Mica Nimbus Ochre Pyrite Quartz Ruffle Strut Tango Vesper Whirl Zigzag Bolero
  """.words()
  .list()
  .map(word => word.utf8_lossy())

const female_names: List<Text> = """
  Alder Briar Cycad Dewy Elm Fern Ginkgo Hazel Iris Juniper Kelp Laurel Myrtle Nettle Olive Poppy
  Quince Reed Sedge Tansy Una Violet Willow Yarrow Zinnia Amber Bracken Clover Dahlia Fennel Gorse
  Heather Ivy Jonquil Lotus Mallow Nutmeg Orchid Pepper Rowan Sorrel Thistle Vetch
  """.words()
  .list()
  .map(word => word.utf8_lossy())

// No chick is given one of these. They're short, to leave room on a tag for a wanderer's mark.
table wanderer_names(sex: Sex) -> List<Text> {
  :male   => ["Drift", "Rove", "Trek", "Scout", "Stray", "Gust", "Jaunt"]
  :female => ["Wren", "Tern", "Gale", "Skye", "Vela", "Isla", "Lyra", "Echo", "Swift"]
}

// The first spring is in year 1. The limit is beyond the size of any stack.
pub type Year = Int where 1 <= it <= 1 << 57

// Names are given out in turn, so no two animals in a flock share one.
pub fn male_name(year: Year, place: Place) -> Text { name_from(male_names, year, place) }
pub fn female_name(year: Year, place: Place) -> Text { name_from(female_names, year, place) }
pub fn wanderer_name(year: Year, sex: Sex) -> Text { name_from(wanderer_names(sex), year, 0) }

pub proof fn names_differ(year: Year) {
  claim every later: Place {
    every earlier in 0..later {
      male_name(year, earlier) != male_name(year, later)
        and female_name(year, earlier) != female_name(year, later)
    }
  }

  claim every place: Place {
    every sex: Sex {
      male_name(year, place) != wanderer_name(year, sex)
        and female_name(year, place) != wanderer_name(year, sex)
    }
  }
}

fn name_from(names: [Text], year: Year, place: Place) -> Text {
  names[((year - 1) * flock_size + place) % names.size]
}

test "no name is listed twice" {
  names = male_names + female_names + Sex.all.flat_map(wanderer_names)
  expect Set.of(names).size == names.size
}
