// The pair who wait at the edge of the ground. Each craze has a valley that they may come from.
import json { Json }
import ./animals { Female, Male, Sex, Year, wanderer_name }
import ./fashion { Craze }
import ./heredity { Genes }
import ./taste { Taste }

// How many springs a called pair take to come.
pub const journey = 3

// The berries that it takes to welcome one wanderer.
pub const welcome_price = 4

pub data Pair { valley: Craze, year: Year }
pub Pair is Json

// What a slab keeps of a welcome.
pub data Welcome { name: Text, valley: Craze, instead_of: Text }

pub fn Pair.name(self, sex: Sex) -> Text { wanderer_name(@year, sex) }

pub fn Pair.genes(self) -> Genes { genes_from(@valley) }

pub fn Pair.male(self) -> Male {
  Male { name: @name(:male), genes: @genes(), valley: @valley }
}

pub fn Pair.female(self) -> Female {
  Female { name: @name(:female), genes: @genes(), valley: @valley }
}

pub fn genes_from(valley: Craze) -> Genes {
  claim result.dance.size == 6
    and every at, step in result.dance { step == valley.figure()[at % valley.figure().size] }

  claim result.taste.from_mother == [result.dance[0], result.dance[1], result.dance[2]]
  claim result.taste.from_father == [result.dance[1], result.dance[2], result.dance[3]]

  dance = valley.dance()
  Genes { dance, taste: Taste { from_mother: dance[0..3], from_father: dance[1..4] } }
}
