// Where the males dance, where the females stand, and who can see whom.
import json { Json }

pub const patch_count = 5

// The flock has this many males, and this many females.
pub const flock_size = 8

// An animal's position among the males, or among the females.
pub type Place = Int where 0 <= it < flock_size

// The patches are in order of how many females can see them.
pub table Patch | label: Str {
  mound         | "The Mound"
  west_ring     | "West Ring"
  east_ring     | "East Ring"
  west_nook     | "West Nook"
  east_nook     | "East Nook"
}

pub type Lookout = west | middle | east

pub Patch is Json
pub Lookout is Json

// The patches that are watched from here, in no particular order. A saved choice is checked against
// these, and not against `watched_from`, since early saves broke ties in another order.
pub fn Lookout.view(self) -> [Patch; 3] {
  match self {
    :west => [:west_ring, :west_nook, :mound]
    :middle => [:mound, :west_ring, :east_ring]
    :east => [:east_ring, :east_nook, :mound]
  }
}

pub table lookout_at(place: Place) -> Lookout {
  0..=2 => :west
  3..=4 => :middle
  else  => :east
}

// The patches that the female in this place watches, nearest first, which is how she breaks a tie.
// That goes by her place, since the two who share the middle lookout are nearest different rings.
pub table watched_from(place: Place) -> [Patch; 3] {
  0..=2 => [:west_ring, :west_nook, :mound]
  3     => [:west_ring, :east_ring, :mound]
  4     => [:east_ring, :west_ring, :mound]
  else  => [:east_ring, :east_nook, :mound]
}

claim every place: Place {
  is_permutation(watched_from(place), lookout_at(place).view())
}

// The first five males have a patch each, and the rest wait in the wings.
pub fn patch_at(place: Place) -> Patch? { Patch.all.get(place) }

// The places of the females who watch this patch.
pub fn Patch.audience(self) -> List<Int> {
  List.filled_by(flock_size, place => place).filter(place => lookout_at(place).view().has(self))
}

expect Patch.all.map(patch => patch.audience().size) == [8, 5, 5, 3, 3]
