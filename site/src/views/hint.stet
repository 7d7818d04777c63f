// A line over the ground that says what a click would do there.
import ../hand
import ../keeper
import ../rules/animals { Who }
import ../rules/patches { Patch }
import ./words { costs_line, offer_line }

pub view Hint() {
  <p class="plaque hint">
    if hand.carried is some(:member(:male(place))) {
      "Drop {keeper.ground.males[place].name} on a patch or another male to swap."
    } else if hand.carried is some(:waiting(sex)) {
      "Drop the wanderer on the {sex.name} who is to step aside."
    } else {
      match hand.hovered {
        some(:animal(:member(who))) => "{animal_hint(who)}"
        some(:animal(:waiting(sex))) => if keeper.pair is some(pair) { "{offer_line(pair, sex)}" }
        some(:floor(patch)) => "{floor_hint(patch)}"
        none => "Click a dinosaur to feed it, or a patch to change it. Drag a male to move him."
      }
    }
  </p>
}

fn animal_hint(who: Who) -> Text {
  feeding = if keeper.ground.can_feed(who) {
    "Click to feed."
  } else if keeper.ground.berries_left() == 0 {
    "The basket is empty."
  } else {
    "Too full to eat more."
  }

  match who {
    :male(place) => "Drag {keeper.ground.males[place].name} to move him. {feeding}"
    :female(place) => "{keeper.ground.females[place].name} watches only these three. {feeding}"
  }
}

fn floor_hint(patch: Patch) -> Text {
  surface = keeper.ground.surfaces[Int(patch)]
  "{costs_line(surface)} Click to lay {surface.next().name}."
}
