// The lists in which the keeper feeds the flock and hands out the patches.
import icons { Icon }
import extra/sortable { Sortable }
import ../hand
import ../keeper
import ../rules/animals { Female, Male, Who }
import ../rules/dancing { Performance }
import ../rules/fashion { Craze }
import ../rules/patches { Patch, Place, flock_size, patch_at, watched_from }
import ../rules/steps { Surface }
import ../rules/taste { Taste }
import ./beads { Beads, Likes }
import ./words { listed, valley_name }

// Pointing at a female on the ground picks out her phrases in every dance.
live pointed_taste: Taste? = match hand.hovered {
  some(:animal(:member(:female(place)))) => keeper.ground.females[place].genes.taste
  else => none
}

pub view MaleRoster() {
  <p class="advice">
    "Drag to reorder. The top five dance, and the higher patches are seen by more females."
  </p>
  <Sortable
    class="animals"
    items={keeper.ground.males}
    id={male => male.name}
    name={male => male.name}
    label="Males, from the best patch down"
    on.move={keeper.move_male(value.from.index, value.to.index)}
  >
    view row(male) {
      if keeper.ground.males.find_where(other => other.name == male.name) is some(place) {
        <MaleRow male={male} place={place}/>
      }
    }
  </Sortable>
}

view MaleRow(male: Male, place: Place) {
  <div class="animal">
    if patch_at(place) is some(patch) {
      rehearsal = keeper.ground.rehearse(patch)
      <div class="headline">
        <h3>{male.name}</h3>
        <small class="post">"{patch.label} · {patch.audience().size} watch"</small>
        <SurfacePicker patch={patch}/>
        <Feeder who={:male(place)} name={male.name}/>
      </div>
      <Beads steps={male.genes.dance} reached={rehearsal.track.size} taste={@pointed_taste}/>
      <small>
        <span class="outlook" class.tired={rehearsal.ran_out()}>{outlook(rehearsal)}</span>
        <Descent male={male}/>
      </small>
    } else {
      <div class="headline">
        <h3>{male.name}</h3>
        <small class="post">"In the wings"</small>
        <Feeder who={:male(place)} name={male.name}/>
      </div>
      <Beads steps={male.genes.dance} taste={@pointed_taste}/>
      <small><span class="outlook">"Won’t dance."</span><Descent male={male}/></small>
    }
  </div>
}

fn outlook(rehearsal: Performance) -> Text {
  if rehearsal.ran_out() {
    "Energy for {rehearsal.track.size} of {rehearsal.dance.size} steps."
  } else {
    "Energy for all {rehearsal.dance.size} steps."
  }
}

view Origin(valley: Craze?) {
  if valley is some(home) {
    " " <span class="wanderer">"A wanderer from {valley_name(home)}."</span>
  }
}

view Descent(male: Male) {
  <Origin valley={male.valley}/>
  if male.parents is some(parents) {
    " "
    <span class="descent">
      match male.twist {
        :copied => "{parents.father}’s dance, unchanged."
        :repeated => "{parents.father}’s dance, a phrase repeated."
        :spliced => "{parents.father}’s dance, spliced with {parents.mother}’s side."
        :slipped => "{parents.father}’s dance, a step changed."
        :shortened => "{parents.father}’s dance, partly forgotten."
      }
    </span>
  }
}

view SurfacePicker(patch: Patch) {
  <select
    aria-label="Surface of {patch.label}"
    value={keeper.ground.surfaces[Int(patch)]}
    on.change={keeper.resurface(patch, value)}
  >
    for surface in Surface.all { <option value={surface.name}>{surface.label}</option> }
  </select>
}

pub view FemaleRoster() {
  <p class="advice">
    "Each berry earns a female another of the eight nests, so that her taste spreads."
  </p>
  <ul class="animals">
    for place in 0..flock_size {
      <li><FemaleRow female={keeper.ground.females[place]} place={place}/></li>
    }
  </ul>
}

view FemaleRow(female: Female, place: Place) {
  live watched = watched_from(place).map(patch => keeper.ground.males[Int(patch)].name)

  <div class="animal">
    <div class="headline">
      <h3>{female.name}</h3>
      <Likes taste={female.genes.taste}/>
      <Feeder who={:female(place)} name={female.name}/>
    </div>
    <small>
      <span class="outlook">"Will watch {listed(@watched)}."</span>
      <Origin valley={female.valley}/>
      if female.parents is some(parents) {
        " "
        <span class="descent">"Daughter of {parents.mother} and {parents.father}."</span>
      }
    </small>
  </div>
}

view Feeder(who: Who, name: Str) {
  live berries = keeper.ground.berries_of(who)

  <span class="feeder">
    <button
      aria-label="Take a berry from {name}"
      disabled={@berries == 0}
      on.click={keeper.take_back(who)}
    >
      <Icon name={icons.minus}/>
    </button>
    <span class="berries" class.unfed={@berries == 0}>"{@berries}"</span>
    <button
      aria-label="Feed {name}"
      disabled={not keeper.ground.can_feed(who)}
      on.click={hand.feed(who)}
    >
      <Icon name={icons.plus}/>
    </button>
  </span>
}
