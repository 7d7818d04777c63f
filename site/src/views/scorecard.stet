// The notebook's lists while a spring is playing. They keep pace with the dancers.
import ../rules/dancing { Performance }
import ../rules/nesting { nests_of }
import ../rules/patches { Patch, Place, flock_size, watched_from }
import ../rules/spring { Spring }
import ../theater
import ./beads { Beads, Likes }
import ./encore { Encore }
import ./welcomes { WanderersMark }
import ./words { admirers_line, ending_line }

pub view MaleScores(spring: Spring) {
  <ul class="animals">
    for patch in Patch.all key patch {
      performance = spring.dancer_on(patch)
      <li>
        <div class="animal">
          <div class="headline">
            <h3>{performance.name}</h3>
            if spring.is_wanderer(:male, performance.name) { <WanderersMark/> }
            <small class="post">"{patch.label} · {performance.surface.label}"</small>
          </div>
          <Beads
            steps={performance.dance}
            reached={min(theater.steps_shown, performance.track.size)}
          />
          <small class="outlook">{progress_line(performance)}</small>
          if theater.act != :dancing { <p class="match">{admirers_line(spring, patch)}</p> }
          if theater.act is some(:encore | :over) {
            <Encore performance={performance} reached={theater.encore_steps_shown}/>
          }
        </div>
      </li>
    }
  </ul>
}

fn progress_line(performance: Performance) -> Text {
  if theater.steps_shown >= performance.track.size { return ending_line(performance) }
  "Dancing, with {performance.energy_after(theater.steps_shown)} energy left."
}

pub view FemaleScores(spring: Spring) {
  <ul class="animals">
    for place in 0..flock_size {
      verdict = spring.verdicts[place]
      <li>
        <div class="animal">
          <div class="headline">
            <h3>{verdict.name}</h3>
            if spring.is_wanderer(:female, verdict.name) { <WanderersMark/> }
            <Likes taste={verdict.taste}/>
            if theater.act != :dancing {
              <p class="match">
                "Chose {spring.dancer_on(verdict.choice).name} · {nests_of(place, spring).with_noun("nest", "nests")}"
              </p>
            }
          </div>
          <Points spring={spring} place={place}/>
        </div>
      </li>
    }
  </ul>
}

view Points(spring: Spring, place: Place) {
  verdict = spring.verdicts[place]

  <ul class="points" aria-label="The points that {verdict.name} gave">
    for patch in watched_from(place) key patch {
      performance = spring.dancer_on(patch)
      <li class.chosen={theater.act != :dancing and patch == verdict.choice}>
        "{performance.name} "
        <b>"{verdict.taste.score(performance.track.first_items(theater.steps_shown))}"</b>
      </li>
    }
  </ul>
}
