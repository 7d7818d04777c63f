// Steps, written as a string of colored beads.
import ../rules/steps { Step }
import ../rules/taste { Taste }

// The beads after the first `reached` are hollow. Given a taste, those that it ignores fade.
pub view Beads(steps: [Step], reached: Int? = none, taste: Taste? = none) {
  live solid = reached else steps.size

  <span class="beads" role="img" aria-label={spoken(steps, @solid)}>
    for at, step in steps key at {
      <i
        class="bead {step.name}"
        class.hollow={at >= @solid}
        class.faded={taste?.enjoys(steps, at) == false}
      >
        {step.letter()}
      </i>
    }
  </span>
}

fn spoken(steps: [Step], solid: Int) -> Text {
  words = steps.map(step => "{step.name}").join(", ")
  if solid < steps.size { "The first {solid} of: {words}" } else { words }
}

pub view Likes(taste: Taste) {
  <small class="likes">
    "likes " <Beads steps={taste.from_mother}/> " and " <Beads steps={taste.from_father}/>
  </small>
}
