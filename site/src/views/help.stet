// The rules, in a keeper's words.
import widgets/dialog
import ../rules/animals { energy_per_berry, unfed_energy }
import ../rules/dancing { longest_encore }
import ../rules/ground { basket_size }
import ../rules/steps { Step, Surface }
import ../rules/wanderers { journey, welcome_price }
import ./beads { Beads }
import ./words { costs_line }

pub view Help(on.close) {
  <dialog.Dialog class="help" aria-label="How it works" on.close={on.close()}>
    <h2 tabindex="-1" autofocus>"How it works"</h2>
    <h3>"The males dance"</h3>
    <p>
      "A dance is a string of scrapes, bows and hops, and a male’s tail has a feather for each. "
      "He has {unfed_energy} energy, and {energy_per_berry} more for each berry. "
      "He stops at the first step that he can’t pay for."
    </p>
    <ul>
      for surface in Surface.all { <li>{costs_line(surface)}</li> }
    </ul>
    <h3>"The females choose"</h3>
    <p>
      "Each watches three patches, and likes two short phrases. "
      "Whenever she sees one danced, she gives a point for each step in it. "
      "She takes the male with the most points, or the nearest if it’s a tie. "
      "Whoever wins the most females gives an encore of his first {longest_encore} steps, as far as "
      "his energy lasts, which marks his patch but earns no points."
    </p>
    <h3>"The eggs hatch"</h3>
    <p>
      "There are eight nests, and each hatches a son and a daughter. "
      "A female wants one, and another for each berry. The best fed go first, then the most impressed."
    </p>
    <p>
      "A son gets his father’s dance, often with a phrase repeated, or spliced with the dance of his "
      "mother’s father. A daughter gets a favorite phrase from each parent, and now and then alters it."
    </p>
    <h3>"You meddle"</h3>
    <p>
      "You have {basket_size} berries each spring, and you say who dances where, and on what. "
      "Point at a female to see whom she’ll watch, and which steps she’ll like."
    </p>
    <h3>"Wanderers bring new blood"</h3>
    <p>
      "After the first spring, a white pair in blue scarves wait at the edge of the ground. "
      "They come from the valley of one craze, and both carry its dance and like its phrases. "
      "Luck picks the valley, unless you call one from the field guide. That’s free, and takes "
      "{journey} springs. A run of springs stops when they arrive."
    </p>
    <p>
      "To welcome one for {welcome_price} berries, drag it onto an animal of its own sex, or use its "
      "button under the ground. That animal steps aside, gives back its meal and has no chicks. "
      "Until the dancing, you can send the wanderer back, and have its price and its meal again."
    </p>
    <footer><button class="primary" on.click={on.close()}>"Back to the ground"</button></footer>
  </dialog.Dialog>
}

pub view Legend() {
  <p class="legend">
    for step in Step.all { <span><Beads steps={[step]}/>" {step.name}"</span> }
  </p>
}
