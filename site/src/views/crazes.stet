// The fashion of the moment, and the guide to every craze that the flock could take up.
import ../history
import ../keeper
import ../repeats { is_second_click }
import ../rules/fashion { Craze, craze_percent, excess }
import ../rules/wanderers { journey }
import ../theater
import ./beads { Beads }
import ./words { coming_line, valley_name }

pub view YearPlaque() {
  live year = theater.playing?.year else keeper.year

  // Until this spring has been danced, the fashion is last spring's.
  live fashion_year = min(@year, history.slab_count)

  <div class="plaque almanac">
    <p class="year">"Spring {@year}"</p>
    if keeper.springs.get(@fashion_year - 1) is some(spring) {
      <p class="excess">"Dances: {excess(spring).lower_ascii()}"</p>
    }
    if history.fashions.get(@fashion_year - 1) is some(some(fashion)) {
      <p class="fashion">
        "Craze: {fashion.craze.label}"
        if history.discovered.get(fashion.craze) == @fashion_year { " " <mark>"New!"</mark> }
      </p>
    }
  </div>
}

pub view FieldGuide() {
  <section id="guide" class="chapter">
    <hgroup>
      <h2>"Field guide: {history.discovered.size} of {Craze.all.size} crazes seen"</h2>
      <p>
        "A loop becomes the craze when it’s the commonest, and fills {craze_percent}% of a slab. "
        "To start one, feed the females who’d like it, and give the Mound to a male who nearly has it."
      </p>
      <p role="status" class.wanderer={keeper.call is not none}>
        if keeper.call is some(coming) {
          "{coming_line(coming)} Calling another starts the wait again."
        } else {
          "Or call its valley, for free, and two wanderers will bring it in {journey} springs."
        }
      </p>
    </hgroup>
    <ul class="crazes">
      for craze in Craze.all key craze {
        <li class.seen={history.discovered.has(craze)}>
          <h3>{craze.label}</h3>
          <Beads steps={craze.dance()}/>
          <small>
            if history.discovered.get(craze) is some(year) {
              "First seen in spring {year}"
            } else {
              "Not seen yet"
            }
          </small>
          <CallButton valley={craze}/>
        </li>
      }
    </ul>
  </section>
}

view CallButton(valley: Craze) {
  live is_called = keeper.call?.valley == valley

  fn toggle() {
    keeper.call_valley(if @is_called { none } else { valley }, theater.is_before_hatching)
  }

  // The second half of a double click would undo the first.
  <button
    class="small"
    class.called={@is_called}
    aria-label="{if @is_called { "Cancel the call to" } else { "Call" }} {valley_name(valley)}"
    on.click={if not is_second_click(event) { toggle() }}
  >
    if @is_called { "Cancel the call" } else { "Call" }
  </button>
}
