// The panel under the ground, which introduces this spring's wanderers and says who's coming.
import icons { Icon }
import ../keeper
import ../theater
import ./beads { Beads, Likes }
import ./words { coming_line, valley_name }

pub view Visitors() {
  <section class="visitors" aria-label="Wanderers">
    <hgroup>
      <h2><Icon name={icons.compass}/>"{headline()}"</h2>
      if theater.playing is none and keeper.pair is some(pair) {
        <p class="genes">
          <small>"Each carries " <Beads steps={pair.genes().dance}/> " and"</small>
          <Likes taste={pair.genes().taste}/>
        </p>
      }
      <small class="coming">
        if keeper.call is some(coming) {
          "{coming_line(coming)}"
        } else {
          "You can call a valley from the " <a href="#guide">"field guide"</a> "."
        }
      </small>
    </hgroup>
  </section>
}

fn headline() -> Text {
  pair = keeper.pair else return "The first wanderers will come next spring"
  if theater.playing is not none { return "Wanderers are waiting for spring {pair.year}" }
  "{pair.name(:male)} and {pair.name(:female)}, from {valley_name(pair.valley)}"
}
