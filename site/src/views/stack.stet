// The stack of saved ground, and the slab that has been pulled out of it.
import browser
import icons { Icon }
import ../history
import ../keeper
import ../paint/pen { fresh_pen }
import ../paint/slab { edge_height, edge_width, face_height, face_width, paint_edge, paint_face }
import ../rules/fashion { fashion_of, steps_danced }
import ../rules/patches { Patch }
import ../rules/spring { Spring }
import ../theater
import ./beads { Beads }
import ./encore { Encore }
import ./welcomes { WanderersMark, Welcomes }
import ./words { admirers_line, ending_line }

pub view Stack() {
  <section id="stack" class="chapter">
    <hgroup>
      <h2>"The stack of tracks"</h2>
      <p>
        "Each spring’s ground is laid on the last. The five rows on a slab’s edge are its five tracks."
      </p>
    </hgroup>
    if history.slab_count == 0 {
      <p class="bare">
        "Nothing has been scratched yet. Let them dance, and the first slab will appear here."
      </p>
    } else {
      <Slabs key={keeper.seed}/>
    }
  </section>
}

view Slabs() {
  <div class="quarry">
    <div class="pile" role="group" aria-label="Slabs, newest first">
      for year in reverse 1..=history.slab_count row_height 36 {
        <Edge year={year} is_open={year == history.open_year} on.pick={history.open_slab(year)}/>
      }
    </div>
    if keeper.springs.get(history.open_year - 1) is some(spring) {
      <Face key={history.open_year} year={history.open_year} spring={spring}/>
    }
  </div>
}

// A canvas is painted once, so each is keyed by its spring, which another tab's save may replace.
view Edge(year: Int, is_open: Bool, on.pick) {
  spring = keeper.springs.get(year - 1) else return
  label = if spring.has_wanderers() { "Slab {year}, with wanderers" } else { "Slab {year}" }

  <button class="plain edge" aria-label={label} aria-pressed={is_open} on.click={on.pick()}>
    <b>"{year}"</b>
    <canvas
      key={spring}
      on.mount={
        if fresh_pen(element, edge_width, edge_height) is some(pen) {
          paint_edge(pen, year, spring)
        }
      }
    ></canvas>
    <small>
      if spring.has_wanderers() { <WanderersMark/> }
      if history.fashions.get(year - 1) is some(some(fashion)) { "{fashion.craze.label}" }
    </small>
  </button>
}

view Face(year: Int, spring: Spring) {
  fn watch_again() {
    theater.replay(year, spring)
    Window.focus("next")
    window.scroll_to(0, 0)
  }

  <article class="face">
    <header>
      <hgroup><h3>"Slab {year}"</h3><p>"{summary(spring)}"</p></hgroup>
      <button on.click={watch_again()}><Icon name={icons.play}/>"Watch again"</button>
    </header>
    <canvas
      key={spring}
      role="img"
      aria-label="Five tracks, each winding outward from its first step. They're listed below."
      on.mount={
        if fresh_pen(element, face_width, face_height) is some(pen) {
          paint_face(pen, year, spring)
        }
      }
    ></canvas>
    <Welcomes spring={spring}/>
    <dl>
      for patch in Patch.all key patch {
        performance = spring.dancer_on(patch)
        <dt>
          <span>
            {performance.name}
            if spring.is_wanderer(:male, performance.name) { " " <WanderersMark/> }
          </span>
          <small>"{patch.label}, {performance.surface.name}"</small>
        </dt>
        <dd>
          <Beads steps={performance.track}/>
          <small>"{ending_line(performance)} {admirers_line(spring, patch)}"</small>
          <Encore performance={performance}/>
        </dd>
      }
    </dl>
  </article>
}

fn summary(spring: Spring) -> Text {
  fashion = fashion_of(spring) else return "{steps_danced(spring)} steps, and no craze."
  "{steps_danced(spring)} steps, {fashion.percent}% of them {fashion.craze.label}."
}
