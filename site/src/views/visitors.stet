// The panel under the ground, where this spring's wanderers are introduced and welcomed.
import icons { Icon }
import widgets/menus
import ../hand
import ../keeper
import ../rules/animals { Sex, Who }
import ../rules/patches { flock_size, lookout_at, patch_at }
import ../rules/wanderers { welcome_price }
import ../theater
import ./beads { Beads, Likes }
import ./words { coming_line, valley_name }

pub view Visitors() {
  <section class="visitors" aria-label="Wanderers">
    <hgroup>
      <h2><Icon name={icons.compass}/>"{headline()}"</h2>
      if theater.playing is none and keeper.pair is some(pair) {
        <p class="genes">
          <small>"Each carries " <Beads steps={pair.genes().dance}/> " and"</small>
          <Likes taste={pair.genes().taste}/>
        </p>
      }
      <small class="coming">
        if keeper.call is some(coming) {
          "{coming_line(coming)}"
        } else {
          "You can call a valley from the " <a href="#guide">"field guide"</a> "."
        }
      </small>
    </hgroup>
    if theater.playing is none and keeper.pair is some(pair) {
      // A menu that's open closes when its flock goes.
      for sex in Sex.all {
        <Offer key={keeper.flock_id} sex={sex} name={pair.name(sex)}/>
      }
    }
  </section>
}

fn headline() -> Text {
  pair = keeper.pair else return "The first wanderers will come next spring"
  home = valley_name(pair.valley)
  if theater.playing is not none { return "Spring {pair.year}’s wanderers come from {home}" }
  "{pair.name(:male)} and {pair.name(:female)}, from {home}"
}

view Offer(sex: Sex, name: Str) {
  // Each of the two buttons takes the other's place, and the focus with it.
  live id: HtmlName = "wanderer-{sex.name}"

  fn welcome(instead_of: Who) {
    hand.welcome(instead_of)
    Window.focus(@id)
  }

  fn send_back() {
    keeper.send_back(sex)
    Window.focus(@id)
  }

  <div class="offer">
    if keeper.ground.welcome_of(sex) is some(given) {
      <button id={@id} on.click={send_back()}>"Send {name} back"</button>
      <small class="wanderer">"Welcomed instead of {given.instead_of}."</small>
    } else {
      <menus.Menu id={@id}>
        view label() { "Welcome {name}" <Icon name={icons.chevron_down}/> }
        for place in 0..flock_size {
          <menus.MenuItem on.click={welcome(Who(sex, place))}>
            "{choice_line(Who(sex, place))}"
          </menus.MenuItem>
        }
      </menus.Menu>
      <small>"The {sex.name}, for {welcome_price} berries."</small>
    }
  </div>
}

fn choice_line(who: Who) -> Text {
  post: Text = match who {
    :male(place) => patch_at(place)?.label else "in the wings"
    :female(place) => "{lookout_at(place).name} lookout"
  }

  meal = keeper.ground.berries_of(who)
  line = "Instead of {keeper.ground.name_of(who)} · {post}"
  if meal == 0 { line } else { "{line} · {meal.with_noun("berry", "berries")} back" }
}
