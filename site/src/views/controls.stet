// The bar under the ground, which says what's going on and offers what to do next.
import icons { Icon }
import ../history
import ../keeper
import ../pause
import ../repeats { is_later_click, is_second_click }
import ../rules/patches { Patch }
import ../scene/show { Act }
import ../theater
import ./words { favorite_line, valley_name }

pub view Controls() {
  <div
    class="controls"
    on.pointerdown={pause.note_press(event.time_stamp)}
    on.keydown={if not event.repeat { pause.note_press(event.time_stamp) }}
    on.pointerup={pause.delay_spring_if_burst_goes_on(event)}
  >
    <p role="status"><Status/></p>
    if theater.playing is none {
      // In a narrow window, this comes under the rest of a triple tap on the eggs.
      <button
        disabled={keeper.ground.neediest() is none}
        on.click={if not is_later_click(event) { keeper.feed_dancers() }}
      >
        "Feed the dancers"
      </button>
      <button on.click={hurry(event)}>
        <Icon name={icons.fast_forward}/>"Run {theater.years_to_hurry} springs"
      </button>
    }
    <button id="next" class="primary" on.click={go_on(event)}>
      if theater.hurry.running {
        "Stop here"
      } else {
        "{next_label(theater.act, theater.is_replay)}"
      }
    </button>
  </div>
}

table next_label(act: Act?, is_replay: Bool) -> Str {
  none        | _     => "Let them dance"
  some(:over) | false => "Hatch the eggs"
  some(:over) | true  => "Back to the flock"
  _           | _     => "Skip to the matches"
}

fn hurry(click: PointerEvent) {
  if not pause.allows_spring(click) { return }
  theater.hurry()
  Window.focus("next")
}

fn go_on(click: PointerEvent) {
  if theater.playing is none {
    if pause.allows_spring(click) { theater.begin_spring() }
    return
  }

  // A double click takes only one step.
  if is_second_click(click) { return }
  if theater.hurry.running { return theater.hurry.stop() }
  if theater.act != :over { return theater.skip_to_end() }
  theater.close()
  pause.delay_next_spring(click)
}

view Status() {
  live hungry = Patch.all.count(patch => keeper.ground.rehearse(patch).ran_out())

  if theater.hurry.running {
    <strong>"The years are rolling by."</strong>
    <small>"Each new flock gets its patches by lot, and the dancers share the berries."</small>
  } else if theater.playing is some(playing) {
    if theater.act == :dancing {
      <strong>"The males are dancing."</strong>
      <small>"A heart flies whenever a female sees a phrase that she likes."</small>
    } else {
      <strong>{favorite_line(playing.spring)}</strong>
      if keeper.save_is_unreadable {
        <small>"This flock isn’t being saved."</small>
      } else if keeper.save_has_failed {
        <small>"This browser couldn’t save the ground."</small>
      } else {
        <small>
          "The ground is saved as "
          <a href="#stack" on.click={history.open_slab(playing.year)}>
            "slab {playing.year} of your stack"
          </a>
          "."
        </small>
      }
      if not theater.is_replay and keeper.arrival is some(valley) {
        <small class="wanderer">
          "The pair from {valley_name(valley)} has come for spring {keeper.year}."
        </small>
      }
    }
  } else {
    <strong class="berries">
      "{keeper.ground.berries_left().with_noun("berry", "berries")} in the basket"
    </strong>
    <small>
      if @hungry == 0 {
        "Every dancer has the energy to finish."
      } else {
        "{@hungry.with_noun("dancer", "dancers")} will run out of energy."
      }
    </small>
  }
}
