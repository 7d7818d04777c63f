// The page's title, and the buttons that aren't part of a spring.
import icons { Icon }
import widgets/dialog
import ../keeper
import ../sound
import ../theater
import ./help { Help, Legend }

pub view Masthead() {
  var shows_help = false

  <header class="masthead">
    <hgroup>
      <h1>"The Dinosaur Dancing Ground"</h1>
      <p>
        "Sons inherit dances, daughters inherit tastes. You set the stage, and the females make the matches."
      </p>
    </hgroup>
    <Legend/>
    <div class="tools">
      <button class="ghost" on.click={@shows_help = true}>
        <Icon name={icons.book_open}/>"How it works"
      </button>
      <button class="ghost" aria-pressed={sound.is_on} on.click={sound.toggle()}>
        <Icon name={if sound.is_on { icons.volume_2 } else { icons.volume_x }}/>"Sound"
      </button>
      <button class="ghost" on.click={await offer_new_flock()}>
        <Icon name={icons.egg}/>"New flock"
      </button>
    </div>
  </header>
  if @shows_help { <Help on.close={@shows_help = false}/> }
}

fn offer_new_flock() {
  theater.hurry.stop()
  var news = ""
  loop {
    asked_about = keeper.flock_id
    is_agreed = await dialog.confirm(
      "Start over with a wild flock?",
      detail: "{news}This flock, its stack of tracks and its field guide will be gone for good.",
      accept: "Start over",
      is_destructive: true,
    )
    if not is_agreed or keeper.start_over(asked_about) { return }
    news = "Another tab has changed the game, which is now at spring {keeper.year}. "
  }
}
