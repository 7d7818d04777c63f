import icons { Icon }
import ./keeper
import ./sound
import ./theater
import ./views/controls { Controls }
import ./views/crazes { FieldGuide, YearPlaque }
import ./views/hint { Hint }
import ./views/notebook { Notebook }
import ./views/stack { Stack }
import ./views/stage { Stage }

view Page() {
  <main>
    <header class="masthead">
      <hgroup>
        <h1>"The Dinosaur Dancing Ground"</h1>
        <p>
          "Sons inherit dances, daughters inherit tastes. You set the stage, and the females make the matches."
        </p>
      </hgroup>
      <button class="ghost" aria-pressed={sound.is_on} on.click={sound.toggle()}>
        <Icon name={if sound.is_on { icons.volume_2 } else { icons.volume_x }}/>"Sound"
      </button>
    </header>
    <div class="arena">
      <div class="field">
        <Stage>
          <YearPlaque/>
          if theater.playing is none { <Hint/> }
        </Stage>
        <Controls/>
      </div>
      <Notebook/>
    </div>
    <Stack/>
    <FieldGuide/>
  </main>
}
