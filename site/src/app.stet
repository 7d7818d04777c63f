import widgets/dialog
import ./keeper
import ./keeper
import ./theater
import ./views/controls { Controls }
import ./views/crazes { FieldGuide, YearPlaque }
import ./views/hint { Hint }
import ./views/masthead { Masthead }
import ./views/notebook { Notebook }
import ./views/stack { Stack }
import ./views/stage { Stage }

view Page() {
  <main>
    <Masthead/>
    if keeper.save_is_unreadable {
      <p class="alert warning" role="alert">
        "Your saved flock couldn’t be read, so a wild one has wandered in."
      </p>
    }
    <div class="arena">
      <div class="field">
        <Stage>
          <YearPlaque/>
          if theater.playing is none { <Hint/> }
        </Stage>
        <Controls/>
      </div>
      <Notebook/>
    </div>
    <Stack/>
    <FieldGuide/>
    <dialog.ConfirmDialog/>
  </main>
}
