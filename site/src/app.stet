import widgets/dialog
import widgets/toasts
import ./keeper
import ./pause
import ./stray_clicks
import ./theater
import ./views/controls { Controls }
import ./views/crazes { FieldGuide, YearPlaque }
import ./views/hint { Hint }
import ./views/masthead { Masthead }
import ./views/notebook { Notebook }
import ./views/stack { Stack }
import ./views/stage { Stage }
import ./views/unreadable_save { UnreadableSave }
import ./views/visitors { Visitors }

// Nothing else writes the save, and a stack is only given up once the keeper has said yes.
claim never uses Storage.set except [keeper.change, keeper.replace_unreadable_save]

claim never uses keeper.change except [
  keeper.tend,
  keeper.call_valley,
  keeper.hold_spring,
  keeper.start_over,
]

claim before keeper.replace_unreadable_save() { dialog.confirm returned true }
claim before keeper.start_over(_) { dialog.confirm returned true }

// No button holds a spring without asking whether the pause after the last one is over.
claim before keeper.hold_spring(_) { pause.allows_spring returned true }

view Page() {
  <main
    on.pointerdown={stray_clicks.mark_if_stray(event)}
    on.mousedown={stray_clicks.mark_if_stray(event)}
    on.pointerup={stray_clicks.guard_next_press(event)}
  >
    <Masthead/>
    if keeper.save_is_unreadable { <UnreadableSave/> }
    <div class="arena">
      <div class="field">
        <Stage>
          <YearPlaque/>
          if theater.playing is none { <Hint/> }
        </Stage>
        <Controls/>
      </div>
      <Visitors/>
      <Notebook/>
    </div>
    <Stack/>
    <FieldGuide/>
    <dialog.ConfirmDialog/>
    <toasts.ToastList/>
  </main>
}
