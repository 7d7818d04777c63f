// The panel beside the ground, which has a page for each sex.
import widgets/tabs
import ../theater
import ./roster { FemaleRoster, MaleRoster }
import ./scorecard { FemaleScores, MaleScores }
import ./welcomes { Welcomes }

table NotebookPage | label: Str {
  males            | "Males and dances"
  females          | "Females and tastes"
}

pub view Notebook() {
  var open = NotebookPage.males

  <aside class="notebook">
    <tabs.Tabs
      id="flock"
      aria-label="The flock"
      items={NotebookPage.all}
      selected={@open}
      on.select={@open = value}
    >
      view label(page) { {page.label} }
    </tabs.Tabs>
    <tabs.Panel id="flock">
      if theater.playing is some(playing) {
        <Welcomes spring={playing.spring}/>
        if @open == :males {
          <MaleScores spring={playing.spring}/>
        } else {
          <FemaleScores spring={playing.spring}/>
        }
      } else {
        if @open == :males { <MaleRoster/> } else { <FemaleRoster/> }
      }
    </tabs.Panel>
  </aside>
}
