// The panel beside the ground, which has a page for each sex.
import widgets/tabs
import ./roster { FemaleRoster, MaleRoster }

table Sex | label: Str {
  males   | "Males and dances"
  females | "Females and tastes"
}

pub view Notebook() {
  var open = Sex.males

  <aside class="notebook">
    <tabs.Tabs
      id="flock"
      aria-label="The flock"
      items={Sex.all}
      selected={@open}
      on.select={@open = value}
    >
      view label(sex) { {sex.label} }
    </tabs.Tabs>
    <tabs.Panel id="flock">
      match @open {
        :males => <MaleRoster/>
        :females => <FemaleRoster/>
      }
    </tabs.Panel>
  </aside>
}
