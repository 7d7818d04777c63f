// A favorite's encore, on a line of its own under the dance that was judged.
import ../rules/dancing { Performance, longest_encore }
import ./beads { Beads }

pub view Encore(performance: Performance, reached: Int = longest_encore) {
  steps = performance.encore else return
  whole = performance.whole_encore_size()

  <p class="encore">
    if steps.is_empty() {
      "Too tired for an encore."
    } else {
      <strong>"Encore"</strong> " " <Beads steps={steps} reached={reached}/>
      if steps.size < whole and reached >= steps.size {
        " He had energy for only {steps.size} of its {whole} steps."
      }
    }
  </p>
}
