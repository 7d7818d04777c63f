// The bar under the ground, which says what's going on and offers what to do next.
import ../keeper
import ../rules/patches { Patch }

pub view Controls() {
  live hungry = Patch.all.count(patch => keeper.ground.rehearse(patch).ran_out())

  <div class="controls">
    <p role="status">
      <strong class="berries">
        "{keeper.ground.berries_left().with_noun("berry", "berries")} in the basket"
      </strong>
      <small>
        if @hungry == 0 {
          "Every dancer has the energy to finish."
        } else {
          "{@hungry.with_noun("dancer", "dancers")} will run out of energy."
        }
      </small>
    </p>
    <button disabled={keeper.ground.neediest() is none} on.click={keeper.feed_dancers()}>
      "Feed the dancers"
    </button>
  </div>
}
