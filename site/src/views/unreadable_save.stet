// The warning that the save couldn't be read, which is the only place where it can be given up.
import widgets/dialog
import ../keeper

pub view UnreadableSave() {
  var has_failed = false

  fn offer_to_replace() {
    if await dialog.confirm(
      "Replace the save that couldn’t be read?",
      detail: "That flock, its stack of tracks and its field guide will be gone for good.",
      accept: "Replace it",
      is_destructive: true,
    ) {
      @has_failed = not keeper.replace_unreadable_save()
    }
  }

  <div class="alert warning row" role="alert">
    <p>
      "Your saved flock couldn’t be read, so a wild one has wandered in. The old save is kept in case it opens another day, and this flock isn’t being saved."
    </p>
    <button on.click={await offer_to_replace()}>"Save this flock instead"</button>
    if @has_failed { <p>"This browser couldn’t save it."</p> }
  </div>
}
