// Asks before a new evening replaces the kept one, whose figures follow another tab's play.
import widgets/dialog
import ../play/beginning
import ../rules/evening { Evening }

pub view Question(kept: Evening) {
  <dialog.AlertDialog
    class="question"
    aria-labelledby="question"
    aria-describedby="at-stake"
    on.close={beginning.decline_replacing()}
  >
    <h2 id="question">"Replace your evening?"</h2>
    <p id="at-stake">
      "You have an unfinished evening in " <strong>"round {kept.index + 1}"</strong> ", with "
      <strong>{kept.stars().with_noun("star", "stars")}</strong> ". Once it’s replaced, it’s gone."
    </p>
    <div class="row">
      <button class="primary" autofocus on.click={beginning.decline_replacing()}>"Keep it"</button>
      // Stet drops the rest of a double click for half a second, but a mouse can be set slower.
      <button class="ghost" on.click={if event.click_count < 2 { beginning.accept_replacing() }}>
        "Replace it"
      </button>
    </div>
  </dialog.AlertDialog>
}
