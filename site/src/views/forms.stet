// What the forms for a belonging and for a mishap share.
import router

// A form isn't saved until she presses Save, so the browser asks before she leaves with one open.
pub view AskBeforeLeaving() {
  task ask { await router.ask_before_leaving("Leave without saving?") }
}

// It has a button of its own, so that a second press of Save can't erase the other tab's work.
pub view ChangedElsewhere(on.replace) {
  <div class="alert warning" role="alert">
    <p>
      "Another tab has changed this since you opened it. Cancel to keep that version, or "
      <button type="button" class="link" on.click={on.replace()}>"replace it with this one"</button>
      "."
    </p>
  </div>
}
