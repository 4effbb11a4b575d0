// What the forms for a belonging and for a mishap share.
import router

// A form isn't saved until she presses Save, so the browser asks before she leaves with one open.
pub view AskBeforeLeaving() {
  task ask { await router.ask_before_leaving("Leave without saving?") }
}

// She has to tick this, so that a second press of Save can't erase the other tab's work.
pub view ChangedElsewhere(edit may_replace: Bool) {
  <div class="alert warning" role="alert">
    <div>
      <p>"Another tab has changed this since you opened it. Cancel to keep that version."</p>
      <label><input type="checkbox" checked={edit @may_replace}/>"Replace it when I save"</label>
    </div>
  </div>
}
