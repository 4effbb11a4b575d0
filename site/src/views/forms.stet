// What the forms for a belonging and for a mishap share.
import router
import widgets/dialog { AlertDialog }

// A stray click outside does nothing, and Escape asks before it throws away her changes.
pub view FormDialog(is_changed: Bool, on.close, children: view(), ...AlertDialog) {
  action escape() {
    skip if running

    if not is_changed or await may_discard() { await on.close() }
  }

  // A form isn't saved until she presses Save, so the browser asks before she leaves with one open.
  task ask { await router.ask_before_leaving("Leave without saving?") }

  <AlertDialog on.close={escape()} ...>children()</AlertDialog>
}

fn may_discard() -> Bool {
  await dialog.confirm(
    "Discard your changes?",
    detail: "What you've entered in this form hasn't been saved.",
    accept: "Discard",
    decline: "Keep editing",
    is_destructive: true,
  )
}

// She has to tick this, so that a second press of Save can't erase the other tab's work.
pub view ChangedElsewhere(edit may_replace: Bool) {
  <div class="alert warning" role="alert">
    <div>
      <p>"Another tab has changed this since you opened it. Cancel to keep that version."</p>
      <label><input type="checkbox" checked={edit @may_replace}/>"Replace it when I save"</label>
    </div>
  </div>
}
