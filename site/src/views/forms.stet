// What the forms for a belonging and for a mishap share.
import router
import widgets/dialog { AlertDialog }
import ../planner
import ../rules/plan { Plan }

// A stray click outside does nothing, and Escape asks before it throws away her changes.
pub view FormDialog(is_changed: fn() -> Bool, on.close, children: view(), ...AlertDialog) {
  action escape() {
    skip if running

    if not is_changed() or await may_discard() { await on.close() }
  }

  // A form isn't saved until she presses Save, so the browser asks before she leaves with one open.
  task ask { await router.ask_before_leaving("Leave without saving?") }

  <AlertDialog on.close={escape()} ...>children()</AlertDialog>
}

fn may_discard() -> Bool {
  await dialog.confirm(
    "Discard your changes?",
    detail: "What you've entered in this form hasn't been saved.",
    accept: "Discard",
    decline: "Keep editing",
    is_destructive: true,
  )
}

// Saves a form's entry among `entries`, unless another tab has changed it since the form opened on
// `original`. A new entry has no original.
pub helper saver<T: Copy + Owned>(original: T?, entries: [T], id_of: fn(T) -> Int, on.saved) {
  pub var is_outdated = false
  pub var may_replace = false

  pub fn entry_id() -> Int {
    if original is some(entry) { id_of(entry) } else { planner.new_id() }
  }

  // `put` is given the entry, and the version of it that it may replace.
  pub fn save(entry: T, put: pure fn(edit Plan, T, T?) -> Bool) {
    newest = entries.first_where(it => id_of(it) == id_of(entry))
    seen = if @may_replace { newest } else { original }
    @is_outdated = not planner.change(plan => put(edit plan, entry, seen))
    if not @is_outdated { on.saved() }
  }

  pub fn allow_replacing(is_allowed: Bool) { @may_replace = is_allowed }
}

// She has to tick this, so that a second press of Save can't erase the other tab's work.
pub view ChangedElsewhere<T: Copy + Owned>(saving: saver<T>) {
  if not saving.is_outdated { return }

  <div class="alert warning" role="alert">
    <div>
      <p>"Another tab has changed this since you opened it. Cancel to keep that version."</p>
      <label>
        <input
          type="checkbox"
          checked={saving.may_replace}
          on.change={saving.allow_replacing(checked)}
        />
        "Replace it when I save"
      </label>
    </div>
  </div>
}
