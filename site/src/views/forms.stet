// What the forms for a belonging and for a mishap share.

// It has a button of its own, so that a second press of Save can't erase the other tab's work.
pub view ChangedElsewhere(on.replace) {
  <div class="alert warning" role="alert">
    <p>
      "Another tab has changed this since you opened it. Cancel to keep that version, or "
      <button type="button" class="link" on.click={on.replace()}>"replace it with this one"</button>
      "."
    </p>
  </div>
}
