// Says why something wasn't done. Unlike a toast, it shows while a report is covered, and goes
// with the screen that draws it.
import widgets/dialog

pub view Refused(reason: Str, on.close) {
  <dialog.AlertDialog class="confirm" aria-label="Not done" on.close={on.close()}>
    <h2>"Not done"</h2>
    <p>{reason}</p>
    <div class="confirm-buttons"><button class="primary" on.click={on.close()}>"OK"</button></div>
  </dialog.AlertDialog>
}
