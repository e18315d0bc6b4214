// Brings back a report that's been put away.
import widgets/dialog
import ../airport_clock
import ../form/filing
import ../rules/privacy
import ../steps

pub view FindReport(on.close) {
  var reference = ""
  var entry = ""
  var was_wrong = false

  // An empty form is never covered, so details that were left here would wait for a stranger.
  task close_when_left {
    restart on @reference, @entry

    since = airport_clock.refresh()
    while privacy.is_recent(since, airport_clock.refresh()) { await sleep(1s) }
    await on.close()
  }

  fn find() {
    @was_wrong = not filing.bring_back(@reference, @entry)
    @entry = ""
    if @was_wrong {
      Window.focus("find-entry")
    } else {
      on.close()
      steps.go_to(:finish)
    }
  }

  <dialog.Dialog aria-label="Find my report" on.close={on.close()}>
    <form on.submit={find()}>
      <h2>"Find my report"</h2>
      <label>
        "Reference"
        <input
          placeholder="AMS-…"
          autocomplete="off"
          autocapitalize="characters"
          spellcheck="false"
          autofocus
          value={edit @reference}
        />
      </label>
      <label>
        "Phone, email or staff code"
        // It's masked, since an agent types the code in front of her.
        <input id="find-entry" type="password" autocomplete="off" value={edit @entry}/>
      </label>
      if @was_wrong {
        <p class="problem" role="alert">"No report has that reference with those details."</p>
      }
      <footer>
        <button type="button" on.click={on.close()}>"Cancel"</button>
        <button class="primary">"Find it"</button>
      </footer>
    </form>
  </dialog.Dialog>
}
