// The agent's side of a finished report. Its matches depend on what's in other people's bags, so
// it's locked whenever it's opened afresh, and locks itself again after a while.
import icons { Icon }
import ../airport_clock
import ../report
import ../rules/privacy
import ../steps
import ../views/answer_list { AnswerList }
import ./deliveries { Deliveries }
import ./matches { Matches }

pub view Desk() {
  var unlocked_at: Moment? = none
  live is_unlocked = privacy.is_recent(@unlocked_at, airport_clock.now)

  // Timers stop while the device sleeps, so this keeps looking at the clock.
  task lock_again {
    run while @unlocked_at is not none

    while privacy.is_recent(@unlocked_at, airport_clock.refresh()) { await sleep(1s) }
    @unlocked_at = none
  }

  <main class="desk">
    // Even whether a covered report was finished is for staff only.
    if not report.is_finished and (@is_unlocked or not report.is_covered) {
      <NoReport/>
    } else if @is_unlocked {
      <CaseFile on.lock={@unlocked_at = none}/>
    } else {
      <Lock on.unlock={@unlocked_at = airport_clock.refresh()}/>
    }
  </main>
}

view NoReport() {
  <section class="sheet gate">
    <h2>"No finished report yet"</h2>
    <p class="hint">
      "Once the passenger has finished, this desk shows the ranked matches and where to deliver."
    </p>
    <button class="primary" on.click={steps.go_to(:finish)}>"Go and finish it"</button>
  </section>
}

view Lock(on.unlock) {
  var code = ""
  var was_wrong = false

  <form
    class="sheet gate"
    on.submit={if privacy.is_staff_code(@code) { on.unlock() } else { @was_wrong = true }}
  >
    <span class="pictogram"><Icon name={icons.lock}/></span>
    <h2>"Staff only " <small lang="nl">"Alleen personeel"</small></h2>
    <p class="hint">"Please hand this device to an agent, who will enter the code."</p>
    <label>
      "Staff code"
      <input type="password" inputmode="numeric" autocomplete="off" autofocus value={edit @code}/>
    </label>
    if @was_wrong { <p class="problem" role="alert">"That isn't the code."</p> }
    <button class="primary">"Unlock"</button>
  </form>
}

view CaseFile(on.lock) {
  <header tabindex="-1" autofocus>
    <hgroup>
      <h2>"Report {report.reference}"</h2>
      <p>"{report.contact.name} · {report.contact.phone_or_email}"</p>
    </hgroup>
    <div class="row screen-only">
      <button on.click={Window.print()}><Icon name={icons.printer}/>"Print"</button>
      <button class="primary" on.click={on.lock()}><Icon name={icons.lock}/>"Lock"</button>
    </div>
  </header>
  <Matches/>
  <div class="pair">
    <Deliveries/>
    <section class="sheet"><h2>"The passenger's description"</h2><AnswerList/></section>
  </div>
}
