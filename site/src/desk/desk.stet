// The agent's side. It shows every report, and its matches depend on what's in other people's bags,
// so it's locked whenever it's opened afresh, and locks itself again after a while.
import icons { Icon }
import router
import ../airport_clock
import ../form/report
import ../rules/privacy
import ../rules/register { Case }
import ../views/shared/answer_list { AnswerList }
import ../views/shared/refused { Refused }
import ./casework { Decision }
import ./deliveries { Deliveries }
import ./matches { Matches }
import ./progress { Progress, StateBadge }
import ./report_list { ReportList }

pub view Desk() {
  var unlocked_at: Moment? = none

  // Another report on the form means another passenger, unless the agent has just erased this one.
  var on_form = ""
  live is_same_passenger = report.reference == @on_form
    or (report.reference.is_empty() and casework.erased_from_form == @on_form)
  live is_unlocked = @is_same_passenger and privacy.is_recent(@unlocked_at, airport_clock.now)

  // The address never has a reference, since the next passenger can read the browser's history.
  var picked = ""
  live shown = match router.query("show") else "" {
    "hers" => report.reference
    "picked" => @picked
    else => ""
  }

  // Timers stop while the device sleeps, so this keeps looking at the clock.
  task lock_again {
    run while @unlocked_at is not none
    restart on @is_same_passenger

    while @is_same_passenger and privacy.is_recent(@unlocked_at, airport_clock.refresh()) {
      await sleep(1s)
    }

    @unlocked_at = none
  }

  fn unlock() {
    @on_form = report.reference
    @unlocked_at = airport_clock.refresh()
  }

  fn open(reference: Str) {
    @picked = reference
    router.push("?step=desk&show=picked")
  }

  <main class="desk">
    if not @is_unlocked {
      <Lock on.unlock={unlock()}/>
    } else if casework.on_file.cases.get(@shown) is some(case) {
      <CaseFile key={@shown} case={case} on.lock={@unlocked_at = none}/>
    } else {
      <header tabindex="-1" autofocus>
        <h2>"Reports"</h2>
        <LockButton on.click={@unlocked_at = none}/>
      </header>
      <ReportList on.open={open(value)}/>
    }
  </main>
}

view LockButton(...button) {
  <button class="primary screen-only" ...><Icon name={icons.lock}/>"Lock"</button>
}

view Lock(on.unlock) {
  var code = ""
  var was_wrong = false

  <form
    class="sheet gate"
    on.submit={if privacy.is_staff_code(@code) { on.unlock() } else { @was_wrong = true }}
  >
    <span class="pictogram"><Icon name={icons.lock}/></span>
    <h2>"Staff only " <small lang="nl">"Alleen personeel"</small></h2>
    <p class="hint">"Please hand this device to an agent, who will enter the code."</p>
    <label>
      "Staff code"
      <input type="password" inputmode="numeric" autocomplete="off" autofocus value={edit @code}/>
    </label>
    if @was_wrong { <p class="problem" role="alert">"That isn't the code."</p> }
    <button class="primary">"Unlock"</button>
  </form>
}

view CaseFile(case: Case, on.lock) {
  live trip = case.report.trip_or_blank(airport_clock.tonight)
  var pending: Decision? = none
  var refusal: Text? = none

  // A task stops when the desk locks, and takes its question with it. An action wouldn't.
  task carry_out {
    restart on @pending

    decision = @pending else return
    @refusal = await casework.carry_out(case.report.reference, decision)
    @pending = none
  }

  <header tabindex="-1" autofocus>
    <hgroup>
      <h2>
        "Report {case.report.reference} " <StateBadge state={case.state(airport_clock.tonight)}/>
      </h2>
      <p>"{case.report.contact.name} · {case.report.contact.phone_or_email}"</p>
    </hgroup>
    <div class="row screen-only">
      <a class="button" href="?step=desk"><Icon name={icons.list}/>"All reports"</a>
      <button on.click={Window.print()}><Icon name={icons.printer}/>"Print"</button>
      <LockButton on.click={on.lock()}/>
    </div>
  </header>
  if case.holding is some(holding) {
    <Progress holding={holding} trip={@trip} on.decide={@pending = value}/>
  }
  <Matches case={case} trip={@trip} on.decide={@pending = value}/>
  <div class="pair" class.both={case.holding is none}>
    if case.holding is none { <Deliveries trip={@trip}/> }
    <section class="sheet">
      <h2>"The passenger's description"</h2>
      <AnswerList answers={case.report.answers}/>
    </section>
  </div>
  <button class="danger erase screen-only" on.click={@pending = :erase}>
    <Icon name={icons.trash}/>"Erase report"
  </button>
  if @refusal is some(reason) { <Refused reason={reason} on.close={@refusal = none}/> }
}
