// The last step, where she says who she is and gets her copy of the report.
import ../form/answering
import ../form/filing
import ../form/report
import ../form/screen
import ./her_copy { HerCopy, WhereItGoes }
import ./shared/answer_list { AnswerList }
import ./your_bag { YourBag }

pub view FinishStep() {
  if report.is_contact_settled or report.is_closed {
    <HerCopy/>
  } else {
    <ContactForm key={screen.fields_key}/>
  }
  if report.holding is some(holding) { <YourBag holding={holding}/> }
  <section class="sheet"><h2>"Your bag"</h2><AnswerList answers={report.answers}/></section>
  if report.holding is none { <WhereItGoes/> }
}

view ContactForm() {
  var has_tried = false
  live lacks_name = @has_tried and report.typed_contact.name.is_blank()
  live is_unreachable = @has_tried and not report.typed_contact.is_reachable()

  fn finish() {
    @has_tried = true
    filing.finish()
  }

  <form class="sheet" on.submit={finish()}>
    <header>
      <h2>"How can we reach you?"</h2>
      <p class="hint">"These are the only two answers that you have to give."</p>
    </header>
    <label>
      "Your name"
      <input
        autocomplete="name"
        aria-invalid={@lacks_name}
        value={report.typed_contact.name}
        on.input={answering.change_contact(it => it.name = copy value)}
      />
    </label>
    if @lacks_name { <p class="problem" role="alert">"Please give your name."</p> }
    <label>
      "Phone or email"
      <input
        aria-invalid={@is_unreachable}
        value={report.typed_contact.phone_or_email}
        on.input={answering.change_contact(it => it.phone_or_email = copy value)}
      />
    </label>
    if @is_unreachable {
      <p class="problem" role="alert">"Please give a whole phone number or email address."</p>
    }
    <button class="primary onward">"Finish report"</button>
  </form>
}
