// What shows in place of a report that's been left. It's the same whatever the report holds.
import icons { Icon }
import ../form/watch
import ../rules/privacy { minutes_open }

pub view Cover(on.next_passenger) {
  var entry = ""
  var was_wrong = false

  fn uncover() {
    @was_wrong = not watch.uncover(@entry)
    @entry = ""
    Window.focus(if @was_wrong { "cover-entry" } else { "step" })
  }

  <main class="cover">
    <form class="sheet gate" on.submit={uncover()}>
      <span class="pictogram"><Icon name={icons.eye_off}/></span>
      <h2>"This report is covered"</h2>
      <p class="hint">
        "It was left for {minutes_open} minutes. If it's yours, enter the phone number or email address that you gave, or ask an agent."
      </p>
      <label>
        "Phone, email or staff code"
        // It's masked, since an agent types the code in front of her.
        <input id="cover-entry" type="password" autocomplete="off" autofocus value={edit @entry}/>
      </label>
      if @was_wrong { <p class="problem" role="alert">"That doesn't match."</p> }
      <button class="primary">"Uncover"</button>
      <p class="hint">"Not yours? Begin your own."</p>
      <button type="button" on.click={on.next_passenger()}>
        <Icon name={icons.rotate_ccw}/>"Next passenger"
      </button>
    </form>
  </main>
}
