// A stay's arrival and checkout. A date that's refused stays in its field, marked as not saved,
// since moving a stay to other nights takes a change to both.
import time { Date }
import ../airport_clock
import ../form/entering
import ../form/stays
import ../rules/days { Day, date_of }
import ../rules/trip { Stay }
import ../rules/unentered { NewDates }

pub view StayDates(name: Str, stay: Stay) {
  var arrival: Date? = date_of(stay.arrival)
  var checkout: Date? = date_of(stay.checkout)

  // A field that's blank stands for the date that's saved.
  live from = @arrival else date_of(stay.arrival)
  live to = @checkout else date_of(stay.checkout)

  task follow_stay {
    restart on stay.arrival, stay.checkout

    @arrival = date_of(stay.arrival)
    @checkout = date_of(stay.checkout)
  }

  fn note() {
    entering.set_unentered(:dates(NewDates {
      stay: stay.id,
      arrival: @from.day_number(),
      checkout: @to.day_number(),
      tonight: airport_clock.tonight,
    }))
  }

  fn save() {
    @arrival = @from
    @checkout = @to
    entering.set_unentered(none)
    stays.set_dates(stay.id, @from.day_number(), @to.day_number())
  }

  <div class="dates">
    <DateField
      label="Arrival"
      name={name}
      date={edit @arrival}
      saved={stay.arrival}
      on.type={note()}
      on.enter={save()}
    />
    <DateField
      label="Checkout"
      name={name}
      date={edit @checkout}
      saved={stay.checkout}
      on.type={note()}
      on.enter={save()}
    />
  </div>
}

// A date from the picker is entered at once. A typed one waits for Enter or for her to move on,
// since each key makes a whole date, and one of those could take nights from the next stay.
view DateField(label: Str, name: Str, edit date: Date?, saved: Day, on.type, on.enter) {
  var is_typing = false
  var is_pending = false
  live is_unsaved = @date != date_of(saved)

  fn enter() {
    if @is_pending { on.enter() }
    @is_pending = false
  }

  <label>
    <span>
      {label}
      if @is_unsaved { <span class="problem">" · not saved"</span> }
    </span>
    <input
      type="date"
      max="9999-12-31"
      aria-label="{label} of {name}"
      aria-invalid={@is_unsaved and not @is_pending}
      value={edit @date}
      on.pointerdown={@is_typing = false}
      on.keydown={if event.key == "Enter" { enter() } else { @is_typing = true }}
      on.input={
        @is_pending = true
        on.type()
      }
      on.change={
        @is_pending = true
        if not @is_typing { enter() }
      }
      on.blur={
        @is_typing = false
        enter()
      }
    />
  </label>
}
