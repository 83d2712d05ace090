// The dialog in which a tenant's spaces are corrected, for days that have passed.
import locale
import time { Date, YearMonth }
import widgets/dialog
import ../rules/books { Correction, Count, Refusal }
import ../state/kitchen
import ./wording { month_and_year }

pub view CorrectionForm(month: YearMonth, on.close) {
  var account: Size? = none
  var first: Date? = none
  var last: Date? = none
  var spaces: Count? = none
  var advice: Text? = none

  live lines = kitchen.books.bill(month)?.lines else []

  fn save() {
    (some(chosen), some(from), some(to), some(count)) = (@account, @first, @last, @spaces) else {
      @advice = "Choose a tenant, both days and a number of spaces."
      return
    }

    // If another tab's change got in the way, what was typed stays in the form.
    if not kitchen.check_up_to_date() { return }
    correction = Correction { month, account: chosen, first: from, last: to, spaces: count }
    kitchen.change_books(books => books.correct(correction, kitchen.today)) catch refusal {
      @advice = "{explain(refusal, month)} Nothing has changed."
      return
    }

    on.close()
  }

  <dialog.AlertDialog aria-label="Correct days" on.close={on.close()}>
    <h2>"Correct days in {month_and_year(month)}"</h2>
    <form novalidate on.submit={save()}>
      <label>
        "Tenant"
        <select aria-label="Tenant" value={edit @account}>
          <option value="">"Choose a tenant"</option>
          for line in @lines {
            <option value="{line.account}">
              "{line.holder.tenant.name}{if line.holder.is_removed { " (removed)" } else { "" }}"
            </option>
          }
        </select>
      </label>
      <DayField label="First day" month={month} day={edit @first}/>
      <DayField label="Last day" month={month} day={edit @last}/>
      <label>
        "Spaces on each day"
        <input aria-label="Spaces on each day" inputmode="numeric" value={edit @spaces}/>
        <small>"The vacant share takes up the difference, and the shelves don't change."</small>
      </label>
      if @advice is some(advice) { <p class="alert danger" role="alert">{advice}</p> }
      <footer>
        <button type="button" class="end" on.click={on.close()}>"Cancel"</button>
        <button class="primary">"Save"</button>
      </footer>
    </form>
  </dialog.AlertDialog>
}

// The limits make a date picker open on the month.
view DayField(label: Str, month: YearMonth, edit day: Date?) {
  <label>
    {label}
    <input type="date" min="{month.first_day()}" max="{month.last_day()}" value={edit @day}/>
  </label>
}

fn explain(refusal: Refusal, month: YearMonth) -> Text {
  match refusal {
    :not_open => "{month_and_year(month)} isn't open."
    :not_billed => "That tenant has no days in {month_and_year(month)}."
    :backwards => "The last day comes before the first."
    :outside_month => "Both days have to be in {month_and_year(month)}."
    :not_past => "Only days before today can be corrected. Today goes by the shelves."
    :overbooked(day, room) => "On {locale.month_name(day.month)} {day.day} the cooler had room for this tenant to rent only {room.with_noun("space", "spaces")}."
  }
}
