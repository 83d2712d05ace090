// Whether a month's bill may still change, and the buttons that correct, close and reopen it.
import locale
import time { YearMonth }
import widgets/dialog
import ../rules/books { Standing }
import ../state/calendar
import ../state/kitchen
import ./correction_form { CorrectionForm }
import ./wording { month_and_year }

pub view StandingBar(month: YearMonth, standing: Standing) {
  // The form keeps to its own month, even if the page turns to the next at midnight.
  var correcting: YearMonth? = none

  <div class="standing" class.screen-only={standing is :finished}>
    <p>
      match standing {
        :estimate => {
          <span class="badge warning">"Estimate"</span>
          " This month isn't over. Today and the days to come go by the shelves as they're painted now."
        }
        :finished => "This month is over. Closing it keeps its table and slips as they are."
        :closed(on) => <span class="badge success">"Closed on {locale.date(on, :long)}"</span>
      }
    </p>
    <div class="row screen-only">
      <button
        disabled={standing is :closed(_) or month.first_day() >= kitchen.today}
        on.click={@correcting = month}
      >
        "Correct days"
      </button>
      // It's one button, so that the focus stays on it.
      <button
        disabled={standing is :estimate}
        on.click={if standing is :closed(_) { await ask_to_reopen(month) } else { close(month) }}
      >
        if standing is :closed(_) { "Reopen the month" } else { "Close the month" }
      </button>
    </div>
  </div>
  if @correcting is some(chosen) {
    <CorrectionForm month={chosen} on.close={@correcting = none}/>
  }
}

fn close(month: YearMonth) {
  kitchen.change_books(books => books.close(month, kitchen.today))
}

fn ask_to_reopen(take month: YearMonth) {
  is_sure = await dialog.confirm(
    "Reopen {month_and_year(month)}?",
    detail: "No amount changes, but its rent and days can be changed again, and it shows the tenants' names as they are now.",
    accept: "Reopen",
  )
  if is_sure { kitchen.change_books(books => books.reopen(month)) }
}

pub view StillOpen(on.choose: YearMonth) {
  live months = kitchen.books.months_to_close(kitchen.today)

  if @months.is_empty() { return }
  <div class="alert screen-only">
    <div class="months">
      <span>"Finished, but still open:"</span>
      for month in @months key "{month}" {
        <button class="small" on.click={on.choose(month)}>{month_and_year(month)}</button>
      }
    </div>
  </div>
}

pub view ClockBehind() {
  if calendar.date == kitchen.today { return }
  <p class="alert warning screen-only">
    "This device's clock says {locale.date(calendar.date, :long)}, but the record was last written on {locale.date(kitchen.today, :long)}. That counts as today until the clock catches up. If the record's date is the wrong one, Undo or an earlier copy puts it right."
  </p>
}
