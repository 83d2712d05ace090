// Whether a month's bill may still change, and the buttons that change it.
import time { YearMonth }
import ../state/kitchen
import ./correction_form { CorrectionForm }

pub view Standing(month: YearMonth, is_estimate: Bool) {
  // The form keeps to its own month, even if the page turns to the next at midnight.
  var correcting: YearMonth? = none

  <div class="standing" class.screen-only={not is_estimate}>
    if is_estimate {
      <p>
        <span class="badge warning">"Estimate"</span>
        " This month isn't over. Today and the days to come go by the shelves as they're painted now."
      </p>
    } else {
      <p><span class="badge">"Open"</span>" This month is over, and can still be corrected."</p>
    }
    <div class="row screen-only">
      <button disabled={month.first_day() >= kitchen.today} on.click={@correcting = month}>
        "Correct days"
      </button>
    </div>
  </div>
  if @correcting is some(chosen) {
    <CorrectionForm month={chosen} on.close={@correcting = none}/>
  }
}
