// A slip to hand to each tenant, which says what they owe and for which days.
import locale
import time { YearMonth }
import ../rules/bill { Bill, Line, Run }
import ../rules/books { Standing }
import ../state/kitchen
import ./marks { color_of }
import ./wording { dollars, month_and_year }

pub view Slips(bill: Bill, month: YearMonth, standing: Standing) {
  if bill.lines.all(line => line.share.space_days == 0) { return }
  <section aria-label="Slips">
    <h3 class="screen-only">"A slip for each tenant"</h3>
    <div class="slips">
      for line in bill.lines {
        if line.share.space_days > 0 {
          <Slip line={line} bill={bill} month={month} standing={standing}/>
        }
      }
    </div>
  </section>
}

view Slip(line: Line, bill: Bill, month: YearMonth, standing: Standing) {
  <article class="slip" data-tenant={color_of(line.holder)}>
    <h4>{line.holder.tenant.name}</h4>
    <p>"Cooler rent, {month_and_year(month)}"</p>
    match standing {
      :estimate => <p class="standing">"Estimate"</p>
      :finished => {}
      :closed(on) => <p class="standing">"Closed on {locale.date(on, :long)}"</p>
    }
    <strong>{dollars(bill.charge_of(line))}</strong>
    <p>
      "{line.share.space_days.with_commas()} of {bill.space_days.with_commas()} space-days, on a rent of {dollars(bill.rent)}"
    </p>
    if bill.added_to(line) > 0 {
      <p class="raised">
        "A share of {dollars(line.share.charge)}, plus {dollars(bill.added_to(line))} toward the minimum charge of {dollars(bill.minimum)}"
      </p>
    }
    <ul class="runs">
      for run in line.runs key run.first { <li>{describe_run(month, run)}</li> }
    </ul>
    if standing is :estimate { <RentedNow line={line}/> }
  </article>
}

fn describe_run(month: YearMonth, run: Run) -> Text {
  days = if run.first == run.last { "{run.first}" } else { "{run.first} to {run.last}" }
  "{locale.month_name(month.month)} {days}: {run.spaces.with_noun("space", "spaces")}"
}

view RentedNow(line: Line) {
  // A removed tenant's id may be someone else's by now.
  if line.holder.is_removed { return }

  rented = kitchen.cooler.spaces.filter(space => space.tenant() == line.holder.tenant.id)

  if rented.is_empty() { return }

  <p>"Rented now"</p>
  <ul class="codes">
    for code in rented.map(space => space.place.code()).sorted() { <li>{code}</li> }
  </ul>
}
