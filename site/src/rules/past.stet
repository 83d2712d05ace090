// The days that have been written down. Those after them go by the shelves as they are now, so
// nothing has to be written while the shelves stay the same, or while the page is shut.
import json { Json }
import time { Date, YearMonth }
import ./census { Census }
import ./rent { Days }

// A run of like days. It begins where the span before it ends, and stops short of `until`.
pub data Span { until: Date, census: Census }

pub type Past { pub readonly spans: List<Span> }
  claim every at in 1..@spans.size { @spans[at - 1].until < @spans[at].until }

pub Past is Json

pub fn Past.new() -> Past { Past { spans: [] } }

// The first day that hasn't been written down, unless none has.
pub fn Past.end(self) -> Date? { @spans.last()?.until }

pub fn Past.on(self, day: Date) -> Census? { @spans.first_where(span => day < span.until)?.census }

// `later` is the census of any day that hasn't been written down.
pub fn Past.days_of(self, month: YearMonth, later: Census) -> Days {
  List.filled_by(
    time.days_in_month(month.year, month.month),
    at => @on(Date { year: month.year, month: month.month, day: at + 1 }) else later,
  )
}

// Gives this census to each day before `until` that has none yet.
pub fn Past.extend(edit self, until: Date, census: Census) {
  if @spans.last() is some(last) {
    if until <= last.until { return }
    if last.census == census { _ = @spans.pop() }
  }

  @spans.push(Span { until, census })
}

// Changes a day that has been written down.
pub fn Past.rewrite(edit self, day: Date, census: Census) {
  require @end() is some(end) and day < end

  var rewritten = Past()
  for span in @spans {
    rewritten.extend(if span.until < day { span.until } else { day }, span.census)
  }

  rewritten.extend(day_after(day), census)
  for span in @spans { rewritten.extend(span.until, span.census) }
  self = rewritten
}

fn day_after(day: Date) -> Date {
  if day.day < time.days_in_month(day.year, day.month) { return Date { ..day, day: day.day + 1 } }
  if day.month < 12 { return Date { year: day.year, month: day.month + 1, day: 1 } }
  Date { year: day.year + 1, month: 1, day: 1 }
}
