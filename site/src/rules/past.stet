// The days that have been written down. Those after them go by the shelves as they are now, so
// nothing has to be written while the shelves stay the same, or while the page is shut.
import json { Json }
import time { Date, YearMonth }
import ./census { Census }
import ./rent { Days }

// A run of like days. It begins where the span before it ends, and stops short of `until`.
pub data Span { until: Date, census: Census }

pub type Past { pub readonly spans: List<Span> }
  claim every at in 1..@spans.size { @spans[at - 1].until < @spans[at].until }

pub Past is Json

pub fn Past.new() -> Past { Past { spans: [] } }

// The first day that hasn't been written down, unless none has.
pub fn Past.end(self) -> Date? { @spans.last()?.until }

pub fn Past.on(self, day: Date) -> Census? {
  claim (result is not none) == (@end() is some(end) and day < end)

  @spans.first_where(span => day < span.until)?.census
}

// `later` is the census of any day that hasn't been written down.
pub fn Past.days_of(self, month: YearMonth, later: Census) -> Days {
  claim result.size == time.days_in_month(month.year, month.month)
  claim every at, census in result {
    census == (@on(Date { year: month.year, month: month.month, day: at + 1 }) else later)
  }

  List.filled_by(
    time.days_in_month(month.year, month.month),
    at => @on(Date { year: month.year, month: month.month, day: at + 1 }) else later,
  )
}

// Gives this census to each day before `until` that has none yet.
pub fn Past.extend(edit self, until: Date, census: Census) {
  claim every day: Date {
    @on(day)
      == if (old self).on(day) is none and day < until { some(census) } else { (old self).on(day) }
  }

  claim @end() == if (old self).end() is some(end) and until < end { end } else { until }
  claim every span in @spans { span.census == census or (old @spans).has(span) }

  if @spans.last() is some(last) {
    if until <= last.until { return }
    if last.census == census { _ = @spans.pop() }
  }

  @spans.push(Span { until, census })
}

// Changes a day that has been written down.
pub fn Past.rewrite(edit self, day: Date, census: Census) {
  require @end() is some(end) and day < end
  claim every other: Date {
    @on(other) == if other == day { some(census) } else { (old self).on(other) }
  }

  claim @end() == (old self).end()
  claim has_no_new_census(@spans, old @spans, census)

  // The days before this one are copied first, and those after it last.
  var rewritten = Past()
  for at, span in @spans {
    invariant has_no_new_census(rewritten.spans, @spans, census)
    invariant rewritten.end() is not some(end) or end <= day
    invariant every other: Date {
      rewritten.on(other)
        == if other < day and is_before_span(other, @spans, at) { @on(other) } else { none }
    }

    rewritten.extend(if span.until < day { span.until } else { day }, span.census)
  }

  rewritten.extend(day_after(day), census)
  for at, span in @spans {
    invariant rewritten.end()
      == if at > 0 and day < @spans[at - 1].until { @spans[at - 1].until } else { day_after(day) }
    invariant every other: Date {
      if other == day {
        rewritten.on(other) == census
      } else if other < day or is_before_span(other, @spans, at) {
        rewritten.on(other) == @on(other)
      }
    }

    rewritten.extend(span.until, span.census)
  }

  self = rewritten
}

spec fn is_before_span(day: Date, spans: [Span], at: Int) -> Bool {
  0 < at <= spans.size and day < spans[at - 1].until
}

pub spec fn has_no_new_census(spans: [Span], before: [Span], except: Census) -> Bool {
  every span in spans {
    span.census == except or any was in before { was.census == span.census }
  }
}

fn day_after(day: Date) -> Date {
  claim every other: Date { (other < result) == (other <= day) }

  if day.day < time.days_in_month(day.year, day.month) { return Date { ..day, day: day.day + 1 } }
  if day.month < 12 { return Date { year: day.year, month: day.month + 1, day: 1 } }
  Date { year: day.year + 1, month: 1, day: 1 }
}
