// The month that's being reconciled, and the time around it that's read too.
import time
import zone { Zone }

pub type Days = Int where 0 <= it <= 3660

// From `start` up to, but not including, `end`.
pub data Span { start: Moment, end: Moment }

pub fn Span.has(self, moment: Moment) -> Bool { @start <= moment < @end }

// Returns `cents` if they moved during this span, and otherwise nothing.
pub fn Span.counted(self, moment: Moment, cents: Int) -> Int {
  if @has(moment) { cents } else { 0 }
}

pub data Period {
  name: time.YearMonth,
  month: Span,
  margins: Span,  // the month with its margins
  window: Span,   // all that's read, which goes twice the lag beyond the margins
  lag: Duration,  // how long one side may ordinarily take to follow the other
} where window.start <= margins.start <= month.start and month.end <= margins.end <= window.end

// Returns none if a margin would leave the calendar.
pub fn of_month(month: time.YearMonth, local: Zone, margin: Days, lag: Days) -> Period? {
  // The two orders in a tie can be twice the lag apart, and both have to be read.
  claim if result is some(dates) {
    dates.margins.start <= dates.month.start - 48h * lag
      and dates.margins.end >= dates.month.end + 48h * lag
  }

  // A match that touches the month is read whole, and so is any rival that wants one of its parts.
  claim if result is some(dates) {
    every first_part: Moment, sale: Moment, shared_part: Moment, rival: Moment, last_part: Moment {
      if (dates.month.has(first_part) or dates.month.has(sale))
          and gap(first_part, sale) <= dates.lag
          and gap(sale, shared_part) <= dates.lag
          and gap(shared_part, rival) <= dates.lag
          and gap(rival, last_part) <= dates.lag {
        every at in [first_part, sale, shared_part, rival, last_part] { dates.window.has(at) }
      }
    }
  }

  // Whatever ordinarily answers a record in the month or a margin is read too.
  claim if result is some(dates) {
    dates.window.start <= dates.margins.start - 24h * lag
      and dates.window.end >= dates.margins.end + 24h * lag
  }

  first = month.first_day()
  next = try month.last_day().plus_days(1)
  span = Span { start: local.start_of_day(first), end: local.start_of_day(next) }

  // A margin of local days is an hour short when the clocks go forward.
  margins = Span {
    start: min(local.start_of_day(try first.plus_days(-margin)), span.start - 48h * lag),
    end: max(local.start_of_day(try next.plus_days(margin)), span.end + 48h * lag),
  }

  window = Span { start: margins.start - 48h * lag, end: margins.end + 48h * lag }
  Period { name: month, month: span, margins, window, lag: 24h * lag }
}

pub fn gap(a: Moment, b: Moment) -> Duration {
  if a < b { b - a } else { a - b }
}
