// The month that's being reconciled, and the time around it that's read too.
import time
import zone { Zone }

pub type Days = Int where 0 <= it <= 3660

// From `start` up to, but not including, `end`.
pub data Span { start: Moment, end: Moment }

pub fn Span.has(self, moment: Moment) -> Bool { @start <= moment < @end }

fn Span.overlaps(self, other: Span) -> Bool { @start < other.end and other.start < @end }

// Returns `cents` if they moved during this span, and otherwise nothing.
pub fn Span.counted(self, moment: Moment, cents: Int) -> Int {
  if @has(moment) { cents } else { 0 }
}

// What one month's report reads.
pub data Spans {
  month: Span,
  margins: Span,  // the month with its margins
  window: Span,   // all that's read, which goes twice the lag beyond the margins
} where window.start <= margins.start <= month.start and month.end <= margins.end <= window.end

pub data Period {
  name: time.YearMonth,
  own: Spans,
  lag: Duration,           // how long one side may ordinarily take to follow the other
  neighbors: List<Spans>,  // of each other month that the window takes in even a part of, in order
}

const shortest_month = 24h * 28

// Returns none if a margin would leave the calendar.
pub fn of_month(month: time.YearMonth, local: Zone, margin: Days, lag: Days) -> Period? {
  // The two orders in a tie can be twice the lag apart, and both have to be read.
  claim if result is some(dates) {
    dates.own.margins.start <= dates.own.month.start - 48h * lag
      and dates.own.margins.end >= dates.own.month.end + 48h * lag
  }

  // A match that touches the month is read whole, and so is any rival that wants one of its parts.
  claim if result is some(dates) {
    every first_part: Moment, sale: Moment, shared_part: Moment, rival: Moment, last_part: Moment {
      if (dates.own.month.has(first_part) or dates.own.month.has(sale))
          and gap(first_part, sale) <= dates.lag
          and gap(sale, shared_part) <= dates.lag
          and gap(shared_part, rival) <= dates.lag
          and gap(rival, last_part) <= dates.lag {
        every at in [first_part, sale, shared_part, rival, last_part] { dates.own.window.has(at) }
      }
    }
  }

  // Whatever ordinarily answers a record in the month or a margin is read too.
  claim if result is some(dates) {
    dates.own.window.start <= dates.own.margins.start - 24h * lag
      and dates.own.window.end >= dates.own.margins.end + 24h * lag
  }

  own = try spans_of(month, local, margin, lag)

  // The window can't take in more months than this on a side. Those that it misses are dropped.
  months = (own.window.end - own.month.end).ms() / shortest_month.ms() + 1
  neighbors = List
    .filled_by(2 * months + 1, at => at - months)
    .filter_map(offset => spans_of(try month.plus_months(offset), local, margin, lag))
    .filter(other => other.month != own.month and other.month.overlaps(own.window))
  Period { name: month, own, lag: 24h * lag, neighbors }
}

fn spans_of(month: time.YearMonth, local: Zone, margin: Days, lag: Days) -> Spans? {
  first = month.first_day()
  next = try month.last_day().plus_days(1)
  span = Span { start: local.start_of_day(first), end: local.start_of_day(next) }

  // A margin of local days is an hour short when the clocks go forward.
  margins = Span {
    start: min(local.start_of_day(try first.plus_days(-margin)), span.start - 48h * lag),
    end: max(local.start_of_day(try next.plus_days(margin)), span.end + 48h * lag),
  }

  window = Span { start: margins.start - 48h * lag, end: margins.end + 48h * lag }
  Spans { month: span, margins, window }
}

pub fn Period.earlier_months(self) -> [Spans] { @neighbors[..@earlier_count()] }
pub fn Period.later_months(self) -> [Spans] { @neighbors[@earlier_count()..] }

fn Period.earlier_count(self) -> Size {
  @neighbors.partition_point(other => other.month.end <= @own.month.start)
}

pub fn gap(a: Moment, b: Moment) -> Duration {
  if a < b { b - a } else { a - b }
}
