import tzdata
import ./samples { january }

fn moment(text: Str) -> Moment { time.parse(text) else panic("that's a time") }

test "a month has its first instant, and not the next month's" {
  month = january().own.month
  expect month.has(moment("2027-01-01T00:00:00Z")) and month.has(moment("2027-01-31T23:59:59.999Z"))
  expect not month.has(moment("2026-12-31T23:59:59.999Z"))
  expect not month.has(moment("2027-02-01T00:00:00Z"))
}

test "the month and its margins follow local clocks" {
  new_york = tzdata.load("America/New_York") else panic("that's a zone")
  march = of_month(time.YearMonth { year: 2027, month: 3 }, new_york, 7, 3) else panic("in range")
  expect march.own.month.start == moment("2027-03-01T05:00:00Z")
  expect march.own.month.end == moment("2027-04-01T04:00:00Z")
  expect march.own.margins.start == moment("2027-02-22T05:00:00Z")
  expect march.own.margins.end == moment("2027-04-08T04:00:00Z")
}

test "a change of clocks doesn't make a margin shorter than twice the lag" {
  (name, number) = each(("Europe/Berlin", 4), ("America/Santiago", 8))
  local = tzdata.load(name) else panic("that's a zone")
  dates = of_month(time.YearMonth { year: 2027, month: number }, local, 6, 3) else panic("in range")
  expect dates.own.month.start - dates.own.margins.start == 144h
  expect dates.own.margins.end - dates.own.month.end == 144h
}

test "a month at the end of the calendar is refused" {
  expect of_month(time.YearMonth { year: 9999, month: 12 }, Zone.new_utc(), 7, 3) is none
}

test "a month knows what each month in its window reads" {
  (margin, numbers) = each((7, "5 7"), (26, "4 5 7 8"), (60, "3 4 5 7 8 9"))
  periods = List.filled_by(12, at => {
    of_month(time.YearMonth { year: 2027, month: at + 1 }, Zone.new_utc(), margin, 3)
      else panic("in range")
  })

  neighbors = periods[5].neighbors
  expect neighbors.map(other => "{time.date(other.month.start).month}").join(" ") == numbers
  for other in neighbors {
    expect other == periods[time.date(other.month.start).month - 1].own
  }

  half = neighbors.size / 2
  expect periods[5].earlier_months() == neighbors[..half]
  expect periods[5].later_months() == neighbors[half..]
}
