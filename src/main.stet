// reconcile MONTH [options]
//
// SHOP_URL and PROCESSOR_URL say where the two services are, and SHOP_TOKEN and PROCESSOR_TOKEN are
// their tokens.
import cli
import io
import system
import time
import tzdata
import web
import ./decisions { Decision }
import ./money { Currency }
import ./period { Days, Period }
import ./reasons { Evidence }
import ./reconcile { Input, Reconciliation }
import ./records { LeftOut }
import ./report
import ./services { Listings, Services }

// Both services are only ever read.
claim never uses network except [web.Client.get_json]

// So is the decisions file.
claim never uses files except [files.read]

// Explains why a shop's sales for a month differ from what its payment processor reports.
data Options {
  month: time.YearMonth,  // such as 2027-01
  zone: Text = "UTC",     // the time zone of the books, such as America/New_York
  lag: Days = 3,          // how long one side may ordinarily take to follow the other
  margin: Days = 7,       // how far to look for a match on either side of the month
  currency: Text?,        // leave out records in any other currency
  decisions: cli.File?,   // a CSV file of your matches, stray payments and accepted leftovers
} where margin >= 2 * lag, "--margin has to be at least twice --lag, or a tie could go unseen"

Options is cli.Cli {
  month as "MONTH",
  zone as "--zone NAME",
  lag as "--lag DAYS",
  margin as "--margin DAYS",
  currency as "--currency CODE",
  decisions as "--decisions FILE"
}

table Exit     | code: u8 {
  explained    | 0
  needs_person | 1
  bad_usage    | 2
  cut_short    | 3
  no_report    | 4
  not_final    | 5
}

type Stop { exit: Exit, message: Text }

fn stop(exit: Exit, message: Str) -> Stop { Stop { exit, message } }

// What the options and the settings come to, once they're known to be good.
data Setup { period: Period, apis: Services, decided: List<Decision>, settings: report.Settings }

fn main() -> u8 {
  options = cli.read<Options>("reconcile") catch e { return cli.report(e) }
  exit = run(options) catch e {
    return io.report(e.exit.code, "reconcile: {system.unquoted_line(e.message)}")
  }

  exit.code
}

fn run(options: Options) -> Exit {
  // The report on a listing that was cut short calls nothing unpaid.
  claim before report.sections(shown, _, _) {
    last Services.read returned listed
      and (listed.is_whole() or every line in shown.lines {
        line.reason is not :unpaid and line.reason.category is not :mismatch
      })
  }

  // The month only passes as explained if both listings are whole, and no line or row needs a
  // person.
  claim if succeeds and result is :explained {
    (last Services.read returned listed and listed.is_whole())
      and (last reconcile.run returned explained and not explained.needs_person())
  }

  // Nor does it pass before it's over, or while a record in it is waiting for its other side.
  claim if succeeds and result is :explained {
    last reconcile.run(given) returned explained
      and given.evidence.read_at >= given.period.own.month.end
      and explained.books.is_answered(explained.review.accepted)
  }

  setup = set_up(options)
  listings = read_listings(setup)
  warnings = listings.warnings()
  currency = choose_currency(listings, options.currency)
  input = input_of(listings, currency, setup.period, take setup.decided)
  outcome = reconcile.run(input)
  heading = report.heading(outcome, input, warnings, setup.settings)
  print(heading + report.sections(outcome, setup.settings.local, setup.settings.has_decisions))
  exit_for(outcome, warnings)
}

fn set_up(options: Options) -> Setup {
  claim if succeeds { decisions.are_distinct(result.decided) }

  Options { month, zone, lag, margin, .. } = options
  local = tzdata.load(zone) else fail stop(:bad_usage, "--zone isn't a known time zone")
  dates = period.of_month(month, local, margin, lag)
    else fail stop(:bad_usage, "the month's margins are outside the calendar")
  apis = services.from_env() catch e { fail stop(:bad_usage, "{e}") }
  decided = read_decisions(options)
  has_decisions = options.decisions is not none
  settings = report.Settings { zone, local, margin, lag, has_decisions }
  Setup { period: dates, apis, decided, settings }
}

// The file is checked before a service is asked, so only --currency can allow it a third decimal.
fn read_decisions(options: Options) -> List<Decision> {
  claim if succeeds { decisions.are_distinct(result) }

  file = options.decisions else return []
  contents = io.read(file.path()) catch e {
    fail stop(:bad_usage, "the decisions can't be read: {e}")
  }

  decisions.parse(contents, money.unit_of(options.currency else "")) catch e {
    for fault in e.faults {
      Log.line("reconcile: line {fault.line}: {system.unquoted_line(fault.why)}")
    }

    fail stop(:bad_usage, "{file} is refused, so there's no report")
  }
}

fn read_listings(setup: Setup) -> Listings {
  listings = setup.apis.read(setup.period.own.window)
  if listings.orders.page_count == 0 or listings.payments.page_count == 0 {
    fail stop(:no_report, listings.warnings().join("; "))
  }

  listings
}

// A month with no records still has the decimals of --currency.
fn choose_currency(listings: Listings, chosen: Text?) -> Currency {
  code = choose_code(listings.currencies(), chosen, listings.warnings().is_empty())
  Currency { code, unit: money.unit_of(code else chosen else "") }
}

// Returns none if there are no records. A mistyped code is refused, since it would leave nothing,
// and nothing reconciles perfectly. But only whole listings can show that a code is mistyped.
fn choose_code(listed: [Text], chosen: Text?, is_whole: Bool) -> Text? {
  if listed.is_empty() { return none }
  if chosen is some(code) and (listed.has(code.upper_ascii()) or not is_whole) {
    return code.upper_ascii()
  }

  if chosen is none and listed is [only] { return only }
  fail stop(:bad_usage, "choose one of the listed currencies with --currency: {listed.join(", ")}")
}

fn input_of(
  take listings: Listings,
  currency: Currency,
  dates: Period,
  take decided: List<Decision>,
) -> Input {
  claim result.evidence.is_complete == (old listings).is_whole()

  evidence = Evidence { is_complete: listings.warnings().is_empty(), read_at: listings.read_at }
  left_out = if currency.code is some(code) { listings.keep_currency(code) } else { LeftOut {} }
  Input {
    period: dates,
    currency,
    orders: take listings.orders.records,
    payments: take listings.payments.records,
    left_out,
    decided,
    evidence,
  }
}

fn print(text: Str) {
  io.write_stdout(text) catch e { fail stop(:no_report, "the report was lost: {e}") }
}

// A partial report ends with its warnings on standard error too.
fn exit_for(outcome: Reconciliation, warnings: [Text]) -> Exit {
  if not warnings.is_empty() { fail stop(:cut_short, warnings.join("; ")) }
  if outcome.needs_person() { return :needs_person }
  if outcome.is_final { :explained } else { :not_final }
}
