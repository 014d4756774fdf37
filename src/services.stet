// The shop and the processor, and what they list.
import tasks
import web
import ./listing { Listing }
import ./period { Span }
import ./records { LeftOut, Order, Payment }

pub type Services { shop: web.Client, processor: web.Client }

pub data Listings {
  orders: Listing<Order>,
  payments: Listing<Payment>,
  read_at: Moment,  // when the reading began
}

pub fn from_env() -> Services {
  Services {
    shop: patient(web.from_env(url: "SHOP_URL", bearer: "SHOP_TOKEN")),
    processor: patient(web.from_env(url: "PROCESSOR_URL", bearer: "PROCESSOR_TOKEN")),
  }
}

// Reading changes nothing, and one lost page spoils a whole listing, so a 500 is retried too.
fn patient(take api: web.Client) -> web.Client {
  retry = web.Retry {
    max_attempts: 5,
    statuses: [429, 500, 502, 503, 504],
    first_delay: 500ms,
    time_limit: 5m,
  }

  web.Client { ..api, timeout: 30s, retry }
}

pub fn Services.read(self, window: Span) -> Listings {
  read_at = Clock.now()
  (orders, payments) = tasks.all(
    () => listing.read<Order>(@shop, "/orders", window, order => order.id),
    () => listing.read<Payment>(@processor, "/payments", window, payment => payment.id),
  )
  Listings { orders, payments, read_at }
}

pub spec fn Listings.is_whole(self) -> Bool {
  @orders.cut_short is none and @payments.cut_short is none
}

// Returns a sentence for each listing that was cut short.
pub fn Listings.warnings(self) -> List<Text> {
  claim result.is_empty() == (@orders.cut_short is none and @payments.cut_short is none)

  var warnings = List<Text>()
  if @orders.cut_short is some(why) { warnings.push("the order listing was cut short: {why}") }
  if @payments.cut_short is some(why) { warnings.push("the payment listing was cut short: {why}") }
  warnings
}

// Returns each currency that either service uses, in capitals.
pub fn Listings.currencies(self) -> List<Text> {
  codes = @orders.records.map(order => order.currency.upper_ascii())
    + @payments.records.map(payment => payment.currency.upper_ascii())
  Set.of(codes).keys().sorted()
}

// Takes out the records that are in any other currency, and returns them.
pub fn Listings.keep_currency(edit self, code: Str) -> LeftOut {
  left_out = LeftOut {
    orders: @orders.records.filter(order => not order.currency.equals_no_case_ascii(code)),
    payments: @payments.records.filter(payment => not payment.currency.equals_no_case_ascii(code)),
  }

  @orders.records.retain(order => order.currency.equals_no_case_ascii(code))
  @payments.records.retain(payment => payment.currency.equals_no_case_ascii(code))
  left_out
}
