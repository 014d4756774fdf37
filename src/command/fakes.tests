// A fake shop and a fake processor for the command to read, and records that several files' tests
// give them.
import json
import time
import server/scenarios { FakeResponse, PeerRequest, Peers }
import ../period { Span }
import ../reconcile { Input }
import ../records { Order, Payment }
import ../samples { charge, day, in_currency, listed_orders, listed_payments, on, order, refund }

with Peers = Fakes()

// `broken` has a service and the position from which its pages fail. `first_replies` are what each
// service says before it lists anything.
pub shared type Fakes {
  orders: List<Order> = [],
  payments: List<Payment> = [],
  broken: (Text, Int)? = none,
  first_replies: Map<Text, List<FakeResponse>> = Map(),
}

// They begin with nothing to list.
pub fn Fakes.new() -> Fakes { Fakes {} }

pub Fakes is Peers {
  fn respond(edit self, request: PeerRequest) -> FakeResponse {
    if request.peer == "stranger" {
      expect request.header("authorization") is none
      return FakeResponse { status: 404 }
    }

    expect request.header("authorization") == "Bearer {request.peer}-token"
    expect request.route == ["GET", if request.peer == "shop" { "orders" } else { "payments" }]

    if @first_replies.get_or_insert(request.peer, []).pop() is some(reply) { return reply }

    window = Span { start: moment_at(request, "from"), end: moment_at(request, "to") }
    items = if request.peer == "shop" {
      listed_orders(@orders, window).map(sale => json.encode(sale))
    } else {
      listed_payments(@payments, window).map(payment => json.encode(payment))
    }

    first = (request.query.get("cursor") else "0").to_int() else panic("the cursor is ours")
    if @broken is some((peer, from)) and peer == request.peer and first >= from {
      return FakeResponse { status: 500 }
    }

    page = json.object()
      .raw_list("items", items[first..].first_items(2))
      .put("has_more", first + 2 < items.size)
      .put("next_cursor", "{first + 2}")
    FakeResponse { body: page.finish() }
  }
}

fn moment_at(request: PeerRequest, name: Str) -> Moment {
  time.parse(request.query.get(name) else "") else panic("{name} should be a time")
}

pub fn Fakes.add(edit self, take sale: Order) { @orders.push(sale) }
pub fn Fakes.add_payment(edit self, take payment: Payment) { @payments.push(payment) }
pub fn Fakes.break_from(edit self, peer: Str, position: Int) { @broken = (peer, position) }

pub fn Fakes.reply_first(edit self, peer: Str, take reply: FakeResponse) {
  @first_replies.get_or_insert(peer, []).push(reply)
}

pub fn Fakes.load(edit self, month: Input, code: Str, left_out_code: Str) {
  @orders = month.orders.map(sale => Order { ..sale, currency: code })
  @payments = month.payments.map(payment => in_currency(code, payment))
    + month.left_out.payments.map(payment => in_currency(left_out_code, payment))
}

pub fn page_with(record: Str, has_more: Bool = false) -> FakeResponse {
  page = json.object().raw_list("items", [record]).put("has_more", has_more).put("next_cursor", "1")
  FakeResponse { body: page.finish() }
}

pub fn fail_after(peer: Str, record: Str) {
  Peers.reply_first(peer, page_with(record, has_more: true))
  Peers.break_from(peer, 1)
}

// ## Records

// Every order here is paid, and it takes both margins to see that.
pub fn add_paid_january() {
  Peers.add(order("A", day(0), 1000))
  Peers.add(order("B", day(5), 2000, [(day(9), 500)]))
  Peers.add(order("C", day(31) + 11h, 4000))
  Peers.add_payment(charge("a", day(1), 1000, "A", fee: 30))
  Peers.add_payment(charge("b1", day(5), 1200))
  Peers.add_payment(charge("b2", day(5), 800))
  Peers.add_payment(refund("b3", day(10), 500, of: "b1"))
  Peers.add_payment(charge("c", day(32) - 11h, 4000, "C"))
}

pub const paid_bridge: List<Text> = [
  "Shop's sales less refunds 55.00",
  "Fees",
  "Fees on payments (1) -0.30",
  "Ordinary lag",
  "Sold this month, paid after it (1) -40.00",
  "Paid this month, sold before it (1) 10.00",
  "Processor's charges less refunds and fees 24.70",
]

pub fn add_paid_order() {
  Peers.add(order("A", on("11-10 12:00"), 1000))
  Peers.add_payment(charge("a", on("11-10 12:00"), 1000))
}

pub fn add_sale_of_ten(id: Str = "1002", at: Str = "11-10 12:00") {
  Peers.add(order(id, on(at), 1000))
}

pub fn add_charge_of_ten(id: Str, at: Str, reference: Str) {
  Peers.add_payment(charge(id, on(at), 1000, reference))
}

pub fn add_order_refunded_in_euros() {
  Peers.add(order("B", on("11-11 12:00"), 2000, [(on("11-12 12:00"), 2000)]))
  Peers.add_payment(in_currency("EUR", charge("b", on("11-11 12:00"), 1850, "B")))
  Peers.add_payment(in_currency("EUR", refund("r", on("11-12 12:00"), 1850, of: "b")))
}
