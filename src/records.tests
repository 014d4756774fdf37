import ./samples { charge, day, order }

test "an order is read with its refunds" {
  text = """
    \{"id": "A", "placed_at": "2027-01-05T07:00:00-05:00", "total_cents": 900, "currency": "USD",
     "refunds": [\{"issued_at": "2027-01-06T12:00:00Z", "amount_cents": 100\}]\}
    """
  expect json.decode<Order>(text) == order("A", day(5), 900, [(day(6), 100)])
}

test "a payment with an unknown kind or an impossible amount is refused" {
  text = json.encode(charge("p", day(5), 900))
  expect json.try_decode<Payment>(text) == charge("p", day(5), 900)
  expect json.try_decode<Payment>(text.replace("charge", "payout")) is none
  expect json.try_decode<Payment>(text.replace("900", each("-1", "9.5", "100000000001"))) is none
}

test "a blank reference is no reference" {
  expect charge("p", day(5), 900, " A ").trimmed_reference() == "A"
  expect charge("p", day(5), 900, each("", "  ")).trimmed_reference() is none
}

fn named(reference: Str, listed: [Str]) -> List<Text> {
  ids = Set.of(listed.map(id => "{id}"))
  charge("p", day(5), 900, reference).named_ids(ids).map(id => "{id}")
}

test "words end at spaces, commas and # signs, and lose the marks at their ends" {
  reference = each(
    "Order #1002",
    "a#1002#b",
    "mugs,1002,",
    "a\t1002\r\nb",
    "(1002).",
    ".:;()1002.:;()",
    "é 1002",
  )
  expect named(reference, ["1002", "1003"]) == ["1002"]
}

test "part of a word names no order" {
  reference = each(
    "10021",
    "01002",
    "INV-1002",
    "1002.50",
    "order:1002",
    "a;1002",
    "1002(b)",
    "[1002]",
    "1002!",
    "1002/1",
    "é1002",
    "Order\u{a0}1002",
    "10 02",
    "#",
    "().",
  )
  expect named(reference, ["1002"]) == []
}

test "a mark inside a word is kept, and so is its case" {
  expect named("Paid (a.b:7).", ["a", "a.b:7", "ab7", "A.B:7"]) == ["a.b:7"]
}

test "a reference that's an order's id names no other by a word" {
  id = each("#1002", "Order 1002", "1002.", "1002,1003")
  expect named(each("{id}", " {id} "), ["1002", "1003", id]) == [id]
}

test "an id that isn't one word is only named by a whole reference" {
  id = each("#1002", "A 1", "1002.")
  expect named("Order {id}", [id]) == []
}

test "each listed order among the words is named once" {
  expect named("1002 (order #1002), not 1009", ["1002", "1003"]) == ["1002"]
  expect named("Orders 1003, 1002, 1003", ["1002", "1003"]) == ["1003", "1002"]
}
