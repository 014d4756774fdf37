import ./samples { charge, day, order }

test "an order is read with its refunds" {
  text = """
    \{"id": "A", "placed_at": "2027-01-05T07:00:00-05:00", "total_cents": 900, "currency": "USD",
     "refunds": [\{"issued_at": "2027-01-06T12:00:00Z", "amount_cents": 100\}]\}
    """
  expect json.decode<Order>(text) == order("A", day(5), 900, [(day(6), 100)])
}

test "a payment with an unknown kind or an impossible amount is refused" {
  text = json.encode(charge("p", day(5), 900))
  expect json.try_decode<Payment>(text) == charge("p", day(5), 900)
  expect json.try_decode<Payment>(text.replace("charge", "payout")) is none
  expect json.try_decode<Payment>(text.replace("900", each("-1", "9.5", "100000000001"))) is none
}

test "a blank reference is no reference" {
  expect charge("p", day(5), 900, " A ").trimmed_reference() == "A"
  expect charge("p", day(5), 900, each("", "  ")).trimmed_reference() is none
}
