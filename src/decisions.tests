import ./samples { amount_of, cents_of }

const top = "month,action,order,payment,amount,note\n"
const november = YearMonth { year: 2026, month: 11 }

fn in_dollars(file: [u8]) -> List<Decision> { parse(file, :hundredth) }

fn lines_at_fault(file: [u8]) -> List<Int> {
  _ = in_dollars(file) catch e { return e.faults.map(fault => Int(fault.line)) }
  []
}

test "each action fills its own columns" {
  rows = in_dollars(
    top + """
      2026-11,match,1002,ch_7,,Customer's receipt
      2026-11,stray,,ch_8,,
      2026-11,accept-sale,1003,,30.00,Paid in cash
      2026-11,accept-refund,1004,,12.5,Store credit
      2026-11,accept-payment,,ch_8,45,Market stall
      """
  )
  expect rows.all(row => row.month == november)
  expect rows.map(
    row => "{row.line}|{row.action.name}|{row.order}|{row.payment}|{cents_of(row)}|{row.note}"
  )
    == [
      "2|match_payment|1002|ch_7|0|Customer's receipt",
      "3|stray||ch_8|0|",
      "4|accept_sale|1003||3000|Paid in cash",
      "5|accept_refund|1004||1250|Store credit",
      "6|accept_payment||ch_8|4500|Market stall",
    ]
}

test "a file is read as a spreadsheet saves it, and a row has the line on which it begins" {
  lines = [
    "\u{feff}month,action,order,payment,amount,note",
    `2026-11,stray,,x,,"Cash, at the ""Elm"" stall"`,
    ",,,,,",
    "",
    "2026-11,stray,,y,,\"One\nand two\"",
    " ,",
    `"2026-11","stray","","z","",""`,
  ]
  expect in_dollars(lines.join("\r\n") + each("", "\r\n")).map(row => "{row.line} {row.note}")
    == [`2 Cash, at the "Elm" stall`, "5 One\nand two", "8 "]
}

test "ids are taken exactly as written" {
  rows = in_dollars("{top}2026-11,match, 007 ,x,,\n2026-11,stray,,X,,\n2026-11,stray,,x ,,")
  expect rows[0].order == " 007 " and rows.map(row => row.payment) == ["x", "X", "x "]
}

test "a file needs just this header" {
  expect in_dollars(top).is_empty()
  wrong = each(
    "",
    "2026-11,stray,,x,,\n",
    "month,action,payment,order,amount,note\n",
    "month,action,order,payment,amount\n",
    "month,action,order,payment,amount,note,who\n",
    "month;action;order;payment;amount;note\n",
    "month,\"action\n",
  )
  expect lines_at_fault(wrong) == [1]
}

test "a header that's right isn't blamed for its line ending" {
  expect in_dollars(top.replace("\n", "\r") + "2026-11,stray,,x,,\r") fails BadFile {
    faults: [Fault { line: 1, why: "{csv.ErrorKind.bare_cr.message()}" }],
  }
}

test "a malformed row is refused" {
  row = each(
    "2026-11,mach,A,x,,",
    "2026-11,Match,A,x,,",
    "2026-11,,A,x,,",
    "2026-13,match,A,x,,",
    "2026-11-01,match,A,x,,",
    ",match,A,x,,",
    ",,,,,A note",
    "2026-11,match,A,x,",
    "2026-11,match,A,x,,Cash, at the stall",
    "2026-11,match,A,x,,\"Cash",
    "2026-11,match,A,x,,The \"Elm\" stall",
    "2026-11,accept-sale,A,,10,",
    "2026-11,accept-refund,A,,10, ",
    "2026-11,accept-payment,,x,10,",
  )
  expect lines_at_fault("{top}{row}\n2026-11,stray,,y,,\n") == [2]
}

test "an action with a column too many or too few is refused" {
  (word, shape) = each(
    ("match", "A,x,"),
    ("stray", ",x,"),
    ("accept-sale", "A,,10"),
    ("accept-refund", "A,,10"),
    ("accept-payment", ",x,10"),
  )
  filled = "{each("", "A")},{each("", "x")},{each("", "10")}"
  expect lines_at_fault("{top}2026-11,{word},{filled},Why").is_empty() == (filled == shape)
}

test "an amount is positive, with two decimals at most" {
  amount = each(
    "10.005",
    "10.000",
    "0",
    "0.00",
    "-5",
    "+5",
    "1e2",
    "1,200",
    "12,5",
    " 5",
    "$5",
    ".5",
    "5.",
    "1.2.3",
    "99999999999999999999",
  )
  expect lines_at_fault("{top}2026-11,accept-sale,A,,\"{amount}\",Why") == [2]
}

test "an amount is read to the cent" (whole: u32, part: u8) {
  cents = Int(whole) * 100 + part % 100
  file = "{top}2026-11,accept-sale,A,,{whole}.{Int(part % 100).zero_pad(2)},Why"
  if cents > 0 {
    expect in_dollars(file)[0].amount == amount_of(cents)
  } else {
    expect lines_at_fault(file) == [2]
  }
}

test "a third decimal is only read for a currency that has three, and a fourth never" {
  (unit, amount) = (each(Unit.all), each("5.00", "5.000", "5.125", "5.0000", "0.000"))
  is_read = amount == "5.00" or (unit is :thousandth and amount is "5.000" | "5.125")
  file = "{top}2026-11,accept-sale,A,,{amount},Why"
  if is_read {
    expect parse(file, unit)[0].amount.format(:thousandth) == amount.pad_end(5, '0')
  } else {
    expect parse(file, unit) fails BadFile { .. }
  }
}

test "a payment is only decided once, in all months together" {
  (first, second) = (each("match,A", "stray,"), each("match,A", "match,B", "stray,"))
  month = each("2026-10", "2026-11")
  expect lines_at_fault("{top}2026-11,{first},x,,\n{month},{second},x,,") == [3]
}

test "a thing is only accepted once for a month" {
  things = ["accept-sale,A,", "accept-sale,B,", "accept-refund,A,", "accept-payment,,A"]
  (first, second, month) = (each(0..4), each(0..4), each("2026-10", "2026-11"))
  faults = lines_at_fault("{top}2026-11,{things[first]},1,Why\n{month},{things[second]},2,Why")
  expect faults == if first == second and month == "2026-11" { [3] } else { [] }
}

test "every line at fault is named" {
  expect lines_at_fault("{top}a\n2026-11,stray,,x,,\n2026-11,stray,,x,,\n\n\"b") == [2, 4, 6]
  expect lines_at_fault(concat([top, "\n2026-11,stray,,x,,Caf", [0xe9], "\n"])) == [3]
}

test "any file is either read or refused with a line" (start: Bool, rest: List<u8>) {
  _ = in_dollars(concat([if start { top } else { "" }, rest])) catch e {
    expect not e.faults.is_empty()
    return
  }
}
