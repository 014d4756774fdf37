test "each of the currencies without two decimals has its own, in capitals or not" {
  (codes, expected) = each(
    ("BIF CLP DJF GNF ISK JPY KMF KRW PYG RWF UGX VND VUV XAF XOF XPF jpy", "-1,234,567"),
    ("BHD IQD JOD KWD LYD OMR TND Kwd", "-1,234.567"),
    ("USD EUR HUF JP JPYX", "-12,345.67"),
  )
  for code in codes.words() { expect unit_of(code).format(-1_234_567) == expected }
}

expect Unit.hundredth.format(-5) == "-0.05" and Unit.thousandth.format(-5) == "-0.005"
expect Unit.all.map(unit => unit.format(0)) == ["0", "0.00", "0.000"]

test "a figure that the report shows reads back as just that count" (count: u32, unit: Unit) {
  shown = unit.format(count)
  amount = Amount.parse(shown.replace(",", "")) else panic("{shown} should be an amount")
  expect amount.format(unit) == shown
  for off in -1..=1 { expect amount.equals(Int(count) + off, unit) == (off == 0) }
}
