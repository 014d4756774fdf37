// The services count in a currency's smallest unit, and people read and write whole units.

// A currency's smallest unit, and how many of those make a whole one.
pub table Unit | places: Int | per_whole: Int {
  whole        | 0           | 1
  hundredth    | 2           | 100
  thousandth   | 3           | 1000
}

pub fn unit_of(currency: Str) -> Unit {
  match currency.upper_ascii() {
    "BIF" | "CLP" | "DJF" | "GNF" | "ISK" | "JPY" | "KMF" | "KRW" => :whole
    "PYG" | "RWF" | "UGX" | "VND" | "VUV" | "XAF" | "XOF" | "XPF" => :whole
    "BHD" | "IQD" | "JOD" | "KWD" | "LYD" | "OMR" | "TND" => :thousandth
    else => :hundredth
  }
}

// A report's currency. It has no code if neither service lists anything.
pub data Currency { code: Text?, unit: Unit }

type Hundredths = Decimal(2)
type Thousandths = Decimal(3)

pub fn Unit.format(self, count: Int) -> Text {
  match self {
    :whole => count.with_commas()
    :hundredth => Hundredths.units(count).text().with_commas()
    :thousandth => Thousandths.units(count).text().with_commas()
  }
}

type Fraction = Int where 0 <= it < 1000

// What a person wrote, which is read before the report's currency is known.
pub data Amount { whole: Int = 0, thousandths: Fraction = 0 }

// Returns none unless the text is digits, with or without a point and up to three more.
pub fn Amount.parse(text: Str) -> Amount? {
  (whole, decimals) = text.cut('.')
  if not is_digits(whole) { return none }
  if decimals is some(digits) and not (is_digits(digits) and digits.size <= 3) { return none }
  thousandths = try (decimals else "").pad_end(3, '0').to_int()
  Amount { whole: try whole.to_int(), thousandths }
}

fn is_digits(text: Str) -> Bool { text != "" and text.bytes.all(byte => byte.is_digit()) }

pub spec fn Amount.comes_to(self, count: Int, unit: Unit) -> Bool {
  @whole * 1000 + @thousandths == match unit {
    :whole => count * 1000
    :hundredth => count * 10
    :thousandth => count
  }
}

pub fn Amount.equals(self, count: Int, unit: Unit) -> Bool {
  claim result == @comes_to(count, unit)

  @whole == count.floor_div(unit.per_whole)
    and @thousandths * unit.per_whole == count.floor_mod(unit.per_whole) * 1000
}

// It has the unit's decimals, or more if those would round it.
pub fn Amount.format(self, unit: Unit) -> Text {
  needed = if @thousandths == 0 { 0 } else if @thousandths % 10 == 0 { 2 } else { 3 }
  places = max(unit.places, needed)
  whole = @whole.with_commas()
  if places == 0 { whole } else { "{whole}.{@thousandths.zero_pad(3)[..places]}" }
}
