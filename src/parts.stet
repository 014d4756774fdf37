// Finds the payments that could be parts of one amount.
import ./records { Cents }

// With more parts than this, a few stray payments would add up to almost any amount by chance.
const max_parts = 3

// Amounts to choose parts from, in rising order.
pub type Choices { amounts: List<Cents> }

pub fn Choices.new(rising: [Cents]) -> Choices {
  var amounts = List<Cents>()
  for amount in rising {
    // Further copies of an amount add no new choice.
    is_spare = amounts.size >= max_parts and amounts[amounts.size - max_parts] == amount
    if amount > 0 and not is_spare { amounts.push(amount) }
  }

  Choices { amounts }
}

// Whether `part`, which is one of the amounts, makes `total` with one or two of the others. It
// stops at the first way, so it's quickest when there are many.
pub fn Choices.completes(self, part: Cents, total: Cents) -> Bool {
  if part == 0 { return false }
  rest = total - part
  taken = @amounts.partition_point(amount => amount < part)

  var low = 0, high = @amounts.partition_point(amount => amount <= rest) - 1
  if high >= 0 and high != taken and @amounts[high] == rest { return true }
  while low < high {
    sum = @amounts[low] + @amounts[high]
    if sum != rest {
      if sum < rest { low += 1 } else { high -= 1 }
    } else if low == taken {
      low += 1
    } else if high == taken {
      high -= 1
    } else {
      return true
    }
  }

  false
}
