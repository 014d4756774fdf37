// Finds the payments that could be parts of one amount.
import ./records { Cents }

// With more parts than this, a few stray payments would add up to almost any amount by chance.
const max_parts = 3

// Returns each amount that's in some choice of two or three of `amounts` that adds up to `total`.
pub fn usable_amounts(amounts: [Cents], total: Cents) -> Set<Int> {
  var sorted = List<Cents>()
  for amount in amounts.filter(amount => 0 < amount < total).sorted() {
    // Further copies of an amount add no new choice.
    if sorted.size < max_parts or sorted[sorted.size - max_parts] != amount { sorted.push(amount) }
  }

  var usable = Set<Int>()
  _ = add_pairs(edit usable, sorted, total)
  for at, smallest in sorted {
    if smallest * max_parts > total { break }
    if add_pairs(edit usable, sorted[at + 1..], total - smallest) { usable.add(smallest) }
  }

  usable
}

// Adds both amounts of each pair that adds up to `total`, and returns whether there was one.
fn add_pairs(edit usable: Set<Int>, sorted: [Cents], total: Int) -> Bool {
  var low = 0, high = sorted.size - 1, has_pair = false
  while low < high {
    sum = sorted[low] + sorted[high]
    if sum == total {
      usable.add(sorted[low])
      usable.add(sorted[high])
      has_pair = true
    }

    if sum <= total { low += 1 } else { high -= 1 }
  }

  has_pair
}
