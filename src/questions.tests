import ./samples { day, january_books, order }

// An entry and a movement can have the same position, and aren't the same thing for that.
test "questions become one just if they share an entry or a movement, even by way of a third" {
  books = january_books(["A", "B", "C", "D"].map(id => order(id, day(5), 1000)), [])
  parts = [
    Question { entries: [2], movements: [3] },
    Question { entries: [3], movements: [2] },
    Question { entries: [0], movements: [1] },
    Question { entries: [2, 1], movements: [1] },
  ]
  expect merged(parts, books) == [
    Question { entries: [0, 1, 2], movements: [1, 3] },
    Question { entries: [3], movements: [2] },
  ]
}
