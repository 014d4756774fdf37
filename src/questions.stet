// What a person is asked: which of these sales, refunds and payments belong together, if any?
import graph { UnionFind }
import ./ledger { Ledger }

// Positions in a ledger of entries and movements that could belong together.
pub data Question { entries: List<Size> = [], movements: List<Size> = [] }

// All that's in some question.
pub data Asked { entries: Set<Size>, movements: Set<Size> }

pub fn Asked.new(questions: [Question]) -> Asked {
  claim every at: Size {
    result.entries.has(at) == any question in questions { question.entries.has(at) }
  }

  claim every at: Size {
    result.movements.has(at) == any question in questions { question.movements.has(at) }
  }

  Asked {
    entries: Set.of(questions.flat_map(question => question.entries)),
    movements: Set.of(questions.flat_map(question => question.movements)),
  }
}

pub spec fn asks(questions: [Question], entry: Size, movement: Size) -> Bool {
  any question in questions {
    question.entries.has(entry) and question.movements.has(movement)
  }
}

// No payment that a person has ruled on is in a question.
pub spec fn spares_rulings(questions: [Question], books: Ledger) -> Bool {
  every question in questions {
    every at in question.movements {
      at < books.movements.size and books.movements[at].ruling is none
    }
  }
}

pub spec fn is_within_one(part: Question, questions: [Question]) -> Bool {
  any whole in questions { is_within(part, whole) }
}

spec fn is_within(part: Question, whole: Question) -> Bool {
  (every at in part.entries { whole.entries.has(at) })
    and every at in part.movements { whole.movements.has(at) }
}

// Entries and movements are joined in one UnionFind, in which the entries come first.
pub fn node_of(movement: Size, books: Ledger) -> Size { books.entries.size + movement }

// Makes one question of all that share an entry or a movement.
pub fn merged(questions: [Question], books: Ledger) -> List<Question> {
  claim every question in questions { is_within_one(question, result) }
  claim if spares_rulings(questions, books) { spares_rulings(result, books) }

  var joined = UnionFind.new()
  for question in questions {
    first = question.entries[0]
    for at in question.entries { _ = joined.union(first, at) }
    for at in question.movements { _ = joined.union(first, node_of(at, books)) }
  }

  roots = joined.labels(books.entries.size)
  questions.group_by(question => roots[question.entries[0]]).values().map(parts => combined(parts))
}

fn combined(parts: [Question]) -> Question {
  claim every part in parts { is_within(part, result) }
  claim every at in result.movements {
    any part in parts { part.movements.has(at) }
  }

  Question {
    entries: Set.of(parts.flat_map(part => part.entries)).keys().sorted(),
    movements: Set.of(parts.flat_map(part => part.movements)).keys().sorted(),
  }
}
