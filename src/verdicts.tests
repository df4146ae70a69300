// Decides among readings that look like text, each given as its score and its support.
fn verdict_of(readings: [(Int, Support)]) -> Verdict {
  ratings = readings.map(((score, _)) => Rating { score, looks_like_text: true })
  decide(ratings, readings.map(((_, support)) => support))
}

test "a lead of ten is clear whatever the neighbors say, and a lead of nine isn't" {
  expect verdict_of([(-20, 9), (-10, 0)]) == :clear(1)
  expect verdict_of([(-19, 0), (-10, 0)]) == :doubtful(1)
  expect verdict_of([(-500, 0)]) == :clear(0)
}

test "neighbors settle a doubtful name, and it's likely if they settle it well" {
  expect verdict_of([(-10, 7), (-6, 0)]) == :likely(0)
  expect verdict_of([(-10, 6), (-6, 0)]) == :doubtful(0)
  expect verdict_of([(-10, 3), (-10, 0)]) == :likely(0)
  expect verdict_of([(-10, 3), (-6, 3)]) == :doubtful(1)
}

test "a tie is ambiguous, among just the readings that tie" {
  expect verdict_of([(-10, 0), (-11, 0), (-10, 0)]) == :ambiguous([0, 2])
  expect verdict_of([(-10, 3), (-10, 3)]) == :ambiguous([0, 1])
  expect verdict_of([(-10, 4), (-6, 0)]) == :ambiguous([0, 1])
}

test "a reading that doesn't look like text is doubtful, even if it's the only one" {
  expect decide([Rating { score: -20, looks_like_text: false }], [each(0, 9)]) == :doubtful(0)
}

expect verdict_of([]) == :unreadable
