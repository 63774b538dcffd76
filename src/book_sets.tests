import ./month { Positive }
import ./samples { month_of }

// Not counting the set with no books.
fn sets_tried(titles: Size, books: Positive) -> Int? {
  month = month_of(["x".repeat(titles)], books: books, sizes: (1, 1))
  (try all_if_small(month)).size - 1
}

test sets_tried {
  10_000, 1           => 10_000
  10_001, 1           => none
  140, 2              => 9870
  141, 2              => none
  39, 3               => 9919
  40, 3               => none
  22, 4               => 9108
  23, 4               => none
  14, 7               => 9907
  14, 8               => none
  13, Int.max_value() => 8191
  5000, 5000          => none
}
