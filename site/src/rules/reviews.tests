test "stars are for a getaway, every link, and twice the laughs" {
  (stolen, laughs, stars) = each((0, 99, 0), (1, 15, 1), (11, 30, 2), (12, 29, 2), (12, 30, 3))
  expect Review { stolen, laughs }.stars(:high_street) == stars
}

test "the scrapbook keeps the best getaway from each act" {
  var book = Scrapbook {}
  book.paste_in(:high_street, Review { stolen: 0, laughs: 50 })
  expect book.next_to_try() == :high_street

  for (stolen, laughs) in [(3, 15), (12, 16), (12, 18), (11, 40), (12, 17)] {
    book.paste_in(:high_street, Review { stolen, laughs })
  }

  expect book.best.values() == [Review { stolen: 12, laughs: 18 }]
    and book.next_to_try() == :seaside
}
