test "a page is freed as soon as it's empty" {
  var rows = Pages<i16>(400)
  for _ in 0..7 { rows.push(List<i16>.filled(400, 1)) }
  for page_count in [3, 2, 2, 2, 1, 1, 1] {
    expect rows.pages.size == page_count
    rows.swap_remove(0)
  }

  expect rows.pages.is_empty()
}
