type Length = Int where 0 <= it <= 100

test "a list reads back as it was last saved, and other frames' lists are left alone" (
  saves: List<(Length, Int)>,
) {
  var pages: Pages<Int> = store.Table()
  save(edit pages, "gat", [7])
  save(edit pages, "gate-2", [7])
  for (length, middle) in saves {
    items = List.filled_by(length, at => if at == length / 2 { middle } else { at })
    save(edit pages, "gate", items)
    expect load(pages, "gate") == items
    expect pages.count_under("gate") == length.ceil_div(32)
  }

  expect load(pages, "gat") == [7] and load(pages, "gate-2") == [7]
}
