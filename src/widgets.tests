type Widget = paragraph | library_text

fn rows_of(widget: Widget, content: Str, columns: Size) -> List<Text> {
  var session = ui.Session.new((columns, 24))
  frame = session.render((edit provider) => with ui.View = edit provider {
    if widget is :paragraph { paragraph(content) } else { ui.text(content) }
  })

  frame.text().trim_end().lines().map(row => copy row.trim_end())
}

test "a mixed number is never split, at any width that has room for it" {
  content = "So 10 41/24 becomes 11 17/24, and 5 - 2 1/3 is 2 2/3."
  rows = rows_of(:paragraph, content, each(9..60))
  expect rows.join(" ") == content
  for number in ["10 41/24", "11 17/24", "2 1/3", "2 2/3"] {
    expect rows.any(row => row.contains(number))
  }
}

test "other text wraps as it does in the library" {
  content = "Keep the first fraction. Cross-multiplying 1/2 × 1/3 gives 3/2.\nFlip 1/8."
  columns = each(9..80)
  expect rows_of(:paragraph, content, columns) == rows_of(:library_text, content, columns)
}
