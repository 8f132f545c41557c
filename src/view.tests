// A Session runs the view with no terminal.

test "the screen shows the lagoon" {
  var session = ui.Session.new((80, 24))
  frame = session.render((edit provider) => with ui.View = edit provider { show() })
  expect frame.text().contains("╥═╥═╥  5    3    2    1    2    1    2    3    5  ╥═╥═╥")
}
