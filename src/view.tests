// A Session runs the view with no terminal.

fn screen_of_size(size: (Int, Int)) -> Text {
  var session = ui.Session.new(size)
  session.render((edit provider) => with ui.View = edit provider { show() }).text()
}

test "the square fits a standard terminal, and is centered on a larger one" {
  expect screen_of_size((80, 24)).lines()[7].find_bytes("()") == 22
  expect screen_of_size((100, 30)).lines()[10].find_bytes("()") == 32
}

test "a terminal that's too small is told so" {
  expect screen_of_size(each((79, 24), (80, 23))).contains("at least 80 by 24")
}
