// A Session runs the view with no terminal.

test "the screen shows the text with its line numbers" {
  var app = App.new("crash.txt", copy "one\ntwo\n".bytes), session = ui.Session.new((40, 10))
  frame = session.render((edit provider) => with ui.View = edit provider { show(edit app) })
  expect frame.text().lines().map(line => line.trim())[..3] == ["crash.txt", "1 one↵", "2 two↵"]
}
