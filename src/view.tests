// A Session runs the view with no terminal.

test "Down selects the next story" {
  stories = [
    Story { title: "One", text: "", words: [], names: [] },
    Story { title: "Two", text: "", words: [], names: [] },
  ]
  var app = App {}, session = ui.Session.new((40, 10))
  session.send_keys("\x1b[B")
  frame =
    session.render((edit provider) => with ui.View = edit provider { show(stories, edit app) })
  expect ui.highlighted_text(frame).trim() == "Two"
}
