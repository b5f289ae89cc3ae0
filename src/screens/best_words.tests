import ../fixtures
import ../key_words

test "the screen says so just when the search stopped early, whether or not it found words" {
  library = fixtures.sample()
  app = App.new(library, 95)
  (is_best, has_words) = (each(true, false), each(true, false))
  found = if has_words {
    KeyWords { ..key_words.find(library, app.plan, app.budget), is_best }
  } else {
    KeyWords { words: [], opened: [], is_best }
  }

  var session = ui.Session.new((80, 24)), selected: Size = 0
  frame = session.render((edit provider) => with ui.View = edit provider {
    show_words(library, app, found, edit selected)
  })

  expect frame.text().contains("a better one may exist") == not is_best
  expect frame.text().contains("No other story can be opened") == (is_best and not has_words)
}
