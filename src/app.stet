// Where the tutor is, and what they've chosen. This module knows nothing about the screen.
import ./coverage { Comfort }
import ./library { Library }

pub type App {
  pub readonly comfort: Comfort,
  pub readonly shows_all: Bool = false,
  // The books that the library has been narrowed to, and the selected position among them.
  pub readonly shelf: List<Size> = [],
  pub readonly selected: Size = 0,
}

pub fn App.new(library: Library, comfort: Comfort) -> App {
  var app = App { comfort }
  app.narrow(library)
  app
}

pub fn App.selected_book(self) -> Size? { @shelf.get(@selected) }

pub fn App.select(edit self, position: Size) { @selected = position }

// The selection stays on its book, or moves to the nearest easier one if that has gone.
fn App.narrow(edit self, library: Library) {
  was_selected = @selected_book() else 0
  var shelf = List<Size>()
  for id, book in library.books {
    if @shows_all or book.coverage.is_readable(@comfort) { shelf.push(id) }
  }

  @selected = shelf.find_last_where(id => id <= was_selected) else 0
  @shelf = shelf
}

pub fn App.toggle_all(edit self, library: Library) {
  @shows_all = not @shows_all
  @narrow(library)
}

pub fn App.change_comfort(edit self, library: Library, change: Int) {
  @comfort = Comfort.of(@comfort + change) else return
  @narrow(library)
}
