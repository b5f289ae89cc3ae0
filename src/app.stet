// Where the tutor is, and what they've chosen. This module knows nothing about the screen.
import ./coverage { Comfort }
import ./library { Library }
import ./plan { Contribution, Plan }

pub type App {
  pub readonly plan: Plan,
  pub readonly shows_all: Bool = false,
  // The books that the library has been narrowed to, and the selected position among them.
  pub readonly shelf: List<Size> = [],
  pub readonly selected: Size = 0,
  // What the selected book brings to the reading list, or would bring.
  pub readonly preview: Contribution? = none,
}

pub fn App.new(library: Library, comfort: Comfort) -> App {
  var app = App { plan: Plan.new(library, comfort, []) }
  app.refresh(library)
  app
}

pub fn App.selected_book(self) -> Size? { @shelf.get(@selected) }

pub fn App.select(edit self, library: Library, position: Size) {
  if position == @selected { return }
  @selected = position
  @refresh_preview(library)
}

fn App.refresh_preview(edit self, library: Library) {
  @preview = @selected_book().map(id => @plan.contribution(library, id))
}

// The narrowed library has what's readable, what's on the reading list and what that list opens.
fn App.narrowed(self, library: Library) -> List<Size> {
  planned = Set.of(@plan.listed + @plan.opened)
  var shelf = List<Size>()
  for id, book in library.books {
    if @shows_all or book.coverage.is_readable(@plan.comfort) or planned.has(id) { shelf.push(id) }
  }

  shelf
}

// The selection stays on its book, or moves to the nearest easier one if that has gone.
fn App.refresh(edit self, library: Library) {
  was_selected = @selected_book() else 0
  @shelf = @narrowed(library)
  @selected = @shelf.find_last_where(id => id <= was_selected) else 0
  @refresh_preview(library)
}

pub fn App.toggle_all(edit self, library: Library) {
  @shows_all = not @shows_all
  @refresh(library)
}

pub fn App.toggle_listed(edit self, library: Library, id: Size) {
  @plan = @plan.toggled(library, id)
  @refresh(library)
}

pub fn App.change_comfort(edit self, library: Library, change: Int) {
  comfort = Comfort.of(@plan.comfort + change) else return
  @plan = Plan.new(library, comfort, @plan.listed)
  @refresh(library)
}
