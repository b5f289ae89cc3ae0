// Where the tutor is, and what they've chosen. This module knows nothing about the screen.
import ./coverage { Comfort }
import ./key_words { Budget, KeyWords }
import ./library { Library }
import ./plan { Contribution, Plan }

pub type Tab = library | reading_list | key_words

pub type App {
  pub readonly plan: Plan,
  pub readonly shows_all: Bool = false,
  pub readonly tab: Tab = :library,
  // The books that the tab shows, and the selected position among them.
  pub readonly shelf: List<Size> = [],
  pub readonly selected: Size = 0,
  // What the selected book brings to the reading list, or would bring.
  pub readonly preview: Contribution? = none,
  pub readonly budget: Budget = 3,
  // The search can be slow, so these are only found while their tab is shown.
  pub readonly key_words: KeyWords? = none,
  // The book that was selected when each tab was last left.
  bookmarks: Map<Tab, Size> = Map(),
}

pub fn App.new(library: Library, comfort: Comfort) -> App {
  var app = App { plan: Plan.new(library, comfort, []) }
  app.refresh(library)
  app
}

pub fn App.selected_book(self) -> Size? { @shelf.get(@selected) }

pub fn App.select(edit self, library: Library, position: Size) {
  if position == @selected { return }
  @selected = position
  @refresh_preview(library)
}

fn App.refresh_preview(edit self, library: Library) {
  @preview = @selected_book().map(id => @plan.contribution(library, id))
}

// The narrowed library has what's readable, what's on the reading list and what that list opens.
fn App.narrowed(self, library: Library) -> List<Size> {
  planned = Set.of(@plan.listed + @plan.opened)
  var shelf = List<Size>()
  for id, book in library.books {
    if @shows_all or book.coverage.is_readable(@plan.comfort) or planned.has(id) { shelf.push(id) }
  }

  shelf
}

// Selects `book` if it's still on the shelf, and otherwise stays as near the same row as it can.
fn App.refill_shelf(edit self, library: Library, book: Size?) {
  @key_words = none
  @shelf = match @tab {
    :library => @narrowed(library)
    :reading_list => @plan.listed
    :key_words => {
      found = key_words.find(library, @plan, @budget)
      @key_words = found
      found.opened
    }
  }

  @selected = @shelf.find_where(id => id == book) else min(@selected, max(@shelf.size - 1, 0))
  @refresh_preview(library)
}

fn App.refresh(edit self, library: Library) { @refill_shelf(library, @selected_book()) }

pub fn App.show_tab(edit self, library: Library, tab: Tab) {
  if @selected_book() is some(id) { @bookmarks[@tab] = id }
  @tab = tab
  @selected = 0
  @refill_shelf(library, @bookmarks.get(tab))
}

pub fn App.toggle_all(edit self, library: Library) {
  @shows_all = not @shows_all
  @refresh(library)
}

pub fn App.toggle_listed(edit self, library: Library, id: Size) {
  @plan = @plan.toggled(library, id)
  @refresh(library)
}

pub fn App.change_comfort(edit self, library: Library, change: Int) {
  comfort = Comfort.of(@plan.comfort + change) else return
  @plan = Plan.new(library, comfort, @plan.listed)
  @refresh(library)
}

pub fn App.change_budget(edit self, library: Library, change: Int) {
  @budget = Budget.of(@budget + change) else return
  @refresh(library)
}
