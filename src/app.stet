// Where the tutor is, and what they've chosen. This module knows nothing about the screen.
import ./coverage { Comfort }
import ./key_words { Budget, KeyWords }
import ./library { Library }
import ./plan { Contribution, Plan }

pub type Tab = library | reading_list | key_words | progress

pub type App {
  pub readonly plan: Plan,
  pub readonly shows_all: Bool = false,
  pub readonly tab: Tab = :library,
  // The books that the tab shows, and the selected position among them.
  pub readonly shelf: List<Size> = [],
  pub readonly selected: Size = 0,
  // What the selected book brings to the reading list, or would bring. A read one has none.
  pub readonly preview: Contribution? = none,
  pub readonly budget: Budget = 3,
  // The search can be slow, so these are only found while their tab is shown.
  pub readonly key_words: KeyWords? = none,
  // The file of the story that was selected when each tab was last left.
  bookmarks: Map<Tab, Text> = Map(),
}

// Says that the library's tab should have a book: it's unread and is readable, or will be after the
// study list, or the tutor has listed it or asked for everything.
spec fn App.offers(self, library: Library, id: Int) -> Bool {
  0 <= id < library.books.size
    and (@shows_all
      or @plan.listed.any(listed => listed == id)
      or (not library.has_been_read(id)
        and library.is_readable_after(id, @plan.comfort, @plan.study)))
}

spec fn App.has_right_shelf(self, library: Library) -> Bool {
  match @tab {
    :library => (every id: Size { @shelf.has(id) == @offers(library, id) }) and is_in_order(@shelf)
    :reading_list => @shelf == @plan.listed
    :key_words => @key_words is some(found)
      and found.is_right(library, @plan, @budget)
      and @shelf == found.opened
    :progress => every id: Size { @shelf.has(id) == library.has_been_read(id) }
  }
}

spec fn is_in_order(shelf: [Size]) -> Bool {
  every at in 1..shelf.size { shelf[at - 1] < shelf[at] }
}

spec fn App.has_right_preview(self, library: Library) -> Bool {
  if @shelf.get(@selected) is some(id) and not library.has_been_read(id) {
    @preview == @plan.contribution(library, id)
  } else {
    @preview is none
  }
}

// Says that the plan, the shelf and the preview are up to date. Every public method that edits an
// App has to claim that it keeps this, given the library that the App last followed.
spec fn App.is_in_step(self, library: Library) -> Bool {
  @plan.is_right(library) and @has_right_shelf(library) and @has_right_preview(library)
}

pub fn App.new(library: Library, comfort: Comfort, take listed: List<Size> = []) -> App {
  claim result.is_in_step(library)
    and result.plan.comfort == comfort
    and result.plan.listed == listed
    and result.tab is :library
    and not result.shows_all

  // With nothing listed, the library begins with just the unread stories that are readable now.
  claim if listed.is_empty() {
    every id: Size {
      result.shelf.has(id)
        == (library.is_readable_now(id, comfort) and not library.has_been_read(id))
    }
  }

  var app = App { plan: Plan.new(library, comfort, listed) }
  app.refresh(library)
  proof library.no_study_opens_nothing(comfort, app.plan.study)
  app
}

pub fn App.selected_book(self) -> Size? { @shelf.get(@selected) }

fn App.selected_file(self, library: Library) -> Text? {
  @selected_book().map(id => library.books[id].story.file_name)
}

pub fn App.select(edit self, library: Library, position: Size) {
  claim if (old self).is_in_step(library) { @is_in_step(library) }
  claim identical(@plan, old @plan)

  if position == @selected { return }
  @selected = position
  @refresh_preview(library)
}

fn App.refresh_preview(edit self, library: Library) {
  @preview = if @selected_book() is some(id) and not library.is_read(id) {
    @plan.contribution(library, id)
  } else {
    none
  }
}

// The narrowed library has what's readable and unread, what's on the reading list and what that
// list opens.
fn App.narrowed(self, library: Library) -> List<Size> {
  claim if @plan.is_right(library) {
    every id: Size { result.has(id) == @offers(library, id) }
  }

  claim is_in_order(result)

  planned = Set.of(@plan.listed + @plan.opened)
  var shelf = List<Size>()
  for id, book in library.books {
    invariant if @plan.is_right(library) {
      every other: Size { shelf.has(other) == (other < id and @offers(library, other)) }
    }

    proof library.stays_readable(id, @plan.comfort, @plan.study)
    is_waiting = book.coverage.is_readable(@plan.comfort) and not library.is_read(id)
    if @shows_all or is_waiting or planned.has(id) { shelf.push(id) }
  }

  shelf
}

// Selects the story that has this file if it's still on the shelf, and otherwise stays as near the
// same row as it can.
fn App.refill_shelf(edit self, library: Library, file_name: Text?) {
  claim if @plan.is_right(library) { @is_in_step(library) }

  @key_words = none
  @shelf = match @tab {
    :library => @narrowed(library)
    :reading_list => @plan.listed
    :key_words => {
      found = key_words.find(library, @plan, @budget)
      @key_words = found
      found.opened
    }
    :progress => library.ids_of(library.read_files).reversed()
  }

  @selected = @shelf.find_where(id => library.books[id].story.file_name == file_name)
    else min(@selected, max(@shelf.size - 1, 0))
  @refresh_preview(library)
}

fn App.refresh(edit self, library: Library) { @refill_shelf(library, @selected_file(library)) }

pub fn App.show_tab(edit self, library: Library, tab: Tab) {
  claim if (old self).is_in_step(library) { @is_in_step(library) }
  claim identical(@plan, old @plan) and @tab == tab

  if @selected_file(library) is some(file_name) { @bookmarks[@tab] = file_name }
  @tab = tab
  @selected = 0
  @refill_shelf(library, @bookmarks.get(tab))
}

pub fn App.toggle_all(edit self, library: Library) {
  claim if (old self).is_in_step(library) { @is_in_step(library) }
  claim identical(@plan, old @plan) and @shows_all != old @shows_all

  @shows_all = not @shows_all
  @refresh(library)
}

// Moves from one library to the next after the record has changed, and takes up its reading list.
pub fn App.follow(edit self, before: Library, library: Library, take listed: List<Size>) {
  claim @is_in_step(library)
  claim @plan.listed == listed and @plan.comfort == old @plan.comfort

  file_name = @selected_file(before)
  @plan = Plan.new(library, @plan.comfort, listed)
  @refill_shelf(library, file_name)
}

pub fn App.change_comfort(edit self, library: Library, change: Int) {
  claim if (old self).is_in_step(library) { @is_in_step(library) }
  claim @plan.listed == old @plan.listed
  claim @plan.comfort
    == old @plan.comfort + if 1 <= old @plan.comfort + change <= 100 { change } else { 0 }

  comfort = Comfort.of(@plan.comfort + change) else return
  @plan = Plan.new(library, comfort, @plan.listed)
  @refresh(library)
}

pub fn App.change_budget(edit self, library: Library, change: Int) {
  claim if (old self).is_in_step(library) { @is_in_step(library) }
  claim identical(@plan, old @plan)

  @budget = Budget.of(@budget + change) else return
  @refresh(library)
}
