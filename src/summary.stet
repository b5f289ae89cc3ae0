// What's printed when the program ends, for the tutor to keep.
import printf
import ./invisibles { printable }
import ./lesson { Lesson }
import ./library { Library }
import ./plan { Plan }

fn section(heading: Str, items: [Text]) -> Text? {
  if items.is_empty() { return none }
  lines = items.map(item => "  {printf.replace_control_chars(item)}")
  "{heading}\n{lines.join("\n")}"
}

// Returns none if there's nothing to say.
pub fn of_lesson(lesson: Lesson, plan: Plan) -> Text? {
  sections = [
    of_plan(lesson.library, plan),
    section(
      "Read this lesson",
      lesson.newly_read().map(id => lesson.library.books[id].story.title),
    ),
    section("Learned this lesson", lesson.newly_learned().map(word => printable(word))),
  ].filter_map(text => text)
  if sections.is_empty() { none } else { sections.join("\n\n") }
}

// Returns none if nothing was listed.
fn of_plan(library: Library, plan: Plan) -> Text? {
  if plan.listed.is_empty() { return none }
  sections = [
    section("Reading list", plan.listed.map(id => library.books[id].story.title)),
    section("Study list", plan.study_list().map(word => "{printable(word)} ×{plan.uses[word]}")),
    section(
      "Then readable at {plan.comfort}%",
      plan.opened.map(id => library.books[id].story.title),
    ),
  ]
  sections.filter_map(text => text).join("\n\n")
}
