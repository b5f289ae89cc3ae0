import /test/keyboard { down, escape }
import ../fixtures { list_boat_and_bread }
import ../viewing { screen_of }

test "s shows the stories of the study list's selected word, and Escape goes back" {
  lesson = fixtures.sample_lesson()
  keys = "{list_boat_and_bread}2\t{down}"
  expect screen_of(lesson, "{keys}s").contains("1 story with “net”")
  expect screen_of(lesson, "{keys}s \rk{escape}") == screen_of(lesson, keys)
  expect screen_of(lesson, "{list_boat_and_bread}2s").contains("1 story with “harbor”")
  expect screen_of(lesson, "2s") == screen_of(lesson, "2")
}
