// Takes the built program through each screen with the sample library, and on to the next lesson.
import io
import ./driver
import ./keyboard { down }

const stories = embed "../sample/stories/"
const forms: [u8] = embed "../sample/forms.csv"
const known: [u8] = embed "../sample/known.txt"

fn main() {
  io.make_folders("stories")
  for (name, bytes) in stories { io.save("stories/{name}", bytes) }
  io.save("forms.csv", forms)
  io.save("known.txt", known)

  var program = driver.start()
  program.press("", "Readable now: 5 of 9 stories")
  program.press("{down}\r", "down to the harbor×2")
  program.press(" 2", "Study list: 2 words")
  program.press("3", "The Storm")
  program.press("q", "Then readable at 95%")
  program.finish()

  var second = driver.start()
  second.press("2", "Study list: 2 words")
  second.press("f\r", "Finished “The Red Boat”")
  second.kill()

  var third = driver.start()
  third.press("", "Readable now: 6 of 9 stories · 1 read")
  third.press("4\tx", "Took back “net”")
  io.save("stories/ana.txt", "")
  third.press("u", "the record has changed")
  third.press("q", "")
  third.finish()
}
