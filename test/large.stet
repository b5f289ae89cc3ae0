// Takes the built program through each screen with 2,000 stories of 1,000 words, a book of 200,000
// words in one paragraph, and a table of 200,000 forms.
import io
import random
import ./driver
import ./keyboard { end, escape, left, right }

const known_count = 2000
const word_count = 200_000

fn word(number: Int) -> Text { "w{number}" }

// Each story has 60 unfamiliar words, which is 10 too many. They're five uses each of 12 topic
// words, so any two of those open it.
fn story(edit rng: random.Rng) -> Text {
  var words = List.filled_by(940, _ => word(rng.below(known_count)))
  for _ in 0..12 { words.grow_by(5, "{word(known_count + rng.below(300))}s") }
  rng.shuffle(edit words)
  words.join(" ")
}

fn main() {
  var rng = random.new(1)
  io.make_folders("stories")
  for number in 0..2000 {
    io.save("stories/{number}.txt", story(edit rng), durable: false)
  }

  every_word = List.filled_by(word_count, number => word(number))
  io.save("stories/book.txt", "# The Book\n{every_word.join(" ")}")
  io.save("forms.csv", every_word.map(each_word => "{each_word}s,{each_word}\n").join(""))
  io.save("known.txt", every_word[..known_count].join("\n"))

  var program = driver.start()
  program.press("", "Readable now: 0 of 2,001 stories")
  program.press("a ", "the reading list opens")
  program.press("{end}\r", "The Book · 1.0% familiar")
  program.press("{end}{left}", "w199999: w199999 (new, 1 time)")
  program.press("2", "Study list: 12 words")
  program.press("3", "Key words: up to 3")
  program.press(right.repeat(7), "Key words: up to 10")
  program.press("", "a better one may exist")
  program.press("\tk", "Learned “")
  program.press("2f\r", "and learned 12 words")
  program.press("1{end}\r{end}{left}k", "Learned “w199999”")
  program.press("4\tx", "Learned: 13 words")
  program.press("u", "Learned: 14 words")
  program.press("q", "Learned this lesson")
  program.finish()

  var next = driver.start()
  next.press("4", "Learned: 14 words")
  next.press("q", "")
  next.finish()

  // With every story listed and a second copy of the book, each new word is on the study list.
  io.copy_file("stories/book.txt", "stories/copy.txt")
  listed = List.filled_by(2000, number => "listed {number}.txt\n").join("")
  io.save("stories/ana.txt", "almost-read record\nlisted book.txt\nlisted copy.txt\n{listed}")
  var longest = driver.start()
  longest.press("2", "Study list: 198,000 words")
  longest.press("s", "escape back")
  longest.press("", "70 stories with “w2000”")
  longest.press(escape, "s stories")
  longest.press("\t{end}", "w199999 ×2")
  longest.press("f\r", "and learned 198,000 words")
  longest.press("4\tx", "Learned: 197,999 words")
  longest.press("uu2", "Study list: 198,000 words")
  longest.press("q", "")
  longest.finish()
}
