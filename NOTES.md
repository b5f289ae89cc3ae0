# Notes

## Open questions
None.

## Rules that must always hold
1. A story is offered as readable exactly when it's unread and enough of its words are familiar. Every
   occurrence of a word counts, and names count neither for it nor against it, with or without 's.
2. An ambiguous form is marked whenever only some of its meanings are known.
3. No dense patch of unfamiliar words goes without a warning.
4. The study list has each new word that the listed stories together use at least twice, once, and
   nothing else. A story that's unlisted, read or missing adds nothing to the count.
5. The preview keeps its promise. It names just those other unread stories that aren't readable now,
   and would be once the words were learned.
6. Removing a story leaves the study list as if that story had never been listed.
7. A name never reaches the study list or the key words, with or without 's.
8. No word is lost or counted twice when something is split off it, whatever punctuation a listed
   form or name has.
9. Nothing of a listed name counts where the name stands whole, and elsewhere a word from the table is
   set aside only if it's listed as a name by itself.
10. The key words never leave enough unused to open another unread story by its commonest new words.
11. Finishing every listed story with all words ticked makes newly readable exactly the unread stories
    that the list promised to open.
12. Undoing a change restores exactly what was there before.
13. However the program stops, starting again gives every change that it showed as made. It changes
    none of the tutor's other files.
14. A learned word counts as known at once, everywhere. It never changes how a story is split into
    words, or which are names.
15. A read story isn't listed, isn't counted as readable or opened, and has no part in choosing key
    words.
16. A story whose file is missing stays in the record, and so does a word that stands for nothing.
17. Characters that can't be seen never put a word on the study list twice, or make a known word new.
18. At 80 by 24, all of any word can be read before it's learned or taken back.

## Other rules
- A half-known ambiguous form counts as unfamiliar until all of its meanings are known.
- A word that the table leaves out is its own dictionary form, and every dictionary form is a form of
  itself.
- Forms match whatever their case, but accents matter. Dictionary forms keep their case, so "essen"
  and "Essen" are two. Case follows Unicode's general rules, so Turkish "Işık" doesn't match "ışık",
  nor "STRASSE" "Straße", unless the table lists that spelling.
- A word's first spelling is the table's, or else the known words', or else the record's. A new word
  that only a story has is shown in lower case, without its invisible characters.
- A mark that changes the direction of text, such as U+200E, is neither drawn nor printed in a word.
  A soft hyphen is printed, but isn't drawn where words are chosen.
- A line or an entry that has only invisible characters is blank.
- A record keeps each spelling that it has of a word. Progress has the word once, and `x` takes them all.
- In the lists, a tab separates words as a comma does.
- A word that has a comma goes in double quotes. Spaces and invisible characters beside those are
  ignored, in the table and both lists. Other text there is refused, with the line's number.
- An inflected form among the known words stands for its dictionary form. If it could stand for
  several, the file is refused, with the line's number.
- Punctuation splits a word unless it's in a listed form. An apostrophe splits one only if the table
  has the short part, such as `l'` or `'s`, and then what's left may be split again, as in "he'd've".
- A form with a space in it never matches.
- Beside a hyphen, a listed form is found inside a longer compound, so "après-midi-là" has
  "après-midi". Beside an apostrophe it's found only if the table has the beginning or the ending, so
  "can" isn't found in "can't", nor "col·legi" in "col·legi's" unless `'s` is listed.
- A listed form is found beside any listed beginnings and endings, as in "l'après-midi". It takes all
  of the punctuation that it's listed with, as "C++" and "friend(s)" do.
- Where listed forms overlap, the one that begins first is found. One with no punctuation but
  apostrophes gives way, so "d'après-midi" has "après-midi" even if the table has "d'après" too.
- A listed form may follow a number if it has punctuation between its letters. So "6p.m." has "p.m.",
  and "1st." doesn't have "st.".
- If a word has an apostrophe on each side, the table's form with both comes first, as in "'n'", and
  then the one that ends with it.
- A name that isn't listed is a word that isn't in the table or the known words, has a capital in the
  middle of a sentence, and is never in lower case in that story. So "Monday" passes for one if the
  table leaves it out.
- A number that keeps a sentence going may have `.`, `:` or `/` between its digits, or an apostrophe, as
  "'90s" does. A hyphen is no part of it, so "In 1990-91, Nora" doesn't show a name.
- The punctuation that ends a listed form, such as "hey!", may end its sentence too, unless a comma
  directly follows. A sign, as in "C++" or "C#", never does.
- A table that lists "Tom's" whole doesn't stop "Tom" from being a name.
- A name with 's is set aside whole, unless the table lists that form, or lists `'s`, which is then
  split off and counted. What the story, the table or `--names` shows about "Tom" or "Tom's" goes for
  both. Any other word with 's, such as "wolf's", is a word of its own.
- Each story is judged alone, and a full stop or a new line may end a sentence, so "Nora" has to be
  listed if in some story she only begins sentences.
- A listed name is set aside unless it's all in lower case there. So "d'Artagnan" is, and in a script
  without capitals every occurrence is. In such a script, only `--names` finds names.
- A listed name is set aside even if the table has it with a full stop, as with "Jan" and "Jan.".
- A listed name with a hyphen is a name whether or not the table has the whole.
- Only the punctuation between a listed name's words has to be in the story, so "Dr." lists "Dr".
  Spaces beside it don't matter, so "J.R. Lee" is found in "J. R. Lee".
- A name that's listed with 's, such as "St. Mary's", keeps it even if the table lists `'s`.
- A name doesn't stand whole if its first or last word is part of a longer word. With "p.m." and
  "red-haired" in the table, "6 p.m. Poirot" doesn't have the name "M. Poirot", nor "Little red-haired
  girl" the name "Little Red".
- Listed names may overlap, and then all of each is set aside.
- A listed name isn't split at its own apostrophe, so "O'Brien" is whole even if the table has `o'`.
- A capitalized word with 's may be a name, so a listed `lil'` doesn't split "Lil's" into "Lil'" and "s".
- A word that's all capitals may be a shout, so neither "NASA" nor "NASA's" shows that it's a name.
- An ending doesn't make a name, so "I'm" is a word, and so is "Dad'll" if the table has "dad". A name
  of that shape, such as "T'challa", has to be listed.
- A language that's written without spaces needs them, or zero-width ones, between its words. So in a
  story, U+200B is a space, though it can't be seen.
- Titles and numbers aren't counted. "3rd", "'90s" and "&" aren't words, even if they're listed. A
  listed number with other punctuation is, such as "5-year-old", "24/7" or "90's".
- A story with no words is never readable.
- A story without a title is called by its file's name. Hidden files and subfolders aren't read, and
  a `.txt` file that can't be read, or is a link out of the folder, stops the program, which names it.
  The table or a list may be such a link, if it's given by the link's own path.
- A file is a record, and so not a story, if its first line that isn't blank is just `almost-read record`.
  Spaces around that don't matter, and nor does damage below it. An empty file is a story with no words,
  unless it's the record that was given.
- A story's line breaks are kept. In every file, a line may end with LF, CR LF or CR.
- Percentages are rounded down, so one that shows the comfort level has reached it.
- A dense patch is a warning, and doesn't keep a story out of the library. Names don't count toward
  its ten words.
- An ambiguous form counts as an occurrence of each meaning that isn't known. In the text, it shows
  the count of the commonest.
- The library has the easiest story first, and in a tie goes by the files' names. When it's narrowed,
  it also keeps the stories that are on the reading list, and those that the list opens. Its total
  includes the read stories.
- The study list is in the order that the listed stories first use its words. A word's stories are all
  of the listed ones that use it, even once. As many of the first as fit whole in two rows are named
  beside it, or below a long word, and the rest are counted.
- `s` acts on the study list's selected word, whichever panel has the focus.
- The preview has the words that adding the story would put on the study list, or that removing it
  would take off. They have the order and the counts that they have, or would have, there.
- For a listed story, `f` offers every word of the study list that the story uses, even once. For an
  unlisted story, it offers those that the story repeats by itself, so it may have fewer than the
  preview. Either way they have the story's own order and counts, as in "net ×1".
- The marks in an open story, and its new words, count that story alone.
- Key words come on top of the study list. There are 3 at most to begin with, which can be set from 1
  to 10, and none that could be left out without losing a story. Allowing more never opens fewer.
- Key words that are left over go first to the story that needs fewest of its commonest new words, and
  in a tie to the easier story. Of two words that are as common, the one that it has first is taken.
- `k` and `x` act on the selection in the panel that has the focus. If that has no selected word, `k`
  says how to select one.
- Once the word that's selected in a story's text is familiar, nothing is selected there, and Left and
  Right go on from where it was, if that's on the screen.
- A selected word that's split between rows is on the screen while any of it is. From the screen's
  edges, Left and Right go by the row where a word begins.
- The meanings of the word that's selected in a story's text take up to five rows below it. The text
  scrolls only if they would hide that word.
- The key words take ten rows at most, and then scroll.
- A story that's finished while it's open stays open.
- Undoing puts back the record and all that follows from it. It leaves the comfort level, the tab and
  the selection as they are.
- Progress leaves out a story whose file is missing. It has a word that stands for nothing, and says so.
- Taking a word back takes all of the learned words that the table has merged with it.
- A learned word that the table no longer has is its own dictionary form, as it would be in a story.
- A word or a story that's taken back and gained again in one run isn't printed as gained.
- A record counts as changed if its bytes aren't those that this run last read or saved. Every change
  is then refused, even an undo, until the program is started again or the bytes are put back.
