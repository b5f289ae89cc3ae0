# Notes

## Open questions
None.

## Rules that must always hold
1. A story is offered as readable exactly when it's unread and enough of its words are familiar. Every
   occurrence of a word counts.
2. A name counts neither for a story nor against it, and never reaches the study list or the key words,
   with or without 's. Nothing of a listed name counts where the name stands whole, and elsewhere a word
   from the table is set aside only if it's listed as a name by itself. A name's other forms, such as
   "Nora'll" or a "Tom's" that's in the table, are judged as words of their own, so they can be counted
   and studied until they're listed as names themselves.
3. No word is lost or counted twice when something is split off it, whatever punctuation a listed
   form or name has.
4. Characters that can't be seen never put a word on the study list twice, or make a known word new.
5. An ambiguous form is marked whenever only some of its meanings are known.
6. No dense patch of unfamiliar words goes without a warning.
7. The study list has each new word that the listed stories together use at least twice, once, and
   nothing else. A story that's removed, read or missing counts as if it had never been listed. A read
   one isn't listed or counted as opened either, and has no part in choosing key words.
8. The preview and the reading list keep their promises. They name just those other unread stories that
   aren't readable now, and would be once the words were learned. Finishing every listed story with all
   words ticked makes exactly the list's promised stories newly readable.
9. The key words never leave enough unused to open another unread story by its commonest new words.
10. A learned word counts as known at once, everywhere. It never changes how a story is split into
    words, or which are names.
11. Undoing a change restores exactly what was there before.
12. However the program stops, starting again gives every change that it showed as made. It changes
    none of the tutor's other files.
13. A story whose file is missing stays in the record, and so does a word that stands for nothing.
14. At 80 by 24, all of any word can be read before it's learned or taken back.

## Other rules

### Files
- In every file, a line may end with LF, CR LF or CR. A story's line breaks are kept.
- A story without a title is called by its file's name. Hidden files and subfolders aren't read, and
  a `.txt` file that can't be read, or is a link out of the folder, stops the program, which names it.
  The table or a list may be such a link, if it's given by the link's own path.
- A file is a record, and so not a story, if its first line that isn't blank is just `almost-read record`.
  Spaces around that don't matter, and nor does damage below it. An empty file is a story with no words,
  unless it's the record that was given.
- In the lists, a tab separates words as a comma does.
- A word that has a comma goes in double quotes. Spaces and invisible characters beside those are
  ignored, in the table and both lists. Other text there is refused, with the line's number.
- A line or an entry that has only invisible characters is blank.
- An inflected form among the known words stands for its dictionary form. If it could stand for
  several, the file is refused, with the line's number.

### Spellings
- A word that the table leaves out is its own dictionary form, in a story or in the record, and every
  dictionary form is a form of itself.
- Forms match whatever their case, but accents matter. Dictionary forms keep their case, so "essen"
  and "Essen" are two. Case follows Unicode's general rules, so Turkish "Işık" doesn't match "ışık",
  nor "STRASSE" "Straße", unless the table lists that spelling.
- `'` and `’` are the same, and so are `-` and the hyphens U+2010 and U+2011.
- Dictionary forms that differ only in invisible characters are one word in the table, the known words
  and the record. It's shown and printed as it's first spelled, in that order, so a Persian word keeps
  its U+200C. A new word that only a story has is shown in lower case, without its invisible characters.
- A mark that changes the direction of text, such as U+200E, is neither drawn nor printed in a word.
  A soft hyphen is printed, but isn't drawn where words are chosen.

### Splitting a story into words
- Titles and numbers aren't counted. "3rd", "'90s" and "&" aren't words, even if they're listed. A
  listed number with other punctuation is, such as "5-year-old", "24/7" or "90's".
- A language that's written without spaces needs them, or zero-width ones, between its words. So in a
  story, U+200B is a space, though it can't be seen.
- A form in the table or the known words is one word wherever a story has it, whatever punctuation it
  has, as with `p.m.`, `col·legi` and `jack-o'-lantern`.
- Other punctuation splits a word. An apostrophe splits one only if the table has the short part, such
  as `l'` or `'s`, and then what's left may be split again, as in "he'd've".
- A listed form is found beside any listed beginnings and endings, as in "l'après-midi". It takes all
  of the punctuation that it's listed with, as "C++" and "friend(s)" do.
- Beside a hyphen, a listed form is found inside a longer compound, so "après-midi-là" has
  "après-midi". Beside an apostrophe it's found only if the table has the beginning or the ending, so
  "can" isn't found in "can't", nor "col·legi" in "col·legi's" unless `'s` is listed.
- Where listed forms overlap, the one that begins first is found, and of two that begin together, the
  longer. One with no punctuation but apostrophes gives way, so "d'après-midi" has "après-midi" even if
  the table has "d'après" too.
- A listed form may follow a number if it has punctuation between its letters. So "6p.m." has "p.m.",
  and "1st." doesn't have "st.".
- An apostrophe directly before or after a word is part of it if the table lists the word that way, as
  in `po',poco` or `'em,they`, and is otherwise punctuation. With one on each side, the form with both
  comes first, as in "'n'", and then the one that ends with it.

### Names that aren't listed
- A name that isn't listed is a word that isn't in the table or the known words, has a capital in the
  middle of a sentence, and is never in lower case in that story. So "Monday" passes for one if the
  table leaves it out. Each story is judged alone, so "Nora" has to be listed if in some story she only
  begins sentences or lines.
- A word is in the middle of a sentence if nothing lies between it and the word before but these: spaces
  of any width, commas, numbers such as "3rd" or "9:30", `&`, `(`, `)` and `_`. A semicolon may be among
  them, unless the word begins with a Greek letter, since it's Greek's question mark. A line break or a
  tab may end a sentence, and so may a hyphen, unless it's all that's between the two words, as in
  "Jean-Luc".
- A number that keeps a sentence going may have `.`, `:` or `/` between its digits, or an apostrophe, as
  "'90s" does. A hyphen is no part of it, so "In 1990-91, Nora" doesn't show a name.
- The punctuation that ends a listed form, such as "p.m." or "hey!", may end its sentence too, unless a
  comma directly follows, as in "At 6 p.m., Nora came." A sign, as in "C++" or "C#", never does. Nor does
  the full stop of a form that has a capital in the story, so "Mr. Darcy" shows that "Darcy" is a name.
- A word that's all capitals may be a shout, so neither "NASA" nor "NASA's" shows that it's a name.
- An ending doesn't make a name, so "I'm" is a word, and so is "Dad'll" if the table has "dad". A name
  of that shape, such as "T'challa", has to be listed.

### Listed names, and names with 's
- A listed name is set aside unless it's all in lower case there. So "d'Artagnan" is, and in a script
  without capitals every occurrence is.
- A listed name is set aside even if the table has it with a full stop, as with "Jan" and "Jan.", or
  has the whole of one with a hyphen. It isn't split at its own apostrophe, so "O'Brien" is whole even
  if the table has `o'`.
- A listed name of several words or with hyphens, such as "van Gogh" or "al-Rashid", is set aside whole
  wherever its words stand together with its own punctuation. Spaces and line breaks between them don't
  matter. On its own, a part is a name only if neither the table nor the known words have it. So with
  "Rose Lee" listed and "rose" in the table, "Rose" has to be listed too to be set aside alone.
- Only the punctuation between a listed name's words has to be in the story, so "Dr." lists "Dr".
  Spaces beside it don't matter, so "J.R. Lee" is found in "J. R. Lee".
- A name doesn't stand whole if its first or last word is part of a longer word. With "p.m." and
  "red-haired" in the table, "6 p.m. Poirot" doesn't have the name "M. Poirot", nor "Little red-haired
  girl" the name "Little Red".
- Listed names may overlap, and then all of each is set aside.
- A name with 's is set aside whole, unless the table lists that form, or lists `'s`, which is then
  split off and counted. A name that's listed with 's, such as "St. Mary's", keeps it even then. Any
  other word with 's, such as "wolf's", is a word of its own.
- What the story, the table or `--names` shows about "Tom" or "Tom's" goes for both. But a table that
  lists "Tom's" whole doesn't stop "Tom" from being a name, unless that's its dictionary form.
- A capitalized word with 's may be a name, so a listed `lil'` doesn't split "Lil's" into "Lil'" and "s".

### The library and looking ahead
- A half-known ambiguous form counts as unfamiliar until all of its meanings are known. It counts as an
  occurrence of each meaning that isn't known, and in the text it shows the count of the commonest.
- Percentages are rounded down, so one that shows the comfort level has reached it.
- A dense patch is a warning, and doesn't keep a story out of the library. Names don't count toward
  its ten words.
- In the library, a tie goes by the files' names, and the total includes the read stories.
- The study list is in the order that the listed stories first use its words, and the preview keeps
  that order. The words that `f` offers have the story's own order and counts, as in "net ×1".
- Beside a word of the study list, or below a long one, as many of its first stories are named as fit
  whole.
- Key words come on top of the study list. There are 3 at most to begin with, which can be set from 1
  to 10.
- Key words that are left over go first to the story that needs fewest of its commonest new words, and
  in a tie to the easier story. Of two words that are as common, the one that it has first is taken.

### Keys and screens
- `k` and `x` act on the selection in the panel that has the focus. If that has no selected word, `k`
  says how to select one. `s` acts on the study list's selected word, whichever panel has the focus.
- If no word has been selected in a story, or the last one is off the screen, Right selects the first
  unfamiliar word from the top row onward, and Left the nearest from the bottom row backward. Both wrap
  round at the ends.
- Once the word that's selected in a story's text is familiar, nothing is selected there, and Left and
  Right go on from where it was, if that's on the screen.
- A selected word that's split between rows is on the screen while any of it is. From the screen's
  edges, Left and Right go by the row where a word begins.
- The meanings of the word that's selected in a story's text take up to five rows below it. The text
  scrolls only if they would hide that word.
- A long word in a list takes further rows. The key words take ten rows at most, and then scroll.
- A story that's finished while it's open stays open.
- Undoing leaves the comfort level, the tab and the selection as they are.

### The record
- A name or a word that has a control character, a direction mark such as U+200E, a space at either end
  or a `"` at its start is written as a JSON string.
- A line that's no entry is damage, and so is a story or a word that's there twice in exactly the same
  spelling. The program also doesn't start if the record is the table or a list.
- Saving uses hidden files beside the record, which a crash may leave behind, and which do no harm.
- If the table comes to make a learned word just an inflected form, the word stands for its dictionary
  form, or for none if there are several.
- Progress leaves out a story whose file is missing. It has a word that stands for nothing, and says so.
- A record keeps each spelling that it has of a word, and Progress has the word once. Taking it back
  takes them all, and any other learned words that the table has merged with it.
- A word or a story that's taken back and gained again in one run isn't printed as gained.
- A record counts as changed if its bytes aren't those that this run last read or saved. Every change
  is then refused, even an undo, until the program is started again or the bytes are put back.
