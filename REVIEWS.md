# Reviews

## 2027-01-09, at 2c0fa65
I drove the built program on a terminal, at 80 by 24 unless it says otherwise. I found three bugs. None
loses data, and I saw no panic.

These went as the spec and the notes say:
- 90 random lessons of 144 keys or resizes each. The study list with its counts, the stories that it opens and
  the number that the key words open all agreed with a separate model, which tried every choice.
- A record that's a link, a dangling link, a hard link, in a missing folder, cut short, deleted during
  a run or used by two runs. A hangup, a termination and a kill. Odd file names, and a pipe as a story.
- French, Greek, Hindi, Persian and Chinese text, and 60 pages full of tabs, control characters and emoji.
- 3,000 stories of 800 words, 50,000 listed names, and 300,000 letters without a space. Starting and
  each key took under a second.

### Bugs, worst first
**1. A name in the middle of a sentence counts as a new word if a number comes before it.**
- Input: an empty table, the known words `in,at,moved,came,home`, and two stories. a.txt is
  `In 1990, Nora moved home.` and b.txt is `At 9, Nora came home.`
- Right answer: both are at 100.0%, and there's nothing to study. "Nora" isn't in the table, has a
  capital in the middle of a sentence and is never in lower case, so by NOTES.md she's a name. Rule 7
  keeps her off the study list and the key words. `In May, Nora moved home.` does get 100.0%, with "may"
  known.
- The program: both are at 75.0% and out of the narrowed library, and the one key word is "nora". With
  both listed, the study list is "nora ×2".
- With their other words known, these count the last name as a new word too: `We like Tom & Nora.`,
  `We met Tom (Nora's brother).`, `We met _Nora_ at home.`, and `Il voit M. Dupont.` if the space after
  the listed "M." is French typography's narrow no-break one, U+202F.

**2. An invisible character in the table makes a known word new, or puts a word on the study list twice.**
Text that's pasted from a web page can have such marks, and an editor doesn't show them.
- Input: the table has `nets,net` with a left-to-right mark, U+200E, at the end of the line, and then
  `netted,net`. The known words are `we,the,a,like,is,big,and,net`. a.txt is `We like nets and nets.` and
  b.txt is `The net is big.`
- Right answer: both are at 100.0%, since the learner knows "net". The same mark is ignored in a story's
  words and in the table's first column.
- The program, with no warning: a is at 60.0% and b at 75.0%. With both listed, the study list is "net ×3".
- Now take "net" out of the known words, and list just `We like nets and nets. The net is a net.` SPEC.md
  has each dictionary form once, so the study list should be "net ×4". The screen has "net ×4" and then
  "net ×2".

**3. The study list loses the count of a word that has 15 or more characters.**
- Input: the table is `Geschwindigkeit,Geschwindigkeit` and `banks,bank (of a river)`, and the known
  words are `we,the,like,and`. List `We like the Geschwindigkeit and the Geschwindigkeit, banks and
  banks.`, and press `2`.
- Right answer: "Geschwindigkeit ×2" and "bank (of a river) ×2", as they're printed on quitting. Each
  word on the study list has its count, and the rest of these rows is nearly empty.
- The program: "Geschwindigkeit …" and "bank (of a river…". With the meanings "bank (side of a river)"
  and "bank (side of a road)", both rows are "bank (side of a …", so the tutor can't see which one `k`
  will learn.

### For the owner to decide
I tried each of these. They look deliberate, but could hurt a tutor.
- **A name that only begins sentences now reaches the study list more easily.** List `Nora likes the net.`,
  `Nora likes the storm.` and `We like Nora.`, and it has "nora ×2", though the third story shows that
  she's a name. A name that's first on a line of hard-wrapped text is missed too. Should a name that
  one story shows count as a name in the others?
- **`f` on an unlisted story can teach less than the preview behind it says.** With the ticket's a
  listed, b's preview is "net ×2", which opens c. `f` on b says "No new word is repeated in this story",
  and finishing it learns nothing. This is the open question in NOTES.md.
- **Some of a word's stories can't be seen.** With twelve listed stories that use "net", titled like
  "The Adventure of the Boat 5", its row has five of them and no sign that there are more. Going down to
  the next word shows the last few, and Up, Down and Page Down never show the middle ones.
- **A known word with a space in it silently counts for nothing.** `to go`, `the; to` and
  `harbor # week 2` are all accepted, and none of those words is then known. Should they get a warning?
- **One stray .txt file stops the program,** which names it: another learner's record in UTF-16, a lock
  file like Word's `~$a.txt`, or a link out of the folder, even one to the record that was given. For the
  link, it also prints advice about package.stet, which a tutor can't use.
- **A tab at either end of a tab-separated line of the table is refused,** with the line's number, though
  a stray tab on a line with a comma is just spacing.

## 2027-01-09, again, at 450f878
I drove the built program on a terminal, and looked where the first review didn't. I found two more
bugs. Neither loses data, and I saw no panic. The code is as it was, so the three above are still open.

These went as the spec and the notes say:
- 120 random lessons of 250 keys. Typed one at a time or all at once, they left the same record and
  printed the same. With clicks, the wheel and resizes down to 1 by 1 among them, none panicked.
- 800 random texts with listed forms and names. The study list stayed the same when the story or the lists
  had curly apostrophes, U+2011 hyphens, separate accents, no-break spaces or CR LF, and when the story
  or the names had soft hyphens.
- Other keys while a dialog is open, Ctrl-Z and Ctrl-C, `x` until nothing is left, a linked folder, a table
  and known words from pipes, and output to a pipe or a file, which is refused.
- Key words in five libraries of 100 to 1,000 stories, against a separate local search. It never beat a
  finished search, and beat one that stopped early by one story at most.
- 5,000 stories all listed, 30,000 learned words, ten novels of 200,000 words, a table of 1.5 million lines
  and thousands of ambiguous forms. Starting took a second at most, and a key about 0.3 s at most.

### Bugs, worst first
**1. In Greek, a new word that follows a question is taken for a name, so the story looks easier.**
Greek's question mark is `;`.
- Input: an empty table, the known words `θέλεις,ψωμί,νερό,πολύ`, and two stories. a.txt is
  `Θέλεις ψωμί; Πεινάω πολύ.` ("Do you want bread? I'm very hungry.") and b.txt is
  `Θέλεις νερό; Πεινάω πολύ.`
- Right answer: both are at 75.0% and aren't readable, and with both listed the study list is "πεινάω ×2".
  The word begins a sentence, and by NOTES.md a name has a capital in the middle of one. That's what the
  program gives with a full stop in place of the `;`. It also gives 75.0% with U+037E, which looks the
  same, but which Unicode normalizes to `;`.
- The program, with no warning: both have 3 words, are at 100.0% and are offered as readable. With both
  listed, the study list is empty. This breaks rules 1 and 4.

**2. A word in double quotes is refused if there's a space beside the quotes.** This one is small, since
the program gives the line's number.
- Input: the table is `banks,"bank (river, lake)"`, and the story is `We like banks.` The known words are
  `we, like, "bank (river, lake)"`, with a space after each comma, as in sample/known.txt.
- Right answer: it starts, and every word is familiar, as happens without that last space. NOTES.md says
  that a word with a comma goes in double quotes, and spaces around any other word are ignored.
- The program doesn't start, and says "line 1: a quotation mark is out of place". It does the same for the
  table's line with a space after its first comma, or with an unseen one at its end.

### For the owner to decide
I tried each of these. Most are named in NOTES.md or README.md, but could hurt a tutor.
- **German nouns that the table leaves out all pass for names.** With just `der,das,im,flickt` known,
  `Der Fischer flickt das Netz im Hafen.` is at 100.0%, though the learner knows four words of seven. So is
  Dutch `'t Regent hard.` with `'t,hard` known, since its capital is on the second word. Should a tutor be
  able to turn guessing off, or see a story's names without reading it through?
- **A renamed story silently loses its place in the record.** A listed one drops off the list, and a read
  one is offered again. A new story that's saved under a read one's file name counts as read, and is left
  out of the narrowed library. No screen says that the record has a story whose file is missing.
- **A known word with 's is new.** With "wolf" known and no `'s` in the table, "wolf's" counts against the
  story and reaches the study list. So does "Nora'll", even if "Nora" is a listed name.
- **A name can reach the study list through the table.** With the line `Tom's,Tom`, the study list has
  "Tom", even if `--names` lists him. If it doesn't, a plain "Tom" in mid-sentence counts too. Rule 7 says
  that this never happens, and NOTES.md that listing "Tom's" doesn't stop "Tom" from being a name, but its
  other rules allow both.
- **Text from a PDF or another keyboard makes known words new.** "ﬁsh" with a ligature isn't "fish", and
  "har-" and "bor" across a line break are two words. "don´t" and "don‘t" are "don" and "t", and Ukrainian
  "мʼяч" with U+02BC isn't "м'яч". All of those reach the study list.
- **A listed `no.` takes the "no" that ends a sentence.** With `no.,number` in the table and "no" known,
  `He said no. We say no.` puts "number" on the study list.
- **Long titles and meanings can look the same where the tutor has to choose.** At 80 columns, chapters 1
  and 2 of "The Adventures of Sherlock Holmes, Retold" have the same title in the library, the preview and
  the dialog for `f`. The dialogs for `k` and `f` cut a meaning at about 40 characters.
- **Resizing the terminal loses the place in an open story.** Going from 80 columns to 140 moved a story of
  100 paragraphs from its 28th to its 37th.

The first review's bug 1 has one more case. With `p.m.` known, "Nora" is a new word in `At 6 p.m., Nora came.`
