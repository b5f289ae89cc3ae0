# Notes

## Open questions
- **Is a half-known ambiguous form familiar?** The program can't tell which meaning a sentence uses,
  so it takes the cautious view. The form is marked, and counts as unfamiliar until all of its
  meanings are known.
- **What is comfortable, dense or repeated?** SPEC.md gives no numbers. Here they are 95% of the
  words (the tutor can change that), 4 unfamiliar words within 10, and twice in one story.
- **Should the reading list outlast a session?** SPEC.md doesn't ask for it, so the program writes
  no files. It prints the reading list and the study list when it ends.

## Rules that must always hold
1. A story is offered as readable exactly when enough of its words are familiar. Every occurrence of
   a word counts, and names count neither for it nor against it.
2. An ambiguous form is marked whenever only some of its meanings are known.
3. No dense patch of unfamiliar words goes without a warning.
4. The study list names each dictionary form once. It has the repeated new words of the stories on
   the reading list, and nothing else.
5. The preview keeps its promise. It names just those other stories that aren't readable now, and
   would be once the words were learned.
6. Removing a story from the reading list undoes exactly its contribution. A word that another
   listed story repeats stays.
