# Notes

## Rules that must always hold
1. A fact is called certain exactly when every route from the opening reveals it before that line,
   and impossible exactly when no route does.
2. A line that no route reaches is labeled unreachable, and what it reveals counts for nothing.
3. An example route starts at the opening, follows real choices to the line, and misses or reveals
   the fact as it says. So does a brief one, whatever the player picks where a row is left out. It has
   only rows of the full route, in the same order, and keeps every choice made in a scene whose
   choices lead to different scenes.
4. A check passes exactly when its line is reachable and its fact is certain there, for a `?`, or
   impossible, for a `!`. No check is ever skipped.
5. A line's facts and checks are never given to another line, even if it has been commented out.
6. Replacing a story's checks with blank lines changes nothing that `ask`, `facts` or `lines` prints.
7. Each line stores only what differs from its dominator. No lookup reads more lines' changes than
   `--max-deltas`, or 64 if that wasn't given.
8. A damaged index is refused, and never gives a wrong verdict. No answer comes from an unfinished
   index, or from a story that was seen to change as it was read.
9. Indexing never overwrites the story or any other writing. An output file that's neither empty nor
   an index is refused, even if it was saved while the story was being read or indexed.
10. A run that's refused or fails leaves no half index behind. Only a disk error, an interruption, a
    kill or a crash may leave its hidden file. The next successful `index` to that output removes
    that, unless it's from a disk error or from overlapping killed runs.
11. The program may read only what its command line names.

## Other rules

### Reading a story
- A name is one word of letters, digits, `_`, `-` and `.` that starts with a letter. Any visible
  character beyond ASCII counts as a letter. So `?…` is a check, and so is `? 2`, since white space of
  any kind may follow the mark, while `?2` is prose.
- A line that starts with a single `=` is refused, as it's likely a mistyped heading or choice.
- A byte-order mark at the start of the file is skipped.
- Lines end with LF or CR LF. Any other line break, such as a lone CR or U+2028, is refused if it
  hides a heading, a choice, a mistyped arrow, facts or a check, or comes among facts or in a check,
  even just after its mark. Otherwise it's part of its line, so a `#` after it isn't a comment.
- A full-width mark after such a break is refused only in prose, and not in a heading, a choice or a
  comment.
- `index` and `check` report only the first mistake in a story, with two exceptions. Text that isn't
  UTF-8 is reported ahead of any other mistake, even an earlier one. A choice of an unknown scene, or a
  check on an unknown fact, is only reported if there's no other mistake.
- A story can have up to about two billion scenes, and four billion choices, reveals, or lines in one
  scene. Past that, the program panics.

### Answers
- A second visit counts. A route may repeat lines, so in a loop a line's own fact, or a later
  line's, is *possible* there.
- A question about a fact that the story never names is refused.
- `SCENE:N` counts prose and choices, but not facts, checks, comments or blank lines. The line
  numbers of those four are refused.
- A check that's repeated for a line is reported where it was first written.
- The counts in `check`'s last line have commas, as in `100,000 checks`. Line numbers have none.
- An example route is a shortest one, counting each heading, each choice, and each line of prose
  that follows a reveal. Of two that are equally short, it's the one with the earlier choice where
  they part.
- Control characters in a story's text, including tabs and direction marks, are shown as U+FFFD.

### Index files
- A lookup only notices damage in the pages that it reads, which always include the first, so one
  question may be refused while another is answered. `lines` may have printed some lines before it's
  refused.
- A command stops with an error if its index is written to meanwhile, as by `cp`, judging by the
  file's size and time. Running `index` again doesn't disturb it.
- A run that's killed between its last write and its rename leaves a whole index as its hidden file,
  and that one does answer.
- Earlier versions of the program say that a new index isn't one.
