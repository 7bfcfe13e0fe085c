# Notes

## Open questions about the spec
- **Should a full-width mark be refused after an odd line break in a heading, a choice or a comment?**
  The rule is for lines of prose, so `-> mill: Go`, U+2028, `－＞ inn` is one choice, though it looks like
  two. With an ASCII arrow it's refused, and so is either arrow after a break in prose.

## Rules that must always hold
1. A fact is called certain exactly when every route from the opening reveals it before that line.
2. A fact is called impossible exactly when no route reveals it before that line.
3. An example route starts at the opening, follows real choices to the line, and misses or reveals
   the fact as it says. So does a brief one, whatever the player picks where a row is left out.
4. A line that no route reaches is labeled unreachable, and what it reveals counts for nothing.
5. Each line stores only what differs from its dominator. No lookup reads more lines' changes than
   `--max-deltas`, or 64 if that wasn't given.
6. A damaged index is refused, and never gives a wrong verdict.
7. Indexing never overwrites the story or any other writing: an output file that's neither empty nor
   an index is refused, even if it was saved while the story was being read or indexed. A run that's
   refused or fails leaves no half index behind, except that a disk error may leave its hidden file.
   So may an interrupted or killed run, and a crash counts as killed. No command answers from an
   unfinished one. The next successful `index` to that output removes it, but one from overlapping
   killed runs or a disk error may stay.
8. A line's facts are never given to another line because it was commented out.
9. A check passes exactly when its line is reachable and every route to it has revealed the `?` fact,
   or none has revealed the `!` fact. No check is ever skipped or given to another line.
10. Replacing a story's checks with blank lines changes nothing that `ask`, `facts` or `lines` prints.
11. The program may read only what its command line names.
12. A brief route has only rows of the full route, in the same order, and keeps every choice made in a
    scene whose choices lead to different scenes.
13. No answer comes from a story that was seen to change as it was read.

## Other rules
- A line doesn't know its own facts: they count from the next line on.
- A second visit counts. A route may repeat lines, so in a loop a line's own fact, or a later
  line's, is *possible* there.
- Choices are always open, and facts are never forgotten.
- A question about a fact that the story never names is refused.
- An index stands alone, and answers for the story as it was when indexed, by its line numbers then.
  It holds the story's whole text, comments included.
- A name is one word of letters, digits, `_`, `-` and `.` that starts with a letter. Any visible
  character beyond ASCII counts as a letter, and a joiner or a variation selector may follow one.
  Names are compared byte for byte, so case matters. README.md has what a fact's name can't hold.
- A line that starts with a single `=` is refused, as it's likely a mistyped heading or choice.
- A `?` or `!` begins a check if white space of any kind and more text follow it, or a letter in the
  sense above. So `? 2` and `?…` are checks, and are likely to be refused, while `?2` is prose.
- A byte-order mark at the start of the file is skipped.
- Lines end with LF or CR LF. Any other line break, such as a lone CR or U+2028, is refused if it
  hides a heading, a choice, a mistyped arrow, facts or a check, or comes among facts or in a check,
  even just after its mark. Otherwise it's part of its line, so a `#` after it isn't a comment.
- `index` and `check` stop at the first mistake in a story, and `index` keeps the old index. A choice
  of an unknown scene, or a check on an unknown fact, is only reported if there's no other mistake.
- `SCENE:N` counts prose and choices, but not facts, checks, comments or blank lines. The line
  numbers of those four are refused.
- A check that's repeated for a line is reported where it was first written.
- The counts in `check`'s last line have commas, as in `100,000 checks`. Line numbers have none.
- An example route is a shortest one, counting each heading, each choice, and each line of prose
  that follows a reveal. Of two that are equally short, it's the one with the earlier choice where
  they part.
- A lookup only notices damage in the pages that it reads, which always include the first, so one
  question may be refused while another is answered. `lines` may have printed some lines before it's
  refused.
- A command stops with an error if its index is written to meanwhile, as by `cp`, judging by the
  file's size and time. Running `index` again doesn't disturb it.
- A run that's killed between its last write and its rename leaves a whole index as its hidden file,
  and that one does answer.
- A story can have up to about two billion scenes, and four billion choices, reveals, or lines in one
  scene. Past that, the program panics.
- In an index from before there were checks, any line that looks like one is prose. Earlier versions
  of the program say that a new index isn't one.
- Control characters in a story's text, tabs included, are shown as U+FFFD.
