# Notes

## Open questions about the spec
- **Does a crash count as killed, in rule 7?** It does here. A run that's out of memory, or panics
  past the limits on a story's size, ends at once and leaves its hidden file for the next `index`.
  Avoiding that would take a second pass over the story, or a second copy of the index.
- **Does a `#` after a soft line break begin a comment?** An editor may show it on a line of its
  own, but here it's more words of the line that it's in, and a `+` below gives facts to that line.

## Rules that must always hold
1. A fact is called certain exactly when every route from the opening reveals it before that line.
2. A fact is called impossible exactly when no route reveals it before that line.
3. An example route starts at the opening, follows real choices to the line, and misses or reveals
   the fact as it says.
4. A line that no route reaches is labeled unreachable, and what it reveals counts for nothing.
5. Each line stores only what differs from its dominator. No lookup reads more lines' changes than
   `--max-deltas`, or 64 if that wasn't given.
6. A damaged index is refused, and never gives a wrong verdict.
7. Indexing never overwrites the story or any other writing: an output file that's neither empty nor
   an index is refused. A run that's refused or fails leaves no half index behind. Only an
   interrupted or killed run may leave its hidden file. No command answers from an unfinished one,
   and the next successful `index` to that output removes it.
8. A line's facts are never given to another line because it was commented out.

## Other rules
- A line doesn't know its own facts: they count from the next line on.
- A second visit counts. A route may repeat lines, so in a loop a line's own fact, or a later
  line's, is *possible* there.
- Choices are always open, and facts are never forgotten.
- A question about a fact that the story never names is refused.
- An index stands alone, and answers for the story as it was when indexed, by its line numbers then.
  It holds the story's whole text, comments included.
- A name is one word of letters, digits, `_`, `-` and `.` that starts with a letter. Any visible
  character beyond ASCII counts as a letter, and a joiner or a variation selector may follow one.
  Names are compared byte for byte, so case matters.
- A line that starts with a single `=` is refused, as it's likely a mistyped heading or choice.
- A line is refused if it looks like a heading, a choice, facts, a comment or a blank, but an
  invisible character would make it prose. A byte-order mark at the start of the file is skipped.
- Lines end with LF or CR LF. Any other line break, such as a lone CR or U+2028, is refused if it
  hides a heading, a choice, a mistyped arrow or facts, or comes among facts. Otherwise it's part of
  its line.
- Indexing stops at the first mistake in a story, and keeps the old index.
- `SCENE:N` counts prose and choices, but not facts, comments or blank lines. The line numbers of
  those three are refused.
- An example route is a shortest one, counting each heading, each choice, and each line of prose
  that follows a reveal. Of two that are equally short, it's the one with the earlier choice where
  they part.
- A lookup only notices damage in the pages that it reads, so one question may be refused while
  another is answered. `lines` may have printed some lines before it's refused.
- A command stops with an error if its index is written to meanwhile, as by `cp`, judging by the
  file's size and time. Running `index` again doesn't disturb it.
- A run that's killed between its last write and its rename leaves a whole index as its hidden file,
  and that one does answer.
- A hidden file stays if the disk won't remove it, or if runs overlapped and the folder can't be
  listed. Other outputs' hidden files always stay, but `index` may name them on standard error
  while it clears up after overlapping runs.
- A story can have up to about two billion scenes, and four billion choices, reveals, or lines in one
  scene. Past that, the program panics.
- An index in the first format gives the same answers as a new one. Earlier versions of the program
  say that a new one isn't an index.
- Control characters in a story's text, tabs included, are shown as U+FFFD.
