# Notes

## Open questions about the spec
- **Does a second visit count?** In a loop, a line can come after its own fact, or after a later
  line's. A route may repeat lines here, so such a fact is *possible*, and not *impossible*.
- **Can a choice depend on a fact, or a fact be forgotten?** The spec has neither, so every choice
  is always open. If the game does lock choices, *certain* and *impossible* still hold, but an
  example route may be one that the game wouldn't allow.
- **What of a fact that the story never names?** It's most likely a typo, so the question is refused
  rather than answered with *impossible*.
- **May `index -o` replace a file that isn't an index?** It's refused, unless the file is empty, since
  it may be a story, or the source of one that's piped in. The alternative is to replace any file,
  as a compiler does.
- **Is a near miss of `->` a mistake?** `--> inn`, `- > inn` and `→ inn` are prose. As a scene's first
  choice, one is lost with no warning, and a fact can then be called certain. Refusing them, as
  `=> inn` is, would also refuse prose that starts that way.
- **Whose are the facts below a comment?** They go to the nearest line above it. So commenting out a
  choice, but not its `+` line, gives its facts to the line before. They could be refused.
- **Are two spellings of `é` one name?** One character and `e` with an accent look the same, but make
  two facts. Names could be normalized.
- **Should a stale index be noticed?** After the story is edited, the old index answers with no
  warning, by its old line numbers. It could keep the story's path and time.
- **May an interrupted `index` leave a hidden file?** Ctrl-C or a kill leaves the old index whole, with
  a `.NAME.….saving~` beside it until the next `index`. Catching Ctrl-C would need tasks, which
  make every `ask` start more slowly.

## Rules that must always hold
1. A fact is called certain exactly when every route from the opening reveals it before that line.
2. A fact is called impossible exactly when no route reveals it before that line.
3. An example route starts at the opening, follows real choices to the line, and misses or reveals
   the fact as it says.
4. A line that no route reaches is labeled unreachable, and what it reveals counts for nothing.
5. Each line stores only what differs from its dominator, and a lookup never has to read a long
   chain of differences.
6. A damaged index is refused, and never gives a wrong verdict.
7. Indexing never overwrites the story or any other writing, or leaves half an index in the old
   one's place.

## Other rules
- A line doesn't know its own facts: they count from the next line on.
- A name is one word of letters, digits, `_`, `-` and `.` that starts with a letter. Any visible
  character beyond ASCII counts as a letter, and a joiner or a variation selector may follow one.
  Names are compared byte for byte, so case matters.
- A line that starts with a single `=` is refused, as it's likely a mistyped heading or choice.
- A line is refused if it looks like a heading, a choice, facts, a comment or a blank, but an
  invisible character would make it prose. A byte-order mark at the start of the file is skipped.
- Lines end with LF or CR LF. Any other line break, such as a lone CR or U+2028, is refused if it
  hides a heading, a choice or facts, or comes among facts. Otherwise it's part of its line.
- Indexing stops at the first mistake in a story, and keeps the old index.
- `SCENE:N` counts prose and choices, but not facts, comments or blank lines. The line numbers of
  those three are refused.
- An example route is a shortest one, counting each heading, each choice, and each line of prose
  that follows a reveal. Of two that are equally short, it's the one with the earlier choice where
  they part.
- A lookup only notices damage in the pages that it reads, so one question may be refused while
  another is answered. `lines` may have printed some lines before it's refused.
- A command stops with an error if its index is written to meanwhile, as by `cp`, judging by the
  file's size and time. Running `index` again doesn't disturb it.
- A story can have up to about two billion scenes, and four billion choices, reveals, or lines in one
  scene. Past that, the program panics.
- An index in the first format gives the same answers as a new one. Earlier versions of the program
  say that a new one isn't an index.
- Control characters in a story's text, tabs included, are shown as U+FFFD.
