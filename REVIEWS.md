# Reviews

## 2027-01-09, at c12d2be
One bug was found, and no wrong verdict or route.

### Bug: `index` overwrites writing that reaches its output after the run has begun
Input, where `draft` doesn't exist yet, and `sleep` stands for a slow exporter:

    (sleep 1; cat examples/miller.story) | tee draft | knows index /dev/stdin -o draft

Or with another file's text, where `out` doesn't exist yet:

    (cat examples/miller.story; sleep 2) | knows index /dev/stdin -o out &
    sleep 1; echo 'my new chapter' > out; wait

**The right answer** is to exit with 2, say that the output isn't an index, and leave it alone, as
happens if the text is there from the start. Rule 7 in NOTES.md says that indexing never overwrites
the story or any other writing, and README.md that it "replaces an index or an empty file, and no
other". In both cases the text had been in the file before it was replaced, in the second for a
whole second.

**The program** prints its usual summary, exits with 0, and replaces the file with the index, in 3 of
3 tries. `draft` is no longer a story, and `my new chapter` is gone for good. It needs no pipe: a file
saved 0.2 s into indexing the `crossing` story from bench/stories.py is lost too. It's a rare slip,
since the output has to be given the name of some writing.

### Known gaps, for the owner to decide
README.md or NOTES.md names each of these, and some were settled before. Each was tried.
- **Other misspelled arrows give a false "certain".** With `⇒ inn`, `⟶ inn`, `−> inn` (a minus sign)
  or `－＞ inn` as a scene's first choice, that way round the mill is lost, and `? dead` passes.
- **A mark in another form is prose, so its check is skipped.** A Chinese or Japanese keyboard types
  `？ dead` and `！dead`, which give `0 checks` and exit code 0. So does `?? dead`. Likewise
  `+ dead，key`, with that keyboard's comma, is one fact, so a later `! dead` can pass.
- **A `#` after a soft line break isn't a comment.** `-> inn: Walk`, U+2028, `# -> mill`, and then
  `+ dead` on the next line, makes `dead` certain at the inn.
- **The two spellings of `é` are two facts.** `! café` passes below a `+ café` that's typed the other
  way, if its own spelling is revealed later.
- **An old index still says "certain"** after the reveal has been moved, with no warning.
- **`--brief` keeps small talk that decides the fact,** which is the open question in NOTES.md. It does
  so even if every choice in the scene reveals it, so that any pick would do.
- **Some stories are slow,** though none that a writer is likely to have. A scene with 60,000 choices,
  whose heading reveals 60,000 different facts, took 9.5 s to index, where README.md says 1.5 s.
  100,000 checks below a place where 20,000 facts change took 4.7 s. In a million-line story, 10,000
  failures near the opening took 5.4 s with `--brief`, and 0.2 s without.

### What was tried, and was right
- Thousands of random stories, against a new model of the documents: every byte that `check` prints
  (plain, `--route` and `--brief`), `ask`'s verdicts and routes, `facts`, and the rows of `lines`. They
  had loops, ties, unreachable scenes, small talk that reveals facts, long lines and names, odd white
  space, CR LF, a byte-order mark, and prose that looks like markup or like the program's output.
- Indexes of 400 random stories, made by three earlier versions, in all three formats. Each that was
  made answers as its own version does.
- A 16 KB index, cut short at every byte and with a bit flipped in every byte. All were refused.
- Outputs that are links, pipes, folders or the story itself, six runs at once, a killed run, a closed
  standard output, the program piped into itself, and odd line numbers and limits.
- Million-line stories in all five shapes, a hub with 100,000 choices, and a line of 50 MB.

## 2027-01-09, at f111be2
This review looked where the one above didn't. The code is the same, so that one's bug still stands.
Two more bugs were found, and both are rare.

### Bug: `check` can pass a story that's saved while it's being read, though both versions fail
Input, where the edit moves a reveal from the end of a scene to its start, and adds a line:

    story() { printf '== a\n%6s\n' "$1"; yes 'Some prose.' | head -n 1000000
              printf '%6s\n-> b\n== b\n! dead\n== cut\n+ dead\n' "$2"; }
    story '' '+ dead' > old; { story '+ dead' ''; echo 'More.'; } > new
    for i in $(seq 100); do cp old s; knows check s & cat new 1<> s; wait; done

**The right answer** is `b needs dead to be impossible, but it's certain` and exit code 1, which is
what `old` and `new` each give, or else to exit with 2 and say that the story changed. By rule 9, a `!`
check passes only if no route has revealed its fact, and here every route has, before and after.

**The program** printed `1 check: 1 passed, 0 failed, 0 unreachable` and exited with 0, in 94 of 200
tries. That's the answer for the start of `old` joined to the end of `new`, a story that was never in
the file. The save has to come within milliseconds of the run's start, as when both are set off together.
- That save writes over the file without emptying it. With an ordinary one, which empties it first, a
  check passed in the same false way in 3 of 1,900 tries, on stories of 1 and 10 MB.
- An ordinary save can also be taken for whole when it's half done, with exit code 0. `check` printed
  `0 checks` in 2 of 1,500 tries on a story of 100 KB. With `cp new s` begun during `index s`, the old
  index was replaced by one of just the first part of `new`, in 6 of 300 tries.
- No wrong answer was seen when the save kept the file's size, or renamed a new file into place.

### Bug: a line that's indented with U+2800 is prose, which gives a false "certain"
U+2800, the Braille blank, shows as empty space, and people paste it to indent text where spaces would
be stripped. Input:

    printf '== road\n\342\240\200-> inn\n-> mill\n== mill\n+ dead\n-> inn\n== inn\n? dead\n' > s
    knows check s

**The right answer** is to refuse line 2 and exit with 2, as happens with U+3164, another blank that's
used that way. NOTES.md says that a line is refused if it looks like a choice or a check, but an
invisible character would make it prose. Reading it as a choice, and failing the check, would do too.

**The program** loses the way round the mill. `check` prints `1 passed` and exits with 0, and `ask`
says that `dead` is certain at the inn. Before `? dead`, the same character skips the check, and after
`+ dead` it makes another fact that looks the same. U+FFFC and U+FFF9 to U+FFFB, which some editors
don't show, also lose the choice.

### Known gaps, for the owner to decide
These follow from what README.md or NOTES.md says, and aren't in the list above. Each was tried.
- **A choice in a list is prose.** With `* -> inn`, `• -> inn` or `1. -> inn` as a scene's first choice,
  that way round the mill is lost, and `? dead` passes. Only `- -> inn` is refused.
- **A reveal can be lost without a word,** so that a later `! dead` passes, if `dead` is revealed
  somewhere else too. That happens with a full-width `＋ dead`, and with `+ dead.`, whose full stop is
  part of the name.
- **Only `#` comments a line out.** Below `// -> mill` or a full-width `＃ -> mill`, `+ dead` still
  counts, and is certain from there on. That's the slip that rule 8 is about.
- **A loop with many ways in can take 40 s,** where README.md says 15 s at that size. The story had
  20,000 scenes in a row, each with a new fact and a way into the next part of a map. The map had
  80,000 rooms, 10 wide, with 8 doors each. It took 2 s with the scenes in order, and 40 s shuffled.
- **The order of the scenes can make an index 40 times as large.** A menu that skips to any of 100,000
  scenes in a row, with 20,000 facts, gave 12 MB in order. Shuffled, it gave 489 MB, and took 1.1 GB of
  memory.
- **The first mistake isn't always the one reported,** though NOTES.md says so. Text that isn't UTF-8
  on line 4 is reported ahead of a bad arrow on line 2. It does no harm.
- **Direction marks are shown as U+FFFD,** as control characters are, which spoils quoted Hebrew or
  Arabic that has them.

### What was tried, and was right
- 4,000 random stories against a new model that works line by line: all that `lines` prints, with each
  dominator and its changes, the counts of lines, scenes and facts, and `ask` by label and by number,
  including numbers that are refused. They had up to 1,300 facts, and names, lines and gaps of the
  sizes at which the code changes its method.
- One of 16 mistakes planted in each of those, often with another below it. `check`, and `index` from
  a file and from a pipe, all named the right line, and the old index was kept.
- Every control, format and space character before and inside an arrow, UTF-16, merge conflicts, and
  a story joined to itself.
- 3,000 indexes that were spliced with another, added to, or had blocks zeroed or swapped, or line ends
  changed. Each was refused, or answered as a whole one does.
- Outputs such as `story/`, `missing/../story`, links to those, hard links and names of 255 bytes.
  Scenes, facts and files named `help`, and pipes that don't block.
- A dozen more shapes of 100,000 scenes, such as a chapter menu and a shared game-over scene, and a
  story of 4.6 GB with 141 million lines.
