# Reviews

## 2027-01-09, at c12d2be
One bug was found, and no wrong verdict or route.

### Bug: `index` overwrites writing that reaches its output after the run has begun
Input, where `draft` doesn't exist yet, and `sleep` stands for a slow exporter:

    (sleep 1; cat examples/miller.story) | tee draft | knows index /dev/stdin -o draft

Or with another file's text, where `out` doesn't exist yet:

    (cat examples/miller.story; sleep 2) | knows index /dev/stdin -o out &
    sleep 1; echo 'my new chapter' > out; wait

**The right answer** is to exit with 2, say that the output isn't an index, and leave it alone, as
happens if the text is there from the start. Rule 7 in NOTES.md says that indexing never overwrites
the story or any other writing, and README.md that it "replaces an index or an empty file, and no
other". In both cases the text had been in the file before it was replaced, in the second for a
whole second.

**The program** prints its usual summary, exits with 0, and replaces the file with the index, in 3 of
3 tries. `draft` is no longer a story, and `my new chapter` is gone for good. It needs no pipe: a file
saved 0.2 s into indexing the `crossing` story from bench/stories.py is lost too. It's a rare slip,
since the output has to be given the name of some writing.

### Known gaps, for the owner to decide
README.md or NOTES.md names each of these, and some were settled before. Each was tried.
- **Other misspelled arrows give a false "certain".** With `⇒ inn`, `⟶ inn`, `−> inn` (a minus sign)
  or `－＞ inn` as a scene's first choice, that way round the mill is lost, and `? dead` passes.
- **A mark in another form is prose, so its check is skipped.** A Chinese or Japanese keyboard types
  `？ dead` and `！dead`, which give `0 checks` and exit code 0. So does `?? dead`. Likewise
  `+ dead，key`, with that keyboard's comma, is one fact, so a later `! dead` can pass.
- **A `#` after a soft line break isn't a comment.** `-> inn: Walk`, U+2028, `# -> mill`, and then
  `+ dead` on the next line, makes `dead` certain at the inn.
- **The two spellings of `é` are two facts.** `! café` passes below a `+ café` that's typed the other
  way, if its own spelling is revealed later.
- **An old index still says "certain"** after the reveal has been moved, with no warning.
- **`--brief` keeps small talk that decides the fact,** which is the open question in NOTES.md. It does
  so even if every choice in the scene reveals it, so that any pick would do.
- **Some stories are slow,** though none that a writer is likely to have. A scene with 60,000 choices,
  whose heading reveals 60,000 different facts, took 9.5 s to index, where README.md says 1.5 s.
  100,000 checks below a place where 20,000 facts change took 4.7 s. In a million-line story, 10,000
  failures near the opening took 5.4 s with `--brief`, and 0.2 s without.

### What was tried, and was right
- Thousands of random stories, against a new model of the documents: every byte that `check` prints
  (plain, `--route` and `--brief`), `ask`'s verdicts and routes, `facts`, and the rows of `lines`. They
  had loops, ties, unreachable scenes, small talk that reveals facts, long lines and names, odd white
  space, CR LF, a byte-order mark, and prose that looks like markup or like the program's output.
- Indexes of 400 random stories, made by three earlier versions, in all three formats. Each that was
  made answers as its own version does.
- A 16 KB index, cut short at every byte and with a bit flipped in every byte. All were refused.
- Outputs that are links, pipes, folders or the story itself, six runs at once, a killed run, a closed
  standard output, the program piped into itself, and odd line numbers and limits.
- Million-line stories in all five shapes, a hub with 100,000 choices, and a line of 50 MB.
