#!/bin/sh
# Tests the output and exit codes of the built program, $PROGRAM. It runs in an empty folder.
set -eu

# Runs a command, saves what it prints in the files out and err, and checks its exit code.
expect_exit() {
  expected_code=$1
  shift
  code=0
  "$@" > out 2> err || code=$?
  if [ "$code" != "$expected_code" ]; then
    echo "$*: expected exit code $expected_code, but got $code: $(cat err)"
    exit 1
  fi
}

expect_text() {
  grep -qF -- "$2" "$1" || { echo "expected '$2' in $1, but got: $(cat "$1")"; exit 1; }
}

printf '== road\n-> mill\n-> inn\n== mill\n+ dead\n-> inn\n== inn\n' > story
expect_exit 0 "$PROGRAM" index story -o index
expect_exit 0 "$PROGRAM" ask index mill:1 dead
expect_text out 'certain:'
expect_exit 1 "$PROGRAM" ask index inn dead
expect_text out 'possible:'

# A story that isn't a plain file can't be read in pieces, and gives the same index.
mkfifo pipe
cat story > pipe &
expect_exit 0 "$PROGRAM" index pipe -o piped
cmp index piped

expect_exit 0 "$PROGRAM" index story -o index --max-deltas 1
cat story | expect_exit 0 "$PROGRAM" index /dev/stdin -o piped --max-deltas 1
expect_text out 'in 1 snapshot'
cmp index piped

# `check` reads from either kind of pipe.
{ cat story; echo '? dead'; } > checked
cat checked > pipe &
expect_exit 1 "$PROGRAM" check pipe
expect_text out "pipe:7: inn needs dead to be certain, but it's possible"
cat checked | expect_exit 1 "$PROGRAM" check /dev/stdin
expect_text out '/dev/stdin:7: inn needs dead'

# It names the story as it was given, even in Latin-1, if the disk allows such a name.
latin=$(printf 'caf\351')
if cp checked "$latin" 2> err; then
  expect_exit 1 "$PROGRAM" check "$latin"
  [ "$(head -c 7 out)" = "$latin:7:" ] || { echo "the name was changed: $(cat out)"; exit 1; }
fi

expect_exit 0 "$PROGRAM" index story -o /dev/null
expect_text out '3 scenes'

ln -s story link
expect_exit 2 "$PROGRAM" index story -o link
expect_text err 'would overwrite the story'

# Nothing tells which file a pipe's story came from.
cp story draft
cat draft | expect_exit 2 "$PROGRAM" index /dev/stdin -o draft
cmp story draft

# A chapter is saved to the output while the story is still arriving. The story is more than a pipe
# holds, so `index` has begun to read it by then.
{ cat story; yes 'Some prose.' | head -n 300000; echo 'my new chapter' > chapter; } |
  expect_exit 2 "$PROGRAM" index /dev/stdin -o chapter
expect_text err "chapter isn't an index"
expect_text chapter 'my new chapter'

# A story is written over as it's read. Both versions fail their check, but the start of the old one
# with the end of the new one would pass.
version() {
  printf '== a\n%6s\n' "$1"
  yes 'Some prose.' | head -n 1000000
  printf '%6s\n-> b\n== b\n! dead\n== cut\n+ dead\n' "$2"
}
version '' '+ dead' > old
{ version '+ dead' ''; echo 'More.'; } > new
for _ in $(seq 30); do
  cp old saved
  { "$PROGRAM" check saved > out 2>&1 || echo "exit $?" >> out; } &
  cat new 1<> saved
  wait
  case $(cat out) in
    *"but it's certain"*'exit 1' | *changed*'exit 2') ;;
    *) echo "check answered for neither version: $(cat out)"; exit 1 ;;
  esac
done

# While `lines` waits for its reader, `cp` writes another index of the same size over its file.
for way in b c; do
  { echo '== a'; yes 'Some prose.' | head -n 30000; printf '%s\n' "-> $way" '== b' '== c'; } > long
  "$PROGRAM" index long -o "to_$way" > out
done
touch -t 202001010000 to_b
{ "$PROGRAM" lines to_b 2> err || echo "exit $?"; } | { read -r _; cp to_c to_b; cat > out; }
expect_text out 'exit 2'
expect_text err changed

# `index` puts a new file in the old one's place, so a command that has begun can finish.
"$PROGRAM" lines to_c > expected
"$PROGRAM" lines to_c | { dd bs=1 count=1 2> err; "$PROGRAM" index story -o to_c > summary; cat; } > out
cmp expected out

# Usage: expect_quiet_stop ARGUMENT...
expect_quiet_stop() {
  { "$PROGRAM" "$@" 2> err || echo "exit $?" >> err; } | head -n 1 > out
  [ "$(cat err)" = 'exit 141' ] || { echo "$* | head: expected a quiet 141: $(cat err)"; exit 1; }
}

# Each of these answers is far more than a pipe holds.
awk 'BEGIN {
  for (n = 0; n < 20000; n++) { print "== s" n; print "+ f" n; print "? f" n; print "-> s" n + 1 }
  print "== s" n
}' > long
"$PROGRAM" index long -o many > out
expect_quiet_stop check long
expect_quiet_stop check long --route
expect_quiet_stop lines many
expect_quiet_stop facts many s20000
expect_quiet_stop ask many s20000 f0 --route

# Output that's lost in any other way is an error.
if [ -w /dev/full ]; then
  for command in 'lines many' 'facts many s9' 'ask many s9 f0 --route' 'index long -o many' \
    'check long'; do
    expect_exit 2 sh -c "\"\$PROGRAM\" $command > /dev/full"
    expect_text err 'the disk is full'
  done
fi

# These have the names that killed runs leave. The output's own goes, even by way of a link. One from
# an overlapping run stays, and so does another output's, without a word.
mkdir saves
ln -s saves/index shortcut
touch saves/.index.notes saves/.index.fr.0123456789abcdef.saving~
touch saves/.index.83cf8e8f9081468b-3.saving~
expect_exit 0 "$PROGRAM" index story -o saves/index
[ ! -s err ] || { echo "another run's file caused a message: $(cat err)"; exit 1; }
ls -A saves > expected
for output in saves/index shortcut; do
  touch saves/.index.83cf8e8f9081468b.saving~
  expect_exit 0 "$PROGRAM" index story -o "$output"
  [ ! -s err ] || { echo "clearing up caused a message: $(cat err)"; exit 1; }
  ls -A saves | diff expected -
done
expect_text expected .index.notes
expect_text expected .index.fr.

expect_exit 2 "$PROGRAM" ask missing inn dead
expect_text err 'no such file or folder'

expect_exit 0 "$PROGRAM" --help
expect_text out usage
