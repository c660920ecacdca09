#!/bin/sh
# Tries to overwrite each input by each of its other names, on a real disk.
set -e

mkdir kept sub
printf 'id,year\na,1990\nb,1991\n' > kept/papers
printf 'citing,cited\nb,a\n' > kept/citations
printf 'a\n' > kept/references
printf 'Young\n' > kept/authors
printf 'Zhou\n' > kept/shortlist
cp kept/* .
ln -s . here

run() {
  "$PROGRAM" papers citations --references references --authors authors --reviewers 1 \
    --shortlist shortlist "$@"
}

expect_refusal() {
  code=0
  run "$@" 2> errors || code=$?
  test "$code" = 2
  grep -q "would overwrite $input\$" errors
  cmp "$input" "kept/$input" >&2
}

for input in papers citations references authors shortlist; do
  ln -sf "$input" symbolic
  ln -sf symbolic twice
  ln -f "$input" hard
  for option in --svg --counts; do
    for name in symbolic twice hard "here/$input" "sub/../$input" "$PWD/$input"; do
      expect_refusal "$option" "$name"
    done
    expect_refusal "$option" /dev/stdout >> "$input"
  done
done

# Nor do the two outputs replace a file that they both lead to.
input=mine
echo mine | tee mine > kept/mine
ln -sf mine symbolic
ln -f mine hard
for name in mine symbolic twice hard here/mine sub/../mine "$PWD/mine"; do
  expect_refusal --svg mine --counts "$name"
done
expect_refusal --svg mine --counts /dev/stdout >> mine

# A copy of an input is another file, so it's replaced, and a link to it is followed.
cp papers copy
ln -sf copy symbolic
run --svg symbolic > report
grep -q '^<svg ' copy
cmp papers kept/papers

# A link that's made while the picture is being written is noticed too. A long title makes the
# picture too large for the pipe, so the program waits there until it's read.
{ printf 'id,year,title\nb,1991,\na,1990,'; head -c 2000000 /dev/zero | tr '\0' x; } > papers
mkfifo pipe
input=citations
expect_refusal --svg pipe --counts late &
exec 3< pipe
ln -s citations late
cat <&3 > picture
wait $!
