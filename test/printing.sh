#!/bin/sh
# By whatever name an output reaches standard output, just what would have been saved arrives there.
set -e

printf 'id,year\na,1990\nb,1991\n' > papers
printf 'citing,cited\nb,a\n' > citations
ln -s /dev/stdout link

run() { "$PROGRAM" papers citations "$@"; }

run > report
for option in --svg --counts; do
  # An output that goes elsewhere leaves the report as it is.
  run "$option" saved | cmp - report
  run "$option" /dev/null | cmp - report

  for name in /dev/stdout /dev/fd/1 link; do
    run "$option" "$name" | cmp - saved
    run "$option" "$name" > printed
    cmp printed saved
  done

  run "$option" printed > printed
  cmp printed saved
done

# If both outputs reach it, the run is refused before anything arrives.
for first in /dev/stdout /dev/fd/1 link; do
  for second in /dev/stdout /dev/fd/1 link; do
    printed=$(run --svg "$first" --counts "$second" 2> errors || echo "exit $?")
    test "$printed" = "exit 2"
    grep -q "saving $second would overwrite $first\$" errors
  done
done
