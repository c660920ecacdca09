# Notes

## Open questions about the spec
- **Which papers are "the earliest" and "the latest"?** They're taken to be those that cite nothing
  in the field, and those that nothing in the field cites, as in the usual search path count. Using
  only the first and last calendar year would leave most citations on no route.
- **What makes a paper "prominent", and a branch "strongest"?** The spec doesn't say. README.md
  gives the rules that were chosen, and both can be tuned by options.
- **Is citing two papers of one group one citation or two?** One, since the group is treated as one.
- **Should a circle that spans many years be trusted?** It is, with a warning. But one mistaken
  citation can make it: if example/'s okafor79 cites park09, 16 papers become one group in the row
  for 1979, and the omissions go from 3 to 12. The run could instead be refused, or name the
  citation.
- **Should a group's label tell apart papers by the same authors?** It gives only their authors, so
  just the report says which of them isn't cited. Titles would make the label twice as tall.

## Rules that must always hold
1. A citation's count is exactly the number of routes that use it, however large that is.
2. No route has a greater total than the main chain, and a tie goes by the stated order, never by
   the order of the rows in my files.
3. Papers are in one labeled group exactly when they cite each other in a circle.
4. Every line in the picture is a citation that I supplied, and no paper is drawn twice.
5. Every prominent paper that the manuscript doesn't cite is marked, and one that it cites never is,
   whether its reference is quoted or not.
6. The main chain is straight, each paper is in its year's row (a group in its earliest), and no
   paper covers another.
7. My input files are never overwritten.

## Other rules
- Ids and column names match whatever their case or surrounding spaces. Other columns and blank rows
  are ignored.
- Invisible characters in an id, such as a zero-width space, don't count when ids are matched or
  sorted. Any kind of line break ends a reference.
- A repeated id, a year that isn't a whole number, a row with more or fewer cells than the headings,
  a citation that names an unlisted paper, and a field with no routes are all refused.
- A repeated citation counts once, and a paper's citation of itself is ignored.
- A reference is first matched as written. If that finds no paper, and the line is one properly
  quoted CSV cell, what the cell holds is matched. A cell with nothing but spaces is a blank line.
- A reference that matches no paper isn't a mistake, but the report lists it as written.
- With no `--references`, nothing is marked as not cited.
- Each paper of a prominent group is prominent, and citing one doesn't count for the others.
- A group's label names four papers, those not cited first, and counts the rest. The report lists
  them all.
- In `--counts`, citations that were merged by a group each show their shared count, and one within
  a group has the group's name and no count. An id that a spreadsheet could run as a formula, such
  as `=1+1` or `@lee90`, gets a `'` in front.
- A paper may cite one from a later year. The report and the picture say how often that happens.
  Both papers stay in their years, and the numbers on each line give its true order: 1, 2 on the
  main chain, and A1, A2 on a branch.
- A branch may hang from a stronger branch, never rejoin, or run wholly apart from the main chain.
- Line breaks and runs of spaces in authors and titles are shown as one space.
- A long label is shortened with "…". If a font or a script is wider than was estimated, the label
  is cut off at its lane's edge.
- A year with nothing to show has no row. Percentages are rounded down.
- If `--svg` or `--counts` leads to standard output, as /dev/stdout does, the report is left out.
- If `--svg` and `--counts` give the same name, or two names of one file that exists, the run is
  refused before anything is saved or printed. With two different names of a file that doesn't exist
  yet, the picture is saved and the counts are refused.
