# Notes

## Open question
Should "ET AL." in capitals be dropped from the printed name too? Rule 10 holds whatever its case, so
"PARK ET AL." is the person Park. But "et al." is to be dropped "as now", so that name is printed
whole, and "PARK, J., ET AL." is refused in the authors file for its two commas.

## Rules that must always hold
1. A citation's count is exactly the number of routes that use it, however large that is.
2. No route has a greater total than the main chain, and a tie goes by the stated order, never by
   the order of the rows in my files.
3. Papers are in one labeled group exactly when they cite each other in a circle.
4. Every line in the picture is a citation that I supplied, and no paper is drawn twice.
5. Every prominent paper that the manuscript doesn't cite is marked, and one that it cites never is,
   whether its reference is quoted or not.
6. The main chain is straight, each paper is in its year's row (a group in its earliest), and no
   paper covers another.
7. My input files, the list of authors and the shortlist among them, are never overwritten.
8. The citations that the report names are exactly those of a later paper, up to the ten widest,
   whatever the order of my rows.
9. No citation is dropped or turned around because of its years.
10. Nobody suggested is an author of the manuscript or shares a paper with one, even if they're on
    my shortlist, and whatever the case of their name or the case or spacing of its "et al.".
11. No two suggested share a paper, and nobody is suggested twice, even from my shortlist.
12. The suggestions never depend on the order of the rows of my papers and citations.
13. There are never more than N suggestions, and those from my shortlist come before the others.

## Other rules
- Earliest and latest go by citations, not by calendar year. Prominent and strongest mean what
  README.md says.
- Ids and column names match whatever their case or surrounding spaces. Other columns and blank rows
  are ignored.
- `I`, `İ` and `ı` count as `i` in ids and names, also under another accent, but not in column names.
- Invisible characters in an id, such as a zero-width space, don't count when ids are matched or
  sorted. Any kind of line break ends a reference.
- A repeated id, a year that isn't a whole number, a row with more or fewer cells than the headings,
  a citation that names an unlisted paper, and a field with no routes are all refused.
- A repeated citation counts once, and a paper's citation of itself is ignored.
- A reference is first matched as written. If that finds no paper, and the line is one properly
  quoted CSV cell, what the cell holds is matched. A cell with nothing but spaces is a blank line.
- A reference that matches no paper isn't a mistake, but the report lists it as written.
- With no `--references`, nothing is marked as not cited.
- Each paper of a prominent group is prominent, and citing one doesn't count for the others.
- A circle is one group however many years it spans, and is never refused for that.
- Citing two papers of one group is one citation.
- A group's label names four papers, those not cited first, and counts the rest. It gives their
  authors and no titles. The report lists them all.
- In `--counts`, citations that were merged by a group each show their shared count, and one within
  a group has the group's name and no count. An id that a spreadsheet could run as a formula, such
  as `=1+1` or `@lee90`, gets a `'` in front.
- A paper may cite one from a later year. The report and the picture say how often that happens.
  Both papers stay in their years, and the numbers on each line give its true order: 1, 2 on the
  main chain, and A1, A2 on a branch.
- Under its count of those citations, the report names each, as in `okafor79 (1979) cites park09
  (2009)`, and adds `, within Group 1` if both papers are in that group. The ids and years are the
  papers' own. The widest gap in years is first, and ties go by the citing paper and then the cited
  one, each in the stated order. After ten, one line counts the rest. A citation within one year
  isn't named.
- A branch may hang from a stronger branch, never rejoin, or run wholly apart from the main chain.
- Line breaks and runs of spaces in authors and titles are shown as one space.
- A long label is shortened with "…". If a font or a script is wider than was estimated, the label
  is cut off at its lane's edge.
- A year with nothing to show has no row. Percentages are rounded down.
- If `--svg` or `--counts` leads to standard output, as /dev/stdout does, the report is left out.
- If `--svg` and `--counts` give the same name, or two names of one file that exists, the run is
  refused before anything is saved or printed. With two different names of a file that doesn't exist
  yet, the picture is saved and the counts are refused.
- An option that's given twice is refused by name, even with the same value, before anything is saved
  or printed.
- `--reviewers` and `--authors` each need the other, and `--active-since` and `--shortlist` need
  both. A run that lacks one exits with 2, and names an option that's missing.
- Only with `--reviewers`, a name that README.md calls a mistake is refused with its file and line,
  and so is an authors file with no names. Commas and tabs that are dropped from a name's ends don't
  count, and nor do tabs around the "and" between two names. A shortlist with no names changes
  nothing.
- In names, any run of spaces or line breaks is one space, also around "and" and inside "et al.".
  Spaces and commas after "et al." don't stop it from being final. A name with nothing visible is
  empty.
- A name's letter is the first letter of any alphabet after its comma, with its accent. Other
  characters before it are passed over.
- Any kind of line break ends a line of the authors file or the shortlist, even inside quotes, unless
  it's inside "et al.". The two lines are then one, with the number of the first.
- A person who is twice on one paper counts once, and has the first of those spellings.
- A reviewer's line gives their school, their weight as a share of all routes, their last paper in
  that school, and how many of all their papers are listed as prominent and not cited, if any are.
  "no more to suggest" follows if there are fewer than N, even if there's nobody.
- The shortlist's people are suggested in its order, once each, until there are N, and the rest of it
  isn't used. They needn't be in a school, active or on a paper. The schools then take turns from
  the main chain on, and treat them as already named.
- The line of someone from the shortlist says "shortlist", and gives their last paper anywhere and
  how many are not cited, as above. Someone "on no paper" keeps their first spelling in the shortlist.
- Someone who is left out of the shortlist's suggestions takes none of the N places, and keeps
  nobody else out.
- Each candidate with a conflict is listed once, by surname and letter, as an author or with their
  last paper shared with one. So is anyone on the shortlist who was left out before there were N. If
  that's only for sharing a paper with someone suggested from it, the line gives their last such
  paper, and that person.
- Each author who is on no paper is listed once, in the file's order and first spelling. This list,
  and that of conflicts, is left out if it's empty.
