# Notes
README.md defines the terms that are used here, and gives the other rules.

## Rules that must always hold
1. A citation's count is exactly the number of routes that use it, however large that is.
2. No route has a greater total than the main chain, and a tie goes by the stated order.
3. The order of the rows of the papers and the citations never changes an answer.
4. Papers are in one labeled group exactly when they cite each other in a circle, however many years
   it spans.
5. No citation is dropped or turned around because of its years. The citations that the report names
   are exactly those of a later paper, up to the ten widest.
6. Every prominent paper that the manuscript doesn't cite is marked, and one that it cites never is,
   whether its reference is quoted or not.
7. Every line in the picture is a citation that was supplied, and no paper is drawn twice.
8. The main chain is straight, each paper is in its year's row (a group in its earliest), and no
   paper covers another.
9. No input file is ever overwritten.
10. Nobody suggested is an author of the manuscript or shares a paper with one, whatever the case of
    their name or the case or spacing of its "et al.". No two suggested share a paper, and nobody is
    suggested twice. The shortlist makes no exception to any of these.
11. There are never more than N suggestions, and those from the shortlist come before the others.

## Other rules
### Papers, citations and references
- Spaces around an id and invisible characters in it, such as a zero-width space, don't count when
  ids are matched or sorted. `I`, `İ` and `ı` count as `i` under another accent too.
- Column names match whatever their case or surrounding spaces, but there `İ` and `ı` aren't `i`.
  Other columns and blank rows are ignored.
- A repeated id, a year that isn't a whole number, a row with more or fewer cells than the headings,
  a citation that names an unlisted paper, and a field with no routes are all refused.
- A repeated citation counts once, and a paper's citation of itself is ignored.
- Any kind of line break ends a reference. It's first matched as written. If that finds no paper,
  and the line is one properly quoted CSV cell, what the cell holds is matched. A cell with nothing
  but spaces is a blank line. A reference that matches no paper isn't a mistake, but the report lists
  it as written.

### The report, the picture and the counts
- With no `--references`, nothing is marked as not cited.
- Citing two papers of one **group** is one citation. In `--counts` each of those rows shows the
  shared count, and a citation within a group has the group's name and no count. Each paper of a
  prominent group is prominent, and citing one doesn't count for the others. The report lists them
  all. The group's label names four by their authors, those not cited first, and counts the rest.
- The report and the picture say how many **citations of later papers** there are. The report names
  each with the papers' own ids and years, as in `okafor79 (1979) cites park09 (2009)`, and adds
  `, within Group 1` if both are in that group. The widest gap in years is first, and ties go by the
  citing paper and then the cited one. After ten, one line counts the rest. In the picture, the
  numbers on each line give its true order: 1, 2 on the main chain, and A1, A2 on a branch.
- A branch may hang from a stronger branch, never rejoin, or run wholly apart from the main chain.
- Percentages are rounded down. Line breaks and runs of spaces in authors and titles are shown as
  one space.
- A long label is shortened with "…". A year with nothing to show has no row.
- In `--counts`, an id that a spreadsheet could run as a formula, such as `=1+1` or `@lee90`, gets a
  `'` in front.

### Options
- If `--svg` or `--counts` leads to standard output, as /dev/stdout does, the report is left out.
- If `--svg` and `--counts` give the same name, or two names of one file that exists, the run is
  refused before anything is saved or printed. With two different names of a file that doesn't exist
  yet, the picture is saved and the counts are refused.
- An option that's given twice, even with the same value, is refused by name before anything is saved
  or printed. So is one that lacks an option that it needs, and the message names what's missing.

### Names
- Only with `--reviewers`, a name that README.md calls a mistake is refused with its file and line.
  Commas and tabs that are dropped from a name's ends don't count, and nor do tabs around the "and"
  between two names. An authors file with no names is refused, but a shortlist may have none.
- In names, any run of spaces or line breaks is one space, also around "and". Spaces and commas after
  "et al." don't stop it from being final. In small letters it's dropped even from the end of a longer
  word, so "Bonnet al." is Bonn. A name with nothing visible is empty.
- A name's letter is the first letter of any alphabet after its comma, with its accent. Other
  characters before it are passed over.
- Any kind of line break ends a line of the authors file or the shortlist, even inside quotes, unless
  it's inside "et al.". The two lines are then one, with the number of the first.
- A person who is twice on one paper counts once, and has the first of those spellings.

### Reviewers
- A reviewer's line gives their school, their weight as a share of all routes, their last paper in
  that school, and how many of all their papers are listed as prominent and not cited, if any are.
  "no more to suggest" follows if there are fewer than N, even if there's nobody.
- The **shortlist** is used until there are N, and no further. Someone who is left out of it takes no
  place, and keeps nobody else out. The schools then take turns from the main chain on, and treat its
  people as already named. The line of someone from it says "shortlist" in place of a school and a
  weight, and gives their last paper anywhere. Someone "on no paper" keeps their first spelling in it.
- Each candidate with a conflict is listed once, by surname and letter, as an author or with their
  last paper shared with one. So is anyone who is left out of the shortlist. If that's only for
  sharing a paper with someone suggested from it, the line gives their last such paper, and that
  person.
- Each author who is on no paper is listed once, in the file's order and first spelling. This list,
  and that of conflicts, is left out if it's empty.
