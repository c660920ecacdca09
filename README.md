# Main Line of Citations

This command gives an editor a quick picture of how a specialty developed. You give it the field's
papers and the citations among them. It finds the chain of papers that carries the most citation
routes, and draws it as a straight line, with side schools leaving and rejoining it by year. If you
add a new manuscript's references, it marks the prominent papers that the manuscript doesn't cite. It
can also suggest reviewers, from your own shortlist and from each school.

## Find a field's main line
The folder example/ holds an invented field, and a manuscript in it. From the project's top, run:

    stet build
    tmp/main example/papers.csv example/citations.csv \
      --references example/references.txt --svg tmp/fog.svg --title "Fog harvesting"

That prints a report, of which this is a part:

    36 papers, 65 citations, 2,277 routes

    Main chain: total count 12,208
      count  share  year  id        paper
               66%  1968  arden68   Arden: Drip under ridge-top pines as a source of water
        980    43%  1971  quispe71  Quispe & Lowe: A standard gauge for intercepted fog
        525    46%  1975  moreau75  Moreau: Three winters of fog yields on a desert coast
    …
    Branch A: leaves 1990, rejoins 2009, total count 2,025
    …
    Prominent papers that the manuscript doesn't cite
      55%  1986  rowe86    Rowe & Sato: Re-entrainment: a reply to Haddad
      53%  1994  duarte94  Duarte et al.: Double-layer nets in a ten-year field trial
      62%  2022  sung22    Sung & Torres: A common benchmark for fog collectors

A route is a line of citations from one of the earliest papers to one of the latest. Here 43% of all
routes pass through quispe71, and 980 of them use its citation of the paper above.

The picture is saved as tmp/fog.svg. Open it in a browser, and hover over a paper or a line for its
exact count.

## Suggest reviewers
The example's manuscript is by Nair and Young, and the editor would like Sung or Adeyemi to review
it. This asks for four reviewers:

    tmp/main example/papers.csv example/citations.csv --references example/references.txt \
      --reviewers 4 --authors example/authors.txt --shortlist example/shortlist.txt \
      --active-since 2005

The report then ends like this:

    Suggested reviewers, active since 2005
      Sung: shortlist, sung22 (2022), 1 not cited
      Álvarez: main chain, 95%, alvar25 (2025)
      Rao: Branch A, 30%, silva05 (2005)
      Kowalski: Branch D, 9%, kowal15 (2015)

    Left out for a conflict
      Adeyemi: wrote adey15 (2015) with an author
      Nair: an author

    Authors that aren't among the papers
      Young, T.

Sung comes from the shortlist, and wrote one of the prominent papers that the manuscript doesn't
cite. Rao's papers on Branch A are on 30% of all routes, and the last of them is silva05. The program
knows people only by their names, so read [the fine print](#the-fine-print-on-names), and check each
suggestion yourself.

## Inputs and options
The command is `tmp/main PAPERS CITATIONS`, followed by any of these options.

| | |
|-|-|
| `PAPERS` | This is a UTF-8 CSV file with the columns `id` and `year`, and optionally `authors` and `title`. |
| `CITATIONS` | This is a UTF-8 CSV file with the columns `citing` and `cited`, which hold ids. |
| `--references PATH` | This file has the manuscript's references, with one id on each line, which may be in CSV quotes. |
| `--svg PATH` | This saves the picture, with `--title TEXT` as its heading. |
| `--counts PATH` | This saves every citation's count as CSV. In a spreadsheet, import its columns as text, or long counts will be rounded. |
| `--branches N` | This is how many side branches to show. The default is 5. |
| `--prominent PERCENT` | This is the share of routes that makes a paper prominent. The default is 20. |
| `--reviewers N` | This suggests up to N reviewers at the end of the report. It needs `--authors`. |
| `--authors PATH` | This file has the manuscript's authors, with one or more on each line, which may be in CSV quotes. It needs `--reviewers`. |
| `--shortlist PATH` | This file has people to suggest first, written as for `--authors`. It needs `--reviewers` and `--authors`. |
| `--active-since YEAR` | The schools suggest only people with a paper from this year on. The default is the papers' greatest year minus 9. It needs `--reviewers` and `--authors`. |

The command exits with 1 for a mistake in the data, 2 for a wrong or repeated option or an unreadable
file, and 3 if it couldn't write its output.

## How it decides
- Papers that cite each other in a circle are one **group**, which is then treated as one paper.
- A **route** follows one or more citations from an earliest paper, which cites nothing in the
  field, to a latest one, which nothing cites. A citation's **count** is how many routes use it.
- The **main chain** is the route whose counts have the greatest total.
- **Ties** go to the earlier year, and then to the id that sorts first as text, ignoring case (so
  `p10` is before `p9`). Tied chains are compared from their earliest end, at the first paper where
  they differ. A group takes the place of its first paper in that order.
- A **side branch** grows from a paper that isn't shown yet, by the heaviest citation back and the
  heaviest forward, until it meets a paper that is shown or runs out. The one with the greatest
  total is added, and then the next.
- A paper is **prominent** if it's on the main chain, or on at least the given share of all routes.
  It's drawn even if it's on no branch.
- A citation of a paper from a **later year** counts like any other. Since a mistaken one can merge
  decades into one group, the report names the ten with the widest gaps in years.

## How it suggests reviewers
- The **schools** are the main chain and the branches shown, and a paper belongs to the first that
  shows it. A school's **candidates** are its papers' authors who have any paper from YEAR on.
- A person has a **conflict** if they're an author of the manuscript, or share any paper with one.
  The report lists the candidates who do, and the authors who are on no paper.
- The **shortlist** comes first, in its own order, until there are N. Its people needn't be in a
  school, active or on any paper. But **it overrides no conflict**: someone who has one, or who shares
  a paper with someone already suggested from it, is listed under "Left out for a conflict" instead.
- A candidate's **weight** is the number of routes through at least one of their papers in that
  school. The report gives it as a share of all routes.
- The schools take turns to fill the remaining places. Each names its heaviest candidate who has no
  conflict, isn't named yet, and shares no paper with anyone named. Ties go to the later year of the
  last paper, and then by surname and by the letter after its comma (none first).

## What's proved, and what's tested
The proofs are about what the program works out. Reading your files, deciding which papers form a
group and which names are one person, and printing or drawing the answers are only tested. Nor is it
proved that every run finishes.

These things are proved about routes, where a group counts as one paper:
- Each paper is in just one group, or by itself. Routes follow exactly the citations that were read,
  each counted once, apart from those within a group.
- A citation's count is exactly the number of routes that use it, however large. So are the number
  of routes in all, the number through a paper, and the number through at least one of several.
- If there's any route, a main chain is found. It's a route, its total is right, no route has a
  greater one, and a tie goes by the stated order.
- In the plan that the picture is drawn from, every line is a citation, and every prominent paper
  has a place.

These things are proved about the report's lists, where each paper of a group counts by itself:
- The papers listed as not cited are exactly the prominent ones that no reference matched, each
  once. In the picture's plan, a label is marked just when it stands for one of them.
- Citations of later papers are counted rightly. Those named are the widest in years, each once,
  widest first and with ties in the stated order.

These things are proved about reviewers, as far as names can tell people apart (see the fine
print):
- Nobody suggested is an author of the manuscript or shares a paper with one, even from the
  shortlist. No two suggested share a paper, and nobody is suggested twice.
- There are never more than N.
- The shortlist's people come first, in its order, until there are N. One is skipped only for being
  an author or already suggested, or for sharing a paper with an author or with someone before them
  who is suggested. Whom the schools then choose, and that they choose anyone, is only tested.

These things are proved about your files:
- No input is overwritten: just before each file is saved, the system has said that it's a different
  file from each input, and nothing else changes a file. That doesn't cover a link that's made in the
  instant between the two, or a shell that sends the report to an input, as with `>> papers.csv`.
- Nothing is saved if `--svg` and `--counts` give the same name, or the system says that they're one
  existing file.

Every run checks that no circle is left once the groups are merged.

The rest is only tested, mostly on generated fields against a slow model. The tests check that:
- The files are read rightly, ids and references are matched (quoted or not), and an id's case is
  ignored when a tie is settled.
- Papers share a group only if they cite each other in a circle.
- The side branches are the strongest.
- Authors and the shortlist are split into names, those that run together are refused, and the right
  names are taken for one person.
- The candidates and their weights are right, each school names its heaviest in turn until there are
  N or no more, and the order of the rows doesn't matter. That includes the quicker count that puts a
  large team's members in order.
- The lists of those left out for a conflict and of authors on no paper are right. The wording of
  those lists and of the suggestions is tested only on examples.
- The report, the CSV and the SVG say what was worked out: counts, shares, hover text, each line's
  numbering, the lines and the marks. The report names ten citations of later papers at most, with
  their ids, years and group, and counts the rest.
- In the SVG the main chain is straight, each paper is drawn once and in its year's row (a group in
  its earliest), no paper covers another, and no line crosses a label.
- Latin, Greek and Cyrillic labels fit their lanes in a font with Helvetica's widths. Chromium
  measures them, and the test is skipped without it. A wider label is cut off at its lane's edge.
  Chromium also checks that a share reads rightly beside a name that runs from right to left.
- The system recognizes a file by its other names, such as symbolic and hard links, and a repeated
  option is refused, so that every input you name is among those that are protected.

To run the proofs and the tests yourself, use `stet prove` and `stet test --scripts`.

## How long it takes
A field of 200,000 papers and 4 million citations took about 6 seconds and 330 MB.

Ten reviewers from 100,000 papers and a million citations took 1 to 11 seconds in all, and about 3
where a team of 3,000 wrote one paper in a hundred. It can take many minutes if the main chain itself
has tens of thousands of papers, forks at nearly every one, and has thousands of people with several
papers on it. Such a chain of 100,000 papers took 12 minutes.

## The fine print on names
- Wherever ids, surnames or a name's letter are matched or sorted, **case doesn't count**, and `I`,
  `İ` and `ı` all count as `i`, even if the dot is a separate combining character. So ÇELİK is Çelik,
  and `YILMAZ02` and `yılmaz02` are one id, which two papers can't share. Other accents do count, so
  Çelik isn't Celik. Spellings are printed as written.
- Authors are split at `;`, `&` and ` and `. A final "et al." is dropped, and then spaces and commas
  at a name's ends. In every file, any run of spaces, tabs or line breaks inside "et al." counts as
  one space.
- In the authors file and anywhere in the shortlist, a name is then **a mistake if it still holds a
  tab, two or more commas, or "and" in any case between spaces.** Put `;` between names, and write
  "King, M., Jr." as "King, M.", who is the same person. In the papers, only a name with three or
  more commas is a mistake.
- A **person** is a surname, up to the first comma, and the first letter after that comma, if any.
  They're matched as ids are, so "Park, J." and "PARK, Jae" are one person, and "Park" is another.
  A person is spelled as on their last paper. "Last" goes by year and then by id, as ties do.

Names are all that the program knows of people, so check each suggestion yourself:
- **Namesakes are one person.** "Park, Jae" and "Park, Jin" share their weight and their conflicts.
- **One person written in two ways is two,** so a conflict can be missed, and an author can even be
  suggested. "Park", "Park, J." and "J. Park" all differ, as do "Novák" and "Novak", and so does a
  changed surname. Write the manuscript's authors in each way that your papers do, and look at
  "Authors that aren't among the papers". Likewise, "shortlist, on no paper" may be a different
  spelling of someone who has a conflict.
- **Authors hidden by "et al." are unknown.** They're never suggested for that paper, and it gives
  them no conflict. Nor does a paper that isn't in your file.
- **Names that run together aren't always noticed.** "Park, J. Kim" is one person, and so is "Park,
  Lee", with the letter L. Neither `；` nor a line break within a paper's cell separates names, and in
  the papers, nor does a tab or "AND".
- **"et al." needs its period.** "Park et al" isn't Park. "PARK ET AL." is, though it's printed whole,
  and a comma before its "ET" or a tab after it counts as one of the name's. In `Lee; ET AL.`, it's
  taken for a person.
- **" and " always separates people,** so "Food and Water Council" is two.
