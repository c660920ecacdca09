# Main Line of Citations

Gives an editor a quick picture of how a specialty developed. It finds the chain of papers that
carries the most citation routes, draws it as a straight line with side schools leaving and
rejoining it by year, and marks the prominent papers that a new manuscript doesn't cite.

    stet build
    tmp/main example/papers.csv example/citations.csv \
      --references example/references.txt --svg tmp/fog.svg --title "Fog harvesting"

That prints a report and saves the picture. In a browser, hover over a paper or a line for its exact
count. The papers in example/ are invented.

## Inputs and options
| | |
|-|-|
| `PAPERS` | UTF-8 CSV with the columns `id` and `year`, and optionally `authors` and `title` |
| `CITATIONS` | UTF-8 CSV with the columns `citing` and `cited`, which hold ids |
| `--references PATH` | The manuscript's references, with one id on each line |
| `--svg PATH` | Saves the picture, with `--title TEXT` as its heading |
| `--counts PATH` | Saves every citation's count as CSV. In a spreadsheet, import its columns as text, or long counts will be rounded |
| `--branches N` | How many side branches to show (5) |
| `--prominent PERCENT` | The share of routes that makes a paper prominent (20) |

It exits with 1 for a mistake in the data, 2 for a wrong option or an unreadable file, and 3 if it
couldn't write its output.

## How it decides
- Papers that cite each other in a circle are one **group**, which is then treated as one paper.
- A **route** follows one or more citations from an earliest paper, which cites nothing in the
  field, to a latest one, which nothing cites. A citation's **count** is how many routes use it.
- The **main chain** is the route whose counts have the greatest total.
- **Ties** go to the earlier year, and then to the id that sorts first as text, ignoring case (so
  `p10` is before `p9`). Tied chains are compared from their earliest end, at the first paper where
  they differ. A group takes the place of its first paper in that order.
- A **side branch** grows from a paper that isn't shown yet, by the heaviest citation back and the
  heaviest forward, until it meets a paper that is shown or runs out. The one with the greatest
  total is added, and then the next.
- A paper is **prominent** if it's on the main chain, or on at least the given share of all routes.
  It's drawn even if it's on no branch.

## What's proved, and what's tested
Proved, for any network once its circles are merged:
- A citation's count is exactly the number of ways to reach the cited paper times the number of ways
  to go on from the citing one, however large.
- If there's any route, a main chain is found. It's a route, its total is right, no route has a
  greater one, and a tie goes to the paper that's first in the sorted list.
- Given the number of routes in all and the matched references, a paper or group's list of omissions
  holds just its papers that are prominent and not cited.

Only tested:
- Reading and sorting the files, matching references, merging circles and choosing branches.
- That those products, and the number of routes in all, agree with listing every route one by one.
- The report, the CSV and the picture: a straight main chain, year rows, no two papers in one place,
  lines that are real citations, and the marks.
- That an input is never overwritten, which is checked on each run before anything is saved.

A field of 200,000 papers and 4 million citations took about 6 seconds and 330 MB.
