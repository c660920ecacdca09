# Reviews

## 2027-01-08, after the shortlist (9838233)
Tried, with the built program:
- 6,000 random fields with circles, ties, references, authors and shortlists, against a separate
  model that lists every route. The chains, branches, counts, marks, reviewers and conflicts all
  agreed. So did counts of about 120 digits, and reading `--counts` back in as the citations.
- Odd CSV, names, years and options, control codes in the SVG, outputs that can't be written, and a
  look at a picture with citations of later papers.
- Fields of 100,000 papers: deep, one line, one large circle, prolific authors and large teams.

### Bugs, worst first
**1. A Turkish name in capitals is another person, so an author or a coauthor is suggested with no
warning.** With the citations `b,a` and `c,b`, an authors file that holds `Çelik`, and
`--reviewers 3`:

    id,year,authors
    a,2020,Çelik
    b,2021,ÇELİK
    c,2022,Kim

Only Kim should be suggested. Names match as ids do, "whatever their case" (NOTES.md), and rule 10
bars an author. The program suggests `ÇELİK: main chain, 100%, b (2021)`, just above `Çelik: an
author`. `WEISS` and `Weiß` do match.

It's the same with `YILMAZ` and `Yılmaz`. On example/, with `YILMAZ` as the author and
`--reviewers 9 --active-since 2000`, Yılmaz is suggested, though there `YILMAZ` is at least listed as
not among the papers. And the reference `YILMAZ02` leaves the paper `yılmaz02` listed as not cited,
against rule 5.

**2. Reviewers take over a minute and a half in a field with a large collaboration,** as in particle
physics. Here a team of 3,000 writes one paper in a hundred, and nine in ten of them sign each:

    import random
    r = random.Random(1)
    with open("papers.csv", "w") as p, open("citations.csv", "w") as c:
        p.write("id,year,authors\n"); c.write("citing,cited\n")
        for i in range(100_000):
            names = [f"N{r.randrange(33_000)}" for _ in range(3)]
            if i % 100 == 0: names = [f"M{m}" for m in range(3000) if r.random() < 0.9]
            p.write(f"p{i},{1986 + i // 2500},{'; '.join(names)}\n")
            cited = [i - 1 - int(r.expovariate(1 / 10_000)) for _ in range(9)]
            cited.append(((i - 1) // 100 - int(r.expovariate(1 / 5))) * 100)
            c.writelines(f"p{i},p{j}\n" for j in cited if j >= 0)

The reviewers' ticket says "Ten reviewers from 100,000 papers should take seconds". README.md says
2 to 8 seconds, and warns of a minute only for a main chain of tens of thousands of papers. This one
has about 400. With `Young` as the author, `--reviewers 10` took 102 s and `--reviewers 1` took 96 s,
against 0.5 s with no reviewers. With a team of 300, ten reviewers took 10 s.

**3. "et al." isn't dropped if it has two spaces or a CR LF inside it.** NOTES.md says that in names
any run of spaces or line breaks is one space. With `--reviewers`, the authors `Park et  al.` (two
spaces) should give the reviewer `Park`, but give `Park et al.: main chain, …`. And
`"King, M., Jr., et  al."` should give `King, M., Jr.`, as it does with one space, but the run is
refused with exit 1 for "three or more commas".

### Gaps for the owner to decide
Each follows the rules as they're written, but could hurt.
- **A conflict is missed when a name is written in another way,** as README.md warns. On example/,
  with the author `Torres`, the shortlist `Sung, K.` is suggested as "on no paper", while `Sung` is
  left out for a conflict in the same report. The author `O'Neil, J.` doesn't bar `O’Neil, J.`, with
  a curly apostrophe. Nor does the line `"Park, J.",`, as a spreadsheet with an empty second column
  writes it, bar `Park, J.`. Those two are listed as not among the papers.
- **Two or three names with only commas between them are one person, with no warning.** With the
  author `Park, J.`, a paper by `Lee K., Park J.` gives the reviewer "Lee K., Park J.".
- **Namesakes are one person, and "et al." hides coauthors.** The author `Park, Jae` gives
  `Park, Jin: an author`, and the `Lee, K.` of `Lee, K. et al.` is suggested, whoever the rest were.
- **Words that stand for nobody are people.** BibTeX's `Wu and others` got `others` suggested, and so
  was `Anonymous`. `&amp;` makes a person `amp`, and a shortlist's heading `name` takes a place.
- **One mistyped year makes everyone else inactive.** With a paper of `20222`, the report says
  "active since 20213", and the schools suggest only that paper's author.
- **The shortlist overrides no conflict,** though its ticket says that its people are suggested
  first. That's NOTES.md's open question.
- **A main chain that forks at every paper is slower than README.md's minute.** With 100,000 papers
  that each cite the two before, I stopped ten reviewers after 4 minutes. No real field is likely to
  look like that.
- `>> papers.csv` adds the report to that input, and exits with 0. `--svg new --counts ./new` saves
  the picture before it's refused.

## 2027-01-09, a second look at the same program (5d54284)
The code hasn't changed, so the findings above stand. Tried, with the built program:
- The SVG's own coordinates for 2,500 random fields, with up to 99 branches asked for, circles and
  crowded years. Each line ends at its two papers, crosses no label, and passes through no dot of
  another color. It only doubles back if a later paper is cited. No label leaves the picture.
- Hebrew, Persian, Chinese, Thai and Indic text, markup in titles, and a DOI full of punctuation.
  I looked at two pictures in Chromium, though with no fonts for Chinese, Thai or the Indic scripts.
- Pipes as inputs and outputs, the counts piped back in, a closed or full standard output, three
  runs saving one file, and a save that's interrupted or hits a size limit. No file was left in part.
- Stray and unclosed quotes, CR line ends, UTF-16 with its byte-order mark, and empty or swapped
  files. All are refused, apart from empty references, which cite nothing.
- Up to 200,000 papers with `--svg`, `--counts` and `--prominent 1`, with many citations of later
  papers, and with 1,000 reviewers from 50 branches. Each took under 5 s and 600 MB.

### One small bug
**An invisible direction mark is printed as `�` in the reviewers' sections.** Such marks come with
names pasted from web pages, and with Hebrew or Arabic text. With the citation `b,a`, the author
`Young` and `--reviewers 2`, where `<LRM>` stands for U+200E:

    id,year,authors
    a,2020,"Lee, K.<LRM>"
    b<LRM>,2021,Kim

The lines should read `Lee, K.` and `b (2021)`, as the main chain's table does in the same report,
since a person is "spelled as on their last paper" (README.md). The program prints
`Lee, K.�: main chain, …` and `Kim: main chain, 100%, b� (2021)`. "Left out for a conflict" does it
too. The right people are chosen.

### More gaps for the owner to decide
The first two can get an author of the manuscript suggested, with no sign of it in the report.
Their examples use the citations `b,a` and `c,b`, and `--reviewers 3`, where a is by `Park, J.`, b by
`Lee, K.` and c by `Kim`.
- **A second author on a line can vanish, and README.md's safeguard doesn't show it.** With the
  authors' line `Park, J.<TAB>Lee, K.`, as pasted from a spreadsheet's row, `Lee, K.` is suggested.
  The line counts as Park, who is on a paper, so "Authors that aren't among the papers" doesn't
  appear. It's the same with `Park, J. AND Lee, K.`, and `Park, J., Kim` gets Kim suggested.
- **A repeated option drops its earlier file.** With `--authors park.txt --authors kim.txt`,
  `Park, J.` is suggested. With `--references r1 --references r2`, a paper that only r1 lists is "not
  cited", and adding `--svg r1` overwrites r1.
- **A cell with one author on each line is one person.** If a's authors are `Park, J.` and `Lee, K.`
  on two lines of one cell, the author `Park, J.` doesn't bar `Lee, K.`. The only sign is
  `Park, J. Lee, K.: an author`. In the authors file, that same cell gets Park suggested, and lists
  `"Park, J.` as not among the papers.
- **The Chinese semicolon doesn't separate names.** With papers by `王伟；李娜` and by `李娜`, and the
  author `王伟`, both "王伟；李娜" and `李娜` are suggested. `王伟` is listed as not among the papers.
- **`--reviewers` runs without an `authors` column,** as when it's headed `Author`. No paper then
  gives a conflict, so an author's coauthor on the shortlist is suggested, as "on no paper".
- **Asking for every branch of a large field takes minutes.** On 100,000 papers with ten citations
  each, `--branches 1000000` took 135 s to list 46,266 branches. A thousand took 6 s, and five 0.4 s.
- In `--counts`, the `'` can go inside an id, and not just in front as NOTES.md says: `x;-y` is
  saved as `x;'-y`. Few real ids look like that.
