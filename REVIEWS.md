# Reviews

## 2027-01-08, after the shortlist (9838233)
Tried, with the built program:
- 6,000 random fields with circles, ties, references, authors and shortlists, against a separate
  model that lists every route. The chains, branches, counts, marks, reviewers and conflicts all
  agreed. So did counts of about 120 digits, and reading `--counts` back in as the citations.
- Odd CSV, names, years and options, control codes in the SVG, outputs that can't be written, and a
  look at a picture with citations of later papers.
- Fields of 100,000 papers: deep, one line, one large circle, prolific authors and large teams.

### Bugs, worst first
**1. A Turkish name in capitals is another person, so an author or a coauthor is suggested with no
warning.** With the citations `b,a` and `c,b`, an authors file that holds `Çelik`, and
`--reviewers 3`:

    id,year,authors
    a,2020,Çelik
    b,2021,ÇELİK
    c,2022,Kim

Only Kim should be suggested. Names match as ids do, "whatever their case" (NOTES.md), and rule 10
bars an author. The program suggests `ÇELİK: main chain, 100%, b (2021)`, just above `Çelik: an
author`. `WEISS` and `Weiß` do match.

It's the same with `YILMAZ` and `Yılmaz`. On example/, with `YILMAZ` as the author and
`--reviewers 9 --active-since 2000`, Yılmaz is suggested, though there `YILMAZ` is at least listed as
not among the papers. And the reference `YILMAZ02` leaves the paper `yılmaz02` listed as not cited,
against rule 5.

**2. Reviewers take over a minute and a half in a field with a large collaboration,** as in particle
physics. Here a team of 3,000 writes one paper in a hundred, and nine in ten of them sign each:

    import random
    r = random.Random(1)
    with open("papers.csv", "w") as p, open("citations.csv", "w") as c:
        p.write("id,year,authors\n"); c.write("citing,cited\n")
        for i in range(100_000):
            names = [f"N{r.randrange(33_000)}" for _ in range(3)]
            if i % 100 == 0: names = [f"M{m}" for m in range(3000) if r.random() < 0.9]
            p.write(f"p{i},{1986 + i // 2500},{'; '.join(names)}\n")
            cited = [i - 1 - int(r.expovariate(1 / 10_000)) for _ in range(9)]
            cited.append(((i - 1) // 100 - int(r.expovariate(1 / 5))) * 100)
            c.writelines(f"p{i},p{j}\n" for j in cited if j >= 0)

The reviewers' ticket says "Ten reviewers from 100,000 papers should take seconds". README.md says
2 to 8 seconds, and warns of a minute only for a main chain of tens of thousands of papers. This one
has about 400. With `Young` as the author, `--reviewers 10` took 102 s and `--reviewers 1` took 96 s,
against 0.5 s with no reviewers. With a team of 300, ten reviewers took 10 s.

**3. "et al." isn't dropped if it has two spaces or a CR LF inside it.** NOTES.md says that in names
any run of spaces or line breaks is one space. With `--reviewers`, the authors `Park et  al.` (two
spaces) should give the reviewer `Park`, but give `Park et al.: main chain, …`. And
`"King, M., Jr., et  al."` should give `King, M., Jr.`, as it does with one space, but the run is
refused with exit 1 for "three or more commas".

### Gaps for the owner to decide
Each follows the rules as they're written, but could hurt.
- **A conflict is missed when a name is written in another way,** as README.md warns. On example/,
  with the author `Torres`, the shortlist `Sung, K.` is suggested as "on no paper", while `Sung` is
  left out for a conflict in the same report. The author `O'Neil, J.` doesn't bar `O’Neil, J.`, with
  a curly apostrophe. Nor does the line `"Park, J.",`, as a spreadsheet with an empty second column
  writes it, bar `Park, J.`. Those two are listed as not among the papers.
- **Two or three names with only commas between them are one person, with no warning.** With the
  author `Park, J.`, a paper by `Lee K., Park J.` gives the reviewer "Lee K., Park J.".
- **Namesakes are one person, and "et al." hides coauthors.** The author `Park, Jae` gives
  `Park, Jin: an author`, and the `Lee, K.` of `Lee, K. et al.` is suggested, whoever the rest were.
- **Words that stand for nobody are people.** BibTeX's `Wu and others` got `others` suggested, and so
  was `Anonymous`. `&amp;` makes a person `amp`, and a shortlist's heading `name` takes a place.
- **One mistyped year makes everyone else inactive.** With a paper of `20222`, the report says
  "active since 20213", and the schools suggest only that paper's author.
- **The shortlist overrides no conflict,** though its ticket says that its people are suggested
  first. That's NOTES.md's open question.
- **A main chain that forks at every paper is slower than README.md's minute.** With 100,000 papers
  that each cite the two before, I stopped ten reviewers after 4 minutes. No real field is likely to
  look like that.
- `>> papers.csv` adds the report to that input, and exits with 0. `--svg new --counts ./new` saves
  the picture before it's refused.
