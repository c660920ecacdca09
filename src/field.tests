import ./samples { Glyph, as_counted, as_written }

fn mistake_in(papers: Str, citations: Str = "citing,cited") -> Text {
  var field = read_papers(papers) catch e { return "papers {e.line}: {e.message}" }
  field.read_citations(citations) catch e { return "citations {e.line}: {e.message}" }
  "no mistake"
}

test "papers are sorted by year, and then by id whatever its case" {
  field = read_papers("id,year\nC,1990\nz,987\nb,1990\n")
  expect field.papers.map(paper => copy paper.id) == ["z", "b", "C"]
  expect field.find(" c") == 2
  expect field.find("d") is none
}

test "a spreadsheet's export is read as it is" {
  field = read_papers("\u{feff}Title,Notes, Year ,ID\r\n\"Fog, again\",x, 1990 ,a\r\n,,,\r\n\r\n")
  expect field.papers == [Paper { id: "a", year: 1990, title: "Fog, again", line: 2 }]
}

test "a repeated citation counts once, and a paper's citation of itself not at all" {
  var field = read_papers("id,year\na,1\nb,2\nc,3")
  field.read_citations("cited,citing\na,c\na,b\nb,b\nA,C")
  expect field.citations == [Citation { citing: 1, cited: 0 }, Citation { citing: 2, cited: 0 }]
}

test "a mistake is reported with its line" {
  expect mistake_in("") == "papers 1: there's no column named id"
  expect mistake_in("id,date\na,1") == "papers 1: there's no column named year"
  expect mistake_in("id,year,ID") == "papers 1: more than one column is named id"
  expect mistake_in("id,year\n,1") == "papers 2: the id is empty"
  expect mistake_in("id,year\n\u{200b},1") == "papers 2: the id is empty"
  expect mistake_in("id,year\n\na,1990b") == `papers 3: the year "1990b" isn't a whole number`
  expect mistake_in("id,year\na,1\nA,2") == `papers 3: the id "A" is also on line 2`
  expect mistake_in("id,year\na,1,2")
    == "papers 2: a row has a different number of cells than the header"
  expect mistake_in("id,year,title\na,1")
    == "papers 2: a row has a different number of cells than the header"
  expect mistake_in("id,year\na,1", "citing,cited\na,b")
    == `citations 2: "b" isn't among the papers`
  expect mistake_in("id,year\na,1", "citing,cited\nb,a")
    == `citations 2: "b" isn't among the papers`
}

test "blank rows and other columns never get a file refused" {
  papers = each(
    "id,year\na,1\n  \nb,2\n",
    "id,year,title\na,1,\n,\nb,2,\n",
    ",\nid,year\na,1\nb,2\n",
    "id,year\na,1\n\u{a0},\nb,2\n",
    "id,Notes,year,Notes\na,x,1,y\nb,,2,\n",
  )

  expect mistake_in(papers, "citing,cited\nb,a") == "no mistake"
}

test "a mistake in the headings is reported on their line" {
  expect mistake_in("\n\nid,date\na,1") == "papers 3: there's no column named year"
}

test "ids are matched, sorted and found to be repeated by their small letters" (
  left: [Glyph; 2],
  right: [Glyph; 2],
) {
  (first, second) = (as_written(left), as_written(right))
  papers = "id,year\n{first},1\n{second},1"
  if as_counted(left) == as_counted(right) {
    expect mistake_in(papers) == "papers 3: the id \"{second}\" is also on line 2"
    return
  }

  field = read_papers(papers)
  place = if as_counted(left) < as_counted(right) { 0 } else { 1 }
  expect field.papers[place].id == first
  expect field.find(as_counted(left)) == place
}
