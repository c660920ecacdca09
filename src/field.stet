// The papers of a field and the citations among them, as the editor supplied them.
import unicode
import ./matching
import ./sheet { Mistake }

pub data Paper {
  id: Text,
  year: Int,
  authors: Text = "",
  title: Text = "",
  line: Int,  // In the papers' file. It's only for reporting a mistake.
}

// The authors and the title, on one line.
pub fn Paper.describe(self) -> Text {
  separator = if @authors.is_empty() or @title.is_empty() { "" } else { ": " }
  unicode.words("{@authors}{separator}{@title}").join(" ")
}

// Both ends are positions in a Field's papers.
pub data Citation { citing: Size, cited: Size }

// Both lists are sorted, so no answer that's worked out from a Field depends on the order of the
// rows in the files.
pub type Field {
  pub readonly papers: List<Paper>,        // By year and then by id, the order that settles ties.
  pub readonly citations: List<Citation>,  // With no repeats, and no paper that cites itself.
  positions: Map<Text, Size>,
}
  claim every j in 0..@citations.size {
    every i in 0..j { wins_tie(@citations[i], @citations[j]) }
  }

// By the citing paper, and then by the cited one.
spec fn wins_tie(a: Citation, b: Citation) -> Bool {
  a.citing < b.citing or (a.citing == b.citing and a.cited < b.cited)
}

spec fn gap_in_years(papers: [Paper], citation: Citation) -> Int {
  if max(citation.citing, citation.cited) >= papers.size { return 0 }
  papers[citation.cited].year - papers[citation.citing].year
}

spec fn is_named_before(papers: [Paper], a: Citation, b: Citation) -> Bool {
  gap_in_years(papers, a) > gap_in_years(papers, b)
    or (gap_in_years(papers, a) == gap_in_years(papers, b) and wins_tie(a, b))
}

// Whether `named` is the first `limit` of the citations of later papers, or all if there are fewer.
spec fn are_widest(named: [Citation], limit: Int, citations: [Citation], papers: [Paper]) -> Bool {
  named.size <= limit
    and (every each in named { citations.has(each) and gap_in_years(papers, each) > 0 })
    and (every j in 0..named.size {
      every i in 0..j { is_named_before(papers, named[i], named[j]) }
    })
    and every other in citations {
      if gap_in_years(papers, other) > 0 and not named.has(other) {
        named.size == limit and every each in named { is_named_before(papers, each, other) }
      }
    }
}

// Returns a field with the papers in this CSV text, and no citations yet.
pub fn read_papers(text: Str) -> Field {
  // The stated order for ties.
  claim if succeeds {
    every at in 1..result.papers.size {
      (a, b) = (result.papers[at - 1], result.papers[at])
      a.year < b.year or (a.year == b.year and matching.key(a.id) <= matching.key(b.id))
    }
  }

  var keyed = List<(Text, Paper)>(), lines = Map<Text, Int>()
  sheet.each_row(text, ["id", "year"], ["authors", "title"], row => {
    invariant every entry in keyed { entry.0 == matching.key(entry.1.id) }

    paper = read_paper(row)
    key = matching.key(paper.id)
    if lines.get(key) is some(first) {
      fail Mistake { line: row.line, message: "the id \"{paper.id}\" is also on line {first}" }
    }

    lines[key] = row.line
    keyed.push((key, paper))
  })

  keyed.sort_by(((key, paper)) => (paper.year, key[..]))
  var field = Field { papers: [], citations: [], positions: Map() }
  spec sorted = keyed
  for at, (key, paper) in take keyed {
    invariant field.papers.size == at, every done in 0..at { field.papers[done] == sorted[done].1 }

    field.positions[key] = at
    field.papers.push(paper)
  }

  field
}

fn read_paper(row: sheet.Row) -> Paper {
  [id, year_text, authors, title] = row.cells else panic("four columns were asked for")
  if matching.key(id).is_empty() { fail Mistake { line: row.line, message: "the id is empty" } }
  year = year_text.to_int()
    else fail Mistake { line: row.line, message: "the year \"{year_text}\" isn't a whole number" }
  Paper { id, year, authors, title, line: row.line }
}

// Sets the field's citations to those in this CSV text.
pub fn Field.read_citations(edit self, text: Str) {
  claim @papers == old @papers

  var citations = List<Citation>()
  sheet.each_row(text, ["citing", "cited"], [], row => {
    citing = @listed_paper(row.cells[0], row.line)
    cited = @listed_paper(row.cells[1], row.line)
    if citing != cited { citations.push(Citation { citing, cited }) }
  })

  citations.sort_by(citation => (citation.citing, citation.cited))
  citations.dedup()
  @citations = citations
}

fn Field.listed_paper(self, id: Str, line: Int) -> Size {
  @find(id) else fail Mistake { line, message: "\"{id}\" isn't among the papers" }
}

pub fn Field.describe(self) -> Text {
  "{@papers.size.with_noun("paper", "papers")}, {@citations.size.with_noun("citation", "citations")}"
}

// How much later the cited paper is. A year may be any Int, so this may not fit in one.
fn Field.years_ahead(self, citation: Citation) -> i128 {
  i128(@papers[citation.cited].year) - i128(@papers[citation.citing].year)
}

// How many citations are of a paper from a later year.
pub fn Field.later_count(self) -> Size {
  claim result == @citations.count(each => gap_in_years(@papers, each) > 0)

  @citations.count(each => @years_ahead(each) > 0)
}

// The first of those, with the widest gap in years first. A tie goes by the citing paper and then
// by the cited one. There may be millions, so no more than `limit` are kept.
pub fn Field.widest_later(self, limit: Size) -> List<Citation> {
  claim are_widest(result, limit, @citations, @papers)

  var widest = List<Citation>()
  for at, citation in @citations {
    invariant are_widest(widest, limit, @citations[..at], @papers)

    gap = @years_ahead(citation)
    if gap <= 0 { continue }

    // The citations come in the order that settles ties.
    place = widest.find_where(kept => @years_ahead(kept) < gap) else widest.size
    widest.insert(place, citation)
    widest.truncate(limit)
  }

  widest
}

// A paper can cite one that's still in press, but many of these suggest swapped columns.
pub fn Field.warning(self) -> Text? {
  count = @later_count()
  if count == 0 { return none }
  "In {count.with_noun("citation", "citations")}, a paper cites one from a later year"
}

// Returns the position of the paper that has this id.
pub fn Field.find(self, id: Str) -> Size? { @positions.get(matching.key(id)) }
