// Fields, surveys and pieces of text for the other tests to work on.
import ./field { Field }
import ./manuscript
import ./network { Network }
import ./survey { Percent, Settings, Survey }

// Few papers and fewer years, so that circles, ties and citations of later papers are common.
pub const paper_count = 9
pub type PaperNumber = Int where 0 <= it < paper_count
pub type SampleYear = Int where 2000 <= it <= 2003

pub data Sample {
  years: [SampleYear; paper_count],
  citations: List<(PaperNumber, PaperNumber)>,
  may_have_circles: Bool,  // Otherwise a long list of citations would nearly always be one group.
}

// How many words a paper's authors and title have. The longest have to be cut short in a label.
pub table Wordiness | words: Size {
  bare              | 0
  brief             | 1
  wordy             | 5
  endless           | 30
}

pub fn Sample.field(self, wordiness: [Wordiness] = []) -> Field {
  var papers = "id,year,authors,title\n"
  for number, year in @years {
    words = "Mist and ".repeat(wordiness.get(number)?.words else 0)
    papers.add("p{number},{year},{words},{words}\n")
  }

  with_routes(papers, @supplied().map(((cited, citing)) => "{cited}>{citing}").join(" "))
}

// The cited and citing ids in each row of the citations file.
pub fn Sample.supplied(self) -> List<(Text, Text)> {
  @citations.map(((a, b)) => {
    if @may_have_circles { ("p{a}", "p{b}") } else { ("p{min(a, b)}", "p{max(a, b)}") }
  })
}

// Takes papers as "a,1990 b,1991 c,1992", and routes as "a>b>c", in which b cites a and c cites b.
pub fn field_of(papers: Str, routes: Str) -> Field {
  with_routes("id,year\n{papers.words().list().join("\n")}", routes)
}

fn with_routes(papers_csv: Str, routes: Str) -> Field {
  var citations = "cited,citing\n"
  for route in routes.words() {
    ids = route.split('>').list()
    for at in 1..ids.size { citations.add("{ids[at - 1]},{ids[at]}\n") }
  }

  field_from_csv(papers_csv, citations)
}

pub fn field_from_csv(papers: Str, citations: Str) -> Field {
  var supplied = field.read_papers(papers)
  supplied.read_citations(citations)
  supplied
}

// There's a manuscript only if its references are given. Fails if the field has no routes.
pub fn survey_of(
  supplied: Field,
  references: Str? = none,
  branches: Size = 0,
  prominent: Percent = 20,
) -> Survey {
  submitted = references.map(text => manuscript.read_references(text, supplied))
  Survey.of(supplied, submitted, Settings { branches, prominent })
}

// This searches the nodes, so that no test has to trust `node_of`.
pub fn node_with(network: Network, paper: Size) -> Size {
  network.nodes.find_where(node => node.papers.has(paper)) else panic("every paper has a node")
}

// Takes a paper's id, or a group's label.
pub fn node_named(found: Survey, name: Str) -> Size {
  if found.field.find(name) is some(paper) { return node_with(found.routes.network, paper) }
  found.groups.keys().first_where(node => found.name(node) == name) else panic("it's a group")
}

// Returns a row of diamonds, each of which doubles the number of routes.
pub fn diamonds(count: Int) -> Field {
  var papers = "m0,0", routes = ""
  for at in 0..count {
    papers.add(" a{at},{2 * at + 1} b{at},{2 * at + 1} m{at + 1},{2 * at + 2}")
    routes.add(" m{at}>a{at}>m{at + 1} m{at}>b{at}>m{at + 1}")
  }

  field_of(papers, routes)
}

// Ways to write a letter, and the small letter that each counts as.
pub table Glyph      | text: Str          | plain: Str {
  capital_c          | "C"                | "c"
  small_i            | "i"                | "i"
  capital_i          | "I"                | "i"
  dotless            | "ı"                | "i"
  dotted             | "İ"                | "i"
  capital_and_dot    | "I\u{307}"         | "i"
  small_and_dot      | "i\u{307}"         | "i"
  dotless_and_dot    | "ı\u{307}"         | "i"
  unseen_before_dot  | "I\u{200d}\u{307}" | "i"
  small_j            | "j"                | "j"
  cedilla            | "Ç"                | "ç"
  circumflex         | "Î"                | "î"
  dotless_circumflex | "ı\u{302}"         | "î"
  dotted_circumflex  | "İ\u{302}"         | "î"
  ogonek             | "į"                | "į"
  dotted_ogonek      | "İ\u{328}"         | "į"
  ogonek_and_dot     | "Į\u{307}"         | "į"
  dotted_z           | "Z\u{307}"         | "ż"
}

pub fn as_written(glyphs: [Glyph]) -> Text { glyphs.map(glyph => copy glyph.text).join("") }
pub fn as_counted(glyphs: [Glyph]) -> Text { glyphs.map(glyph => copy glyph.plain).join("") }

pub table LineEnd     | text: Str {
  lf                  | "\n"
  cr_lf               | "\r\n"
  cr                  | "\r"
  vertical_tab        | "\u{b}"
  form_feed           | "\u{c}"
  next_line           | "\u{85}"
  line_separator      | "\u{2028}"
  paragraph_separator | "\u{2029}"
}

pub table Unseen   | text: Str {
  nothing          | ""
  soft_hyphen      | "\u{ad}"
  zero_width_space | "\u{200b}"
  direction_mark   | "\u{200e}"
  embedding        | "\u{202a}"
  word_joiner      | "\u{2060}"
  byte_order_mark  | "\u{feff}"
}

pub fn in_quotes(cell: Str) -> Text { "\"{cell.replace(`"`, `""`)}\"" }
