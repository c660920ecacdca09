// What the picture says beside each node.
import ./field { Paper }
import ./lettering
import ./survey { Survey, is_omitted }

// These are in pixels.
pub const width = 196
pub const heading_size = 13
pub const note_size = 11
const share_width = 36

// A group can have thousands of papers. The report lists them all.
const named_members = 4

pub data Note { text: Text, is_warning: Bool = false }
pub data Label { heading: Text, share: Text, notes: List<Note>, is_marked: Bool }

pub fn Label.of(survey: Survey, node: Size) -> Label {
  claim result.is_marked == any paper in survey.node(node).papers { is_omitted(survey, paper) }

  omitted = survey.omitted_in(node)
  paper = survey.first_paper(node)
  is_group = survey.node(node).is_group()
  heading = if is_group { survey.name(node) } else { byline(paper) }
  Label {
    // Bold letters are about a tenth wider.
    heading: lettering.fit(heading, 90 * (width - share_width) / heading_size),
    share: survey.share(node),
    notes: if is_group {
      group_notes(survey, node, Set.of(omitted))
    } else {
      paper_notes(paper, omitted.size > 0)
    },
    is_marked: omitted.size > 0,
  }
}

const note_width = 100 * width / note_size

fn paper_notes(paper: Paper, is_marked: Bool) -> List<Note> {
  var notes = lettering.fit_two_lines(paper.title, note_width).map(text => Note { text })
  if is_marked { notes.push(Note { text: "✗ Not cited", is_warning: true }) }
  notes
}

// Names the omitted papers first.
fn group_notes(survey: Survey, node: Size, omitted: Set<Size>) -> List<Note> {
  papers = survey.node(node).papers
  var notes: List<Note> = [
    Note { text: "Circle of {papers.size.with_commas()} papers, {survey.years(node)}" },
  ]
  for member in papers.sorted_by(paper => not omitted.has(paper)).first_items(named_members) {
    name = byline(survey.field.papers[member])
    is_warning = omitted.has(member)
    notes.push(Note { text: if is_warning { "✗ Not cited: {name}" } else { name }, is_warning })
  }

  if papers.size > named_members {
    var text = "and {(papers.size - named_members).with_commas()} more"
    is_warning = omitted.size > named_members
    if is_warning {
      text.add(", {(omitted.size - named_members).with_commas()} not cited")
    }

    notes.push(Note { text, is_warning })
  }

  notes.map(note => Note { ..note, text: lettering.fit(note.text, note_width) })
}

fn byline(paper: Paper) -> Text {
  if paper.authors.is_empty() { paper.id } else { paper.authors }
}
