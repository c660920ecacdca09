// The picture's heading and key, which let it be read without the report.
part of picture

const min_width = 800
const key_top = margin + 68
const key_row_height = 27
const key_column_width = (min_width - 2 * margin) / 2
const remark_height = 17

data Legend { drawing: Html, bottom: Int }
data KeyEntry { line: Line, badge: Text = "", text: Text }

fn legend(survey: Survey, grid: Layout, title: Str) -> Legend {
  var parts = List<Html>(), y = key_top
  for at, entry in key_entries(survey, grid) {
    x = margin + 11 + at % 2 * key_column_width
    y = key_top + at / 2 * key_row_height
    parts.push("""
      <g transform="translate({x} {y})">{dot(entry.line, entry.badge, false)}
      <text x="18" y="4" font-size="12" fill="{ink}">{entry.text}</text></g>

      """)
  }

  y += 16
  for remark in remarks(survey) {
    y += remark_height
    parts.push("""
      <text x="{margin}" y="{y}" font-size="12" fill="{note_color(remark)}">{remark.text}</text>

      """)
  }

  heading = lettering.fit(title, 90 * (min_width - 2 * margin) / 22)
  drawing: Html = """
    <text x="{margin}" y="{margin + 18}" font-size="22" font-weight="bold" fill="{ink}">{heading}</text>
    <text x="{margin}" y="{margin + 40}" font-size="13" fill="{muted}">{survey.field.describe()}, {wording.routes_briefly(survey.route_count)}</text>
    {parts}
    """
  Legend { drawing, bottom: y + 10 }
}

fn key_entries(survey: Survey, grid: Layout) -> List<KeyEntry> {
  var entries = List<KeyEntry>()
  entries.push(KeyEntry {
    line: :main,
    text: "Main chain, {count_papers(survey, survey.main.nodes)}",
  })

  for at, branch in survey.branches {
    text = "{count_papers(survey, branch.own)}: {survey.course(branch)}"
    entries.push(KeyEntry { line: :branch(at), badge: branches.letter(at), text })
  }

  if grid.stops.any((_, stop) => stop.line is :alone) {
    entries.push(KeyEntry { line: :alone, text: "Prominent, but on none of these lines" })
  }

  entries
}

fn count_papers(survey: Survey, nodes: [Size]) -> Text {
  nodes.sum(node => survey.node(node).papers.size).with_noun("paper", "papers")
}

fn remarks(survey: Survey) -> List<Note> {
  var notes = List<Note>()
  notes.push(Note {
    text: "A percentage is the share of all routes that pass through a paper. A thicker line carries more routes.",
  })

  if survey.field.warning() is some(text) {
    notes.push(Note { text: "{text}. The numbers on a line give its true order." })
  }

  submitted = survey.manuscript else return notes
  omitted_count = survey.omitted().size
  verdict = if omitted_count == 0 {
    "The manuscript cites every prominent paper"
  } else {
    "✗ The manuscript doesn't cite {omitted_count.with_noun("prominent paper", "prominent papers")}"
  }

  meaning = "on the main chain, or on at least {survey.settings.prominent}% of routes"
  notes.push(Note { text: "{verdict} ({meaning}).", is_warning: omitted_count > 0 })
  if not submitted.outside.is_empty() {
    notes.push(Note {
      text: "{submitted.outside.size.with_commas()} of its references matched no paper in this field.",
    })
  }

  notes
}
