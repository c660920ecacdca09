// Writes every citation's route count as CSV.
import csv
import ./survey { Survey }

// A citation within a group has no count, and names the group instead.
pub fn write(survey: Survey) -> Text {
  node_of = survey.routes.network.node_of
  var out = csv.Writer.for_people(',', line_ending: :lf)
  out.write_row(["citing", "cited", "routes", "within"])
  for citation in survey.field.citations {
    citing = node_of[citation.citing]
    cited = node_of[citation.cited]
    out.write_cell(survey.field.papers[citation.citing].id)
    out.write_cell(survey.field.papers[citation.cited].id)
    out.write_cell(if citing == cited { "" } else { survey.routes.along(cited, citing).decimal() })
    out.write_cell(if citing == cited { survey.name(citing) } else { "" })
    out.end_row()
  }

  out.take_text()
}
