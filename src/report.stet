// The text that the command prints.
import printf
import unicode
import ./branches
import ./field { Citation }
import ./main_chain { Chain }
import ./manuscript { Manuscript }
import ./reviewers { Reviewer, Suggestions }
import ./roster { Roster }
import ./survey { Survey }
import ./wording

const max_named_citations = 10

pub fn write(survey: Survey, suggestions: Suggestions? = none) -> Text {
  var sections: List<Text> = [summary(survey), main_section(survey)]
  for at in 0..survey.branches.size { sections.push(branch_section(survey, at)) }
  for node, _ in survey.groups { sections.push(group_section(survey, node)) }
  if survey.manuscript is some(submitted) {
    sections.push(omitted_section(survey))
    if not submitted.outside.is_empty() { sections.push(outside_section(submitted)) }
  }

  if suggestions is some(suggested) {
    sections.push(reviewers_section(survey, suggested))
    if not suggested.conflicts.is_empty() { sections.push(conflicts_section(survey, suggested)) }
    if not suggested.outside.is_empty() { sections.push(outside_authors_section(suggested)) }
  }

  sections.join("\n")
}

fn summary(survey: Survey) -> Text {
  var text = line("{survey.field.describe()}, {wording.routes(survey.route_count)}")
  if survey.field.warning() is some(warning) { text.add(line(warning) + later_table(survey)) }
  text
}

fn later_table(survey: Survey) -> Text {
  named = survey.field.widest_later(max_named_citations)
  var rows: List<List<Text>> = named.map(each => ["", describe_citation(survey, each)])
  rest = survey.field.later_count() - named.size
  if rest > 0 { rows.push(["", "and {rest.with_commas()} more"]) }
  unicode.format_table(rows, [])
}

fn describe_citation(survey: Survey, citation: Citation) -> Text {
  node_of = survey.routes.network.node_of
  node = node_of[citation.citing]
  place = if node == node_of[citation.cited] { ", within {survey.name(node)}" } else { "" }
  "{dated(survey, citation.citing)} cites {dated(survey, citation.cited)}{place}"
}

fn main_section(survey: Survey) -> Text {
  line("Main chain: total count {wording.with_commas(survey.main.total)}")
    + chain_table(survey, survey.main)
}

fn branch_section(survey: Survey, position: Size) -> Text {
  branch = survey.branches[position]
  total = wording.with_commas(branch.total)
  line("Branch {branches.letter(position)}: {survey.course(branch)}, total count {total}")
    + chain_table(survey, branch.chain())
}

// A row's count is that of its citation of the row above, so the column adds up to the total.
fn chain_table(survey: Survey, chain: Chain) -> Text {
  var rows: List<List<Text>> = [["", "count", "share", "year", "id", "paper"]]
  for at, node in chain.nodes {
    count = if at == 0 {
      ""
    } else {
      wording.with_commas(survey.routes.along(chain.nodes[at - 1], node))
    }

    rows.push([
      "",
      count,
      survey.share(node),
      survey.years(node),
      survey.name(node),
      survey.describe(node),
    ])
  }

  unicode.format_table(rows, [:left, :right, :right])
}

fn group_section(survey: Survey, node: Size) -> Text {
  var rows = List<List<Text>>()
  for member in survey.node(node).papers {
    paper = survey.field.papers[member]
    rows.push(["", "{paper.year}", paper.id, paper.describe()])
  }

  line("{survey.name(node)}: {survey.describe(node)}") + unicode.format_table(rows, [])
}

fn omitted_section(survey: Survey) -> Text {
  var rows = List<List<Text>>()
  for position in survey.omitted() {
    paper = survey.field.papers[position]
    share = survey.share(survey.routes.network.node_of[position])
    rows.push(["", share, "{paper.year}", paper.id, paper.describe()])
  }

  if rows.is_empty() { return line("The manuscript cites every prominent paper") }
  line("Prominent papers that the manuscript doesn't cite")
    + unicode.format_table(rows, [:left, :right])
}

fn outside_section(submitted: Manuscript) -> Text {
  line("References that aren't among the papers")
    + submitted.outside.map(id => line("  {id}")).join("")
}

fn reviewers_section(survey: Survey, suggested: Suggestions) -> Text {
  omitted = Set.of(survey.omitted())
  var text = line("Suggested reviewers, active since {suggested.active_since}")
  for reviewer in suggested.reviewers {
    text.add(line("  {describe_reviewer(survey, suggested.roster, reviewer, omitted)}"))
  }

  if suggested.is_short { text.add(line("  no more to suggest")) }
  text
}

fn describe_reviewer(
  survey: Survey,
  roster: Roster,
  reviewer: Reviewer,
  omitted: Set<Size>,
) -> Text {
  name = reviewer.name
  career = roster.careers.get(name.person) else return "{name.spelling}: shortlist, on no paper"
  source = match reviewer.source {
    :shortlist => "shortlist, {dated(survey, career.last_paper())}"
    :school(branch, weight, paper) => {
      school = if branch is some(at) { "Branch {branches.letter(at)}" } else { "main chain" }
      "{school}, {wording.percent(weight, survey.route_count)}, {dated(survey, paper)}"
    }
  }

  omitted_count = career.papers.count(paper => omitted.has(paper))
  note = if omitted_count > 0 { ", {omitted_count.with_commas()} not cited" } else { "" }
  "{name.spelling}: {source}{note}"
}

fn conflicts_section(survey: Survey, suggested: Suggestions) -> Text {
  var text = line("Left out for a conflict")
  for conflict in suggested.conflicts {
    reason = match conflict.reason {
      :is_author => "an author"
      :wrote_with_author(paper) => "wrote {dated(survey, paper)} with an author"
      :wrote_with_reviewer(paper, reviewer) => {
        spelling = suggested.roster.name(reviewer).spelling
        "wrote {dated(survey, paper)} with {spelling}, who is suggested"
      }
    }

    text.add(line("  {conflict.name.spelling}: {reason}"))
  }

  text
}

fn outside_authors_section(suggested: Suggestions) -> Text {
  line("Authors that aren't among the papers")
    + suggested.outside.map(name => line("  {name.spelling}")).join("")
}

fn dated(survey: Survey, position: Size) -> Text {
  paper = survey.field.papers[position]
  "{paper.id} ({paper.year})"
}

// Ids and names come from other people's files, and so may hold a terminal's control codes.
fn line(text: Str) -> Text { "{printf.replace_control_chars(text)}\n" }
