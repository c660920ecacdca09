// The command itself: its options, its files and its exit codes.
import cli
import io
import system
import ./counts
import ./field { Field }
import ./manuscript
import ./name_list
import ./names { Name }
import ./picture
import ./report
import ./reviewers { Request }
import ./sheet
import ./survey { Survey }

// Only `save` changes a file, and only `run` calls it.
claim never uses files except [io.read_text, io.is_same_file, save]
claim never uses save except [run]

// Finds the chain of papers that carries the most citation routes through a field.
data Options {
  papers: cli.File,  // CSV with the columns id, year and, if you like, authors and title
  citations: cli.File,  // CSV with the columns citing and cited
  references: cli.File?,  // the manuscript's references, with one id on each line
  svg: cli.File?,  // save the picture here
  title: Text = "Main line of citations",  // the picture's heading
  counts: cli.File?,  // save every citation's count here, as CSV
  branches: Size = 5,  // how many side branches to show
  prominent: survey.Percent = 20,  // the share of routes that makes a paper prominent
  reviewers: reviewers.Count?,  // suggest up to this many reviewers
  authors: cli.File?,  // the manuscript's authors, for --reviewers
  shortlist: cli.File?,  // the people to suggest first, for --reviewers
  // schools suggest only people with a paper from this year on (the last ten years by default)
  active_since: Int?,
}
  where active_since is none or reviewers is not none or authors is not none,
    "--active-since needs --reviewers and --authors",
    shortlist is none or reviewers is not none, "--shortlist needs --reviewers",
    reviewers is none or authors is not none, "--reviewers needs --authors",
    authors is none or reviewers is not none, "--authors needs --reviewers"

Options is cli.Cli {
  papers as "PAPERS",
  citations as "CITATIONS",
  prominent as "--prominent PERCENT",
  active_since as "--active-since YEAR"
}

// The ways that a run can fail. Each one holds the message for the user.
type Failure = mistake(Text) | bad_options(Text) | read_failed(Text) | write_failed(Text)

fn read_text(file: cli.File) -> Text {
  io.read_text(file.path()) catch e { fail Failure.read_failed(e.unquoted()) }
}

fn mistake_in(file: cli.File, mistake: sheet.Mistake) -> Failure {
  :mistake("{file.text()}: line {mistake.line}: {mistake.message}")
}

fn read_field(options: Options) -> Field {
  papers = read_text(options.papers)
  citations = read_text(options.citations)
  var supplied = field.read_papers(papers) catch e { fail mistake_in(options.papers, e) }
  if options.reviewers is not none {
    names.check_papers(supplied.papers) catch e { fail mistake_in(options.papers, e) }
  }

  supplied.read_citations(citations) catch e { fail mistake_in(options.citations, e) }
  supplied
}

fn read_and_survey(options: Options) -> Survey {
  supplied = read_field(options)
  submitted = options.references.map(file => manuscript.read_references(read_text(file), supplied))
  settings = survey.Settings { branches: options.branches, prominent: options.prominent }
  Survey.of(supplied, submitted, settings) catch _ {
    fail Failure.mistake("there are no routes, since no paper cites another outside its own circle")
  }
}

fn read_names(file: cli.File) -> List<Name> {
  text = read_text(file)
  name_list.read(text) catch e { fail mistake_in(file, e) }
}

fn read_request(options: Options) -> Request? {
  (some(count), some(file)) = (options.reviewers, options.authors) else return none
  authors = read_names(file)
  if authors.is_empty() { fail Failure.mistake("{file.text()}: there are no names") }
  shortlist = if options.shortlist is some(listed) { read_names(listed) } else { [] }
  Request { count, authors, active_since: options.active_since, shortlist }
}

// One name is one file even if it doesn't exist yet.
fn is_one_file(a: cli.File, b: cli.File) -> Bool {
  if a.text() == b.text() { return true }
  io.is_same_file(a.path(), b.path()) catch e { fail Failure.write_failed(e.unquoted()) }
}

fn refuse_to_overwrite(output: cli.File?, other: cli.File?) {
  (some(written), some(kept)) = (output, other) else return
  if is_one_file(written, kept) {
    fail Failure.bad_options("saving {written.text()} would overwrite {kept.text()}")
  }
}

fn check_output(output: cli.File?, options: Options) {
  inputs: List<cli.File?> = [
    options.papers,
    options.citations,
    options.references,
    options.authors,
    options.shortlist,
  ]
  for input in inputs { refuse_to_overwrite(output, input) }
}

fn goes_to_stdout(output: cli.File?) -> Bool {
  file = output else return false

  // io.save_or_print takes these names to mean it, even on a system that has no such files.
  if file.text() is "/dev/stdout" | "/dev/fd/1" { return true }
  io.is_same_file(file.path(), "/dev/stdout") catch e { fail Failure.write_failed(e.unquoted()) }
}

fn save(file: cli.File, text: Str, options: Options) {
  claim never uses files except [io.is_same_file, io.save_or_print]
  claim before io.save_or_print(out, _) { identical(out, file.path()) }

  // The system is asked once the text is ready, since an older answer may no longer be true.
  claim before io.save_or_print(_, _) {
    io.is_same_file(file.path(), options.papers.path()) returned false
      and io.is_same_file(file.path(), options.citations.path()) returned false
      and (if options.references is some(references) {
        io.is_same_file(file.path(), references.path()) returned false
      })
      and (if options.authors is some(authors) {
        io.is_same_file(file.path(), authors.path()) returned false
      })
      and if options.shortlist is some(shortlist) {
        io.is_same_file(file.path(), shortlist.path()) returned false
      }
  }

  check_output(file, options)
  io.save_or_print(file.path(), add => add(text)) catch e {
    fail Failure.write_failed(e.unquoted())
  }
}

fn run(options: Options) {
  // Nothing is saved until the system has said that it's a different file from each input.
  claim before save(file, _, _) {
    io.is_same_file(file.path(), options.papers.path()) returned false
      and io.is_same_file(file.path(), options.citations.path()) returned false
      and (if options.references is some(references) {
        io.is_same_file(file.path(), references.path()) returned false
      })
      and (if options.authors is some(authors) {
        io.is_same_file(file.path(), authors.path()) returned false
      })
      and if options.shortlist is some(shortlist) {
        io.is_same_file(file.path(), shortlist.path()) returned false
      }
  }

  // Nor until the two outputs are known to be different names, and not of one file that exists.
  claim before save(_, _, _) {
    if options.svg is some(first) and options.counts is some(second) {
      second.text() != first.text() and io.is_same_file(second.path(), first.path()) returned false
    }
  }

  found = read_and_survey(options)
  request = read_request(options)

  // Both are checked first, so that a mistake in either option saves nothing.
  refuse_to_overwrite(options.counts, options.svg)
  check_output(options.svg, options)
  check_output(options.counts, options)
  is_stdout_taken = goes_to_stdout(options.svg) or goes_to_stdout(options.counts)
  if options.svg is some(file) { save(file, picture.draw(found, options.title), options) }
  if options.counts is some(file) {
    // Two different names can only be told to be one file once it exists.
    refuse_to_overwrite(file, options.svg)
    save(file, counts.write(found), options)
  }

  if is_stdout_taken { return }
  text = report.write(found, request.map(asked => reviewers.suggest(found, asked)))
  io.with_stdout(add => add(text)) catch e { fail Failure.write_failed(e.unquoted()) }
}

// Prints the message on standard error, with any control characters escaped, and returns the code.
fn report_error(exit_code: u8, message: Str) -> u8 {
  io.report(exit_code, "mainline: {system.unquoted_line(message)}")
}

fn main() -> u8 {
  // A file that a repeated option displaced would be neither read nor kept from being overwritten.
  options = cli.read<Options>("mainline", reject_repeats: true) catch e { return cli.report(e) }
  run(options) catch failure {
    return match failure {
      :mistake(message) => report_error(1, message)
      :bad_options(message) | :read_failed(message) => report_error(2, message)
      :write_failed(message) => report_error(3, message)
    }
  }

  0
}
