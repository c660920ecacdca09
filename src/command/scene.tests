// What the tests in this folder share. They run the real main on a simulated machine.
import server/scenarios { CommandResult, read_file, run_command, write_file }
import /src/main

pub const papers = """
  id,year,authors,title
  a,1990,Abe,Origins
  b,1992,Bell,A method
  c,1993,Cruz,A rival method
  d,1995,Diaz,A synthesis
  """

pub const citations = "citing,cited\nb,a\nc,a\nd,b\nd,c\n"

pub fn with_tool(scene: fn()) {
  scenarios.run(
    main.main,
    autostart: false,
    files: [("papers", papers), ("cites", citations)],
    scene,
  )
}

pub fn refusal(exit_code: u8, message: Str) -> CommandResult {
  CommandResult { exit_code, stderr: "mainline: {message}\n" }
}

// Runs the command with and without these options. Returns what they add to the end of the report,
// and expects them to change nothing else.
pub fn suggestions(options: Str, others: Str = "") -> Text {
  command = "papers cites --svg map --counts out {others}".trim()
  plain = run_command(command)
  saved = (read_file("map"), read_file("out"))
  outcome = run_command("{command} --authors authors {options}")
  expect outcome == CommandResult { stdout: outcome.stdout }
  expect (read_file("map"), read_file("out")) == saved
  outcome.stdout.strip_prefix("{plain.stdout}\n") else panic("the report begins as it did")
}

const fog_papers: [u8] = embed "../../example/papers.csv"
const fog_citations: [u8] = embed "../../example/citations.csv"
const fog_references: [u8] = embed "../../example/references.txt"
const fog_authors: [u8] = embed "../../example/authors.txt"
const fog_shortlist: [u8] = embed "../../example/shortlist.txt"

pub fn write_fog_field() {
  write_file("papers", fog_papers)
  write_file("cites", fog_citations)
  write_file("refs", fog_references)
  write_file("authors", fog_authors)
  write_file("short", fog_shortlist)
}
