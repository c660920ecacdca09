// These tests run the real main on a simulated machine.
import server/scenarios { CommandResult, run_command }

const papers = """
  id,year,authors,title
  a,1990,Abe,Origins
  b,1992,Bell,A method
  c,1993,Cruz,A rival method
  d,1995,Diaz,A synthesis
  """

const citations = "citing,cited\nb,a\nc,a\nd,b\nd,c\n"

fn with_tool(scene: fn()) {
  scenarios.run(main, autostart: false, files: [("papers", papers), ("cites", citations)], scene)
}

fn refusal(exit_code: u8, message: Str) -> CommandResult {
  CommandResult { exit_code, stderr: "mainline: {message}\n" }
}

test "the report" with scenarios {
  with_tool(() => {
    expect run_command("papers cites") == CommandResult { stdout: "4 papers, 4 citations\n" }
  })
}

test "input that's wrong or missing is refused" with scenarios {
  with_tool(() => {
    expect run_command("cites papers") == refusal(1, "cites: line 1: there's no column named id")
    expect run_command("papers papers")
      == refusal(1, "papers: line 1: there's no column named citing")
    expect run_command("papers gone") == refusal(2, "gone: no such file or folder")
    expect run_command("papers").exit_code == 2
  })
}
