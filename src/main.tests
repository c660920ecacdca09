// The command's options, and the input that it refuses. Its other rules are tested in command/.
import server/scenarios { read_file, run_command, write_file }
import ./command/scene { citations, papers, refusal, with_tool }
import ./samples { survey_of }

test "input that's wrong or missing is refused" with scenarios {
  with_tool(() => {
    expect run_command("cites papers") == refusal(1, "cites: line 1: there's no column named id")
    expect run_command("papers papers")
      == refusal(1, "papers: line 1: there's no column named citing")
    expect run_command("papers gone") == refusal(2, "gone: no such file or folder")
    expect run_command("papers").exit_code == 2
    expect run_command("papers cites --prominent 0").exit_code == 2
    expect run_command("papers cites --branches -1").exit_code == 2
  })
}

test "a field with no routes is refused" with scenarios {
  (listed, rows) = each((papers, ""), ("id,year\na,1990\nb,1990\nc,1991\n", "a,b\nb,a\nc,c\n"))
  with_tool(() => {
    write_file("papers", listed)
    write_file("cites", "citing,cited\n{rows}")
    expect run_command("papers cites")
      == refusal(1, "there are no routes, since no paper cites another outside its own circle")
  })
}

test "damaged papers are either refused or drawn, with no panic" (position: u8, damage: Text) {
  at = Int(position) % papers.size
  var supplied = field.read_papers("{papers[..at]}{damage}{papers[at + 1..]}") catch _ { return }
  supplied.read_citations(citations) catch _ { return }
  found = survey_of(supplied, branches: 5)
  expect report.write(found).contains("4 citations, 2 routes")
  expect picture.draw(found, damage).ends_with("</svg>\n")
}

test "the heading and the number of branches are those that were asked for" with scenarios {
  with_tool(() => {
    expect not run_command("papers cites --branches 0 --svg map --title Fog").stdout
      .contains("Branch")
    expect read_file("map") is some(svg) and svg.contains(">Fog</text>")
  })
}

test "an option for reviewers is refused without those that it needs" with scenarios {
  (options, message) = each(
    ("--reviewers 2", "--reviewers needs --authors"),
    ("--reviewers 2 --active-since 1990", "--reviewers needs --authors"),
    ("--authors authors", "--authors needs --reviewers"),
    ("--authors authors --active-since 1990", "--authors needs --reviewers"),
    ("--active-since 1990", "--active-since needs --reviewers and --authors"),
    ("--shortlist authors", "--shortlist needs --reviewers"),
    ("--shortlist authors --authors authors", "--shortlist needs --reviewers"),
    ("--shortlist authors --reviewers 2", "--reviewers needs --authors"),
    ("--authors authors --reviewers 0", "--reviewers"),
  )

  with_tool(() => {
    write_file("authors", "Young\n")
    outcome = run_command("papers cites {options}")
    expect outcome.exit_code == 2 and outcome.stdout.is_empty()
    expect outcome.stderr.starts_with("mainline: {message}")
  })
}

fn expect_repeat(option: Str, options: Str) {
  outcome = run_command("papers cites {options}")
  expect outcome.exit_code == 2 and outcome.stdout.is_empty()
  expect outcome.stderr.starts_with("mainline: {option} was given twice")
}

test "a repeated option doesn't lose its first file" with scenarios {
  with_tool(() => {
    write_file("r1", "a\n")
    write_file("r2", "b\n")
    expect_repeat("--references", "--references r1 --references r2 --svg r1")
    expect read_file("r1") == "a\n"

    write_file("abe", "Abe\n")
    write_file("bell", "Bell\n")
    expect_repeat("--authors", "--reviewers 3 --authors abe --authors bell")
  })
}

test "any option that's given twice is refused, and nothing is saved" with scenarios {
  given: List<(Text, Text)> = [
    ("--references", "refs"),
    ("--svg", "map"),
    ("--title", "Fog"),
    ("--counts", "out"),
    ("--branches", "5"),
    ("--prominent", "20"),
    ("--reviewers", "2"),
    ("--authors", "authors"),
    ("--shortlist", "short"),
    ("--active-since", "1990"),
  ]
  once = given.map(((option, value)) => "{option} {value}").join(" ")
  (repeated, first_value) = given[each(0..given.size)]
  again = each("{repeated} {first_value}", "{repeated}=7")
  with_tool(() => {
    for input in ["refs", "authors", "short", "7"] { write_file(input, "Young\n") }
    expect_repeat(repeated, "{once} {again}")
    expect read_file("map") is none and read_file("out") is none and read_file("7") == "Young\n"
    expect run_command("papers cites {once}").exit_code == 0
  })
}
