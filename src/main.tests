// These tests run the real main on a simulated machine.
import file_details
import random
import server/scenarios { CommandResult, check_all_or_nothing, read_file, run_command, write_file }

const papers = """
  id,year,authors,title
  a,1990,Abe,Origins
  b,1992,Bell,A method
  c,1993,Cruz,A rival method
  d,1995,Diaz,A synthesis
  """

const citations = "citing,cited\nb,a\nc,a\nd,b\nd,c\n"

fn with_tool(scene: fn()) {
  scenarios.run(main, autostart: false, files: [("papers", papers), ("cites", citations)], scene)
}

fn refusal(exit_code: u8, message: Str) -> CommandResult {
  CommandResult { exit_code, stderr: "mainline: {message}\n" }
}

test "the report" with scenarios {
  with_tool(() => {
    stdout = """
      4 papers, 4 citations, 2 routes

      Main chain: total count 2
        count  share  year  id  paper
                100%  1990  a   Abe: Origins
            1    50%  1992  b   Bell: A method
            1   100%  1995  d   Diaz: A synthesis

      Branch A: leaves 1990, rejoins 1995, total count 2
        count  share  year  id  paper
                100%  1990  a   Abe: Origins
            1    50%  1993  c   Cruz: A rival method
            1   100%  1995  d   Diaz: A synthesis

      """
    expect run_command("papers cites") == CommandResult { stdout }
  })
}

test "a circle is reported as one labeled group" with scenarios {
  with_tool(() => {
    write_file("cites", "{citations}b,c\nc,b\n")
    stdout = """
      4 papers, 6 citations, 1 route
      In 1 citation, a paper cites one from a later year
        b (1992) cites c (1993), within Group 1

      Main chain: total count 2
        count  share  year       id       paper
                100%  1990       a        Abe: Origins
            1   100%  1992–1993  Group 1  2 papers that cite each other in a circle
            1   100%  1995       d        Diaz: A synthesis

      Group 1: 2 papers that cite each other in a circle
        1992  b  Bell: A method
        1993  c  Cruz: A rival method

      """
    expect run_command("papers cites") == CommandResult { stdout }
  })
}

test "the report ends with what the manuscript leaves out" with scenarios {
  with_tool(() => {
    write_file("refs", "a\nd\nelse\u{1b}[2J\n")
    ending = """
      Prominent papers that the manuscript doesn't cite
        50%  1992  b  Bell: A method

      References that aren't among the papers
        else\u{fffd}[2J

      """
    expect run_command("papers cites --references refs --prominent 51").stdout.ends_with(ending)

    write_file("refs", "a\nb\nc\nd\n")
    expect run_command("papers cites --references refs").stdout
      .ends_with("\nThe manuscript cites every prominent paper\n")
  })
}

test "a field with no routes is refused" with scenarios {
  with_tool(() => {
    write_file("cites", "citing,cited\n")
    expect run_command("papers cites")
      == refusal(1, "there are no routes, since no paper cites another outside its own circle")
  })
}

test "input that's wrong or missing is refused" with scenarios {
  with_tool(() => {
    expect run_command("cites papers") == refusal(1, "cites: line 1: there's no column named id")
    expect run_command("papers papers")
      == refusal(1, "papers: line 1: there's no column named citing")
    expect run_command("papers gone") == refusal(2, "gone: no such file or folder")
    expect run_command("papers").exit_code == 2
    expect run_command("papers cites --prominent 0").exit_code == 2
    expect run_command("papers cites --branches -1").exit_code == 2
  })
}

test "the picture is saved, and the report is still printed" with scenarios {
  with_tool(() => {
    expect run_command("papers cites --svg map") == run_command("papers cites")
    expect read_file("map") is some(svg) and svg.starts_with("<svg ") and svg.ends_with("</svg>\n")
    expect run_command("papers cites --svg gone/map")
      == refusal(3, "gone/map: no such file or folder")
  })
}

test "the heading and the number of branches are those that were asked for" with scenarios {
  with_tool(() => {
    expect not run_command("papers cites --branches 0 --svg map --title Fog").stdout
      .contains("Branch")
    expect read_file("map") is some(svg) and svg.contains(">Fog</text>")
  })
}

test "whatever fails, a picture is saved whole or not at all" with scenarios {
  with_tool(() => check_all_or_nothing("papers cites --svg map"))
}

test "an input is never overwritten" with scenarios {
  input = each("papers", "cites", "refs")
  output = each("--svg", "--counts")
  with_tool(() => {
    write_file("refs", "a")
    before = read_file(input)
    expect run_command("papers cites --references refs {output} ./{input}")
      == refusal(2, "saving ./{input} would overwrite {input}")
    expect read_file(input) == before
  })
}

test "an input is never overwritten through a link, and then nothing is saved" with scenarios {
  target: Path = each("papers", "cites", "refs")
  input: Text = "{target}"
  outputs = each("--svg link --counts other", "--svg other --counts link")
  is_hard = each(false, true)
  with_tool(() => {
    write_file("refs", "a")
    before = read_file(input)
    if is_hard {
      file_details.make_hard_link(target, "link")
    } else {
      file_details.make_symlink(target, "link")
    }

    expect run_command("papers cites --references refs {outputs}")
      == refusal(2, "saving link would overwrite {input}")

    // Nor when it's the input that's named by the link.
    inputs = "papers cites --references refs".replace(input, "link")
    expect run_command("{inputs} --svg {input}")
      == refusal(2, "saving {input} would overwrite link")
    expect read_file(input) == before
    expect read_file("other") is none
  })
}

test "every citation's count is saved" with scenarios {
  with_tool(() => {
    write_file("cites", "citing,cited\nb,a\nc,a\nc,b\nd,c\n")
    expect run_command("papers cites --counts out").exit_code == 0
    expect read_file("out") == "citing,cited,routes,within\nb,a,1,\nc,a,1,\nc,b,1,\nd,c,2,\n"

    write_file("cites", "citing,cited\nb,a\nc,a\nc,b\nb,c\n")
    expect run_command("papers cites --counts out").exit_code == 0
    expect read_file("out")
      == "citing,cited,routes,within\nb,a,1,\nb,c,,Group 1\nc,a,1,\nc,b,,Group 1\n"
  })
}

test "the counts don't replace the picture" with scenarios {
  with_tool(() => {
    expect run_command("papers cites --svg out --counts ./out")
      == refusal(2, "saving ./out would overwrite out")
  })
}

test "a run that's refused for giving both outputs one file leaves that file alone" with scenarios {
  counts_name = each("keep.txt", "./keep.txt")
  with_tool(() => {
    write_file("papers", "id,year\na,1990\nb,1991\n")
    write_file("cites", "citing,cited\nb,a\n")
    write_file("keep.txt", "a\nb\n")
    expect run_command("papers cites --svg keep.txt --counts {counts_name}")
      == refusal(2, "saving {counts_name} would overwrite keep.txt")
    expect read_file("keep.txt") == "a\nb\n"

    stdout = """
      2 papers, 1 citation, 1 route

      Main chain: total count 1
        count  share  year  id  paper
                100%  1990  a
            1   100%  1991  b

      The manuscript cites every prominent paper

      """
    expect run_command("papers cites --references keep.txt") == CommandResult { stdout }
  })
}

test "nothing is printed if both outputs are standard output" with scenarios {
  with_tool(() => {
    expect run_command("papers cites --svg /dev/stdout --counts /dev/stdout")
      == refusal(2, "saving /dev/stdout would overwrite /dev/stdout")
  })
}

// A name for an output, and the file that it leads to. Only kept and other exist.
table Output | written: Str  | file: Str {
  kept       | "kept"        | "kept"
  dotted     | "./kept"      | "kept"
  symbolic   | "symbolic"    | "kept"
  hard       | "hard"        | "kept"
  other      | "other"       | "other"
  fresh      | "fresh"       | "fresh"
  stdout     | "/dev/stdout" | "stdout"
}

// Unlike read_file, this follows links.
fn Output.contents(self) -> Text? {
  io.read_text(system.any_path(@written)) catch io.Error { reason: :missing, .. } { return none }
}

test "two outputs are refused just when they're one file, and then no file changes" with scenarios {
  (first, second) = (each(Output.all), each(Output.all))
  with_tool(() => {
    write_file("kept", "mine")
    write_file("other", "mine")
    file_details.make_symlink("kept", "symbolic")
    file_details.make_hard_link("kept", "hard")
    before = Output.all.map(output => output.contents())
    outcome = run_command("papers cites --svg {first.written} --counts {second.written}")
    if first.file == second.file {
      expect outcome == refusal(2, "saving {second.written} would overwrite {first.written}")
      expect Output.all.map(output => output.contents()) == before
    } else {
      expect outcome.exit_code == 0
      for (output, start) in [(first, "<svg "), (second, "citing,")] {
        text = if output is :stdout { outcome.stdout } else { output.contents() }
        expect text is some(saved) and saved.starts_with(start)
      }
    }
  })
}

test "one name for both outputs is refused even if it couldn't be saved to" with scenarios {
  name = each("gone/out", "papers/out")
  with_tool(() => {
    expect run_command("papers cites --svg {name} --counts {name}")
      == refusal(2, "saving {name} would overwrite {name}")
  })
}

fn shuffle_rows(table: Str, edit rng: random.Rng) -> Text {
  var lines = table.lines()
  rng.shuffle(edit lines[1..])
  lines.join("\n")
}

test "the order of the rows changes no output" (seed: u64) with scenarios {
  command = "papers cites --svg map --counts out"
  with_tool(() => {
    before = (run_command(command), read_file("map"), read_file("out"))
    var rng = random.new(seed)
    write_file("papers", shuffle_rows(papers, edit rng))
    write_file("cites", shuffle_rows(citations, edit rng))
    expect (run_command(command), read_file("map"), read_file("out")) == before
  })
}

test "damaged papers are either refused or drawn, with no panic" (position: u8, damage: Text) {
  at = Int(position) % papers.size
  var supplied = field.read_papers("{papers[..at]}{damage}{papers[at + 1..]}") catch _ { return }
  supplied.read_citations(citations) catch _ { return }
  found = Survey.of(supplied, none, survey.Settings { branches: 5, prominent: 20 })
  expect report.write(found).contains("4 citations, 2 routes")
  expect picture.draw(found, damage).ends_with("</svg>\n")
}

test "a cited paper isn't marked for something unseen in the references" with scenarios {
  references = each(
    "a\rb\rc\rd\r",                // As some Mac programs end lines.
    "a\nb\n\u{feff}c\nd\n",        // Two files joined, the second with a byte-order mark.
    "a\nb\u{200b}\n\u{200e}c\nd",  // Pasted from a web page.
  )

  with_tool(() => {
    write_file("refs", references)
    expect run_command("papers cites --references refs").stdout
      .ends_with("\nThe manuscript cites every prominent paper\n")
  })
}

test "the report isn't printed after a picture or counts that were" with scenarios {
  option = each("--svg", "--counts")
  with_tool(() => {
    expect run_command("papers cites {option} out").exit_code == 0
    stdout = read_file("out") else panic("it was saved")
    expect run_command("papers cites {option} /dev/stdout") == CommandResult { stdout }
  })
}

test "a title that was wrapped is printed on one line" with scenarios {
  with_tool(() => {
    before = run_command("papers cites")
    write_file("papers", papers.replace("A rival method", "\"A\trival\r\n  method\""))
    expect run_command("papers cites") == before
  })
}

test "a cited paper isn't marked for being in quotes in the references" with scenarios {
  with_tool(() => {
    write_file("papers", "id,year\narden90,1990\n\"Lee, 1991\",1991\nnair92,1992\n")
    write_file("cites", "citing,cited\n\"Lee, 1991\",arden90\nnair92,\"Lee, 1991\"\n")
    write_file("refs", "\"ARDEN90\"\r\n  \"Lee, 1991\" \r\n\"\"\r\n\"young05\"\r\n\"nair92\r\n")
    stdout = """
      3 papers, 2 citations, 1 route

      Main chain: total count 2
        count  share  year  id         paper
                100%  1990  arden90
            1   100%  1991  Lee, 1991
            1   100%  1992  nair92

      Prominent papers that the manuscript doesn't cite
        100%  1992  nair92

      References that aren't among the papers
        "young05"
        "nair92

      """
    expect run_command("papers cites --references refs") == CommandResult { stdout }
  })
}

test "a reference is matched as written before its quotes are taken off" with scenarios {
  (x, fog) = (`"""x"""`, `"the ""fog"" paper"`)
  with_tool(() => {
    write_file("papers", "id,year\nx,1990\n{x},1991\n{fog},1992\n")
    write_file("cites", "citing,cited\n{x},x\n{fog},{x}\n")
    write_file("refs", "\"x\"\n{fog}\n")
    stdout = """
      3 papers, 2 citations, 1 route

      Main chain: total count 2
        count  share  year  id               paper
                100%  1990  x
            1   100%  1991  "x"
            1   100%  1992  the "fog" paper

      Prominent papers that the manuscript doesn't cite
        100%  1990  x

      """
    expect run_command("papers cites --references refs") == CommandResult { stdout }
  })
}

test "a citation of a later paper is named once, with the papers' own ids and years"
    with scenarios {
  with_tool(() => {
    write_file(
      "papers",
      "id,year\narden68,1968\nOkafor79,1979\nnovak90,1990\npark09,2009\nnair12,2012\n",
    )
    write_file(
      "cites",
      "citing,cited\nokafor79,arden68\nnovak90,okafor79\npark09,novak90\nnair12,park09\nokafor79,PARK09\nokafor79,park09\n",
    )
    stdout = """
      5 papers, 5 citations, 1 route
      In 1 citation, a paper cites one from a later year
        Okafor79 (1979) cites park09 (2009), within Group 1

      Main chain: total count 2
        count  share  year       id       paper
                100%  1968       arden68
            1   100%  1979–2009  Group 1  3 papers that cite each other in a circle
            1   100%  2012       nair12

      Group 1: 3 papers that cite each other in a circle
        1979  Okafor79
        1990  novak90
        2009  park09

      """
    expect run_command("papers cites") == CommandResult { stdout }
  })
}

test "citations of later papers are named widest first, and then in the stated order"
    with scenarios {
  with_tool(() => {
    write_file("papers", "id,year\nz,1990\np9,1991\np10,1991\nq,1992\nr,1992\ns,1995\nt,1996\n")
    write_file("cites", "citing,cited\ns,t\nt,s\np9,r\np9,q\np10,r\nz,p9\nq,r\nq,s\n")
    stdout = """
      7 papers, 8 citations, 4 routes
      In 6 citations, a paper cites one from a later year
        q (1992) cites s (1995)
        z (1990) cites p9 (1991)
        p10 (1991) cites r (1992)
        p9 (1991) cites q (1992)
        p9 (1991) cites r (1992)
        s (1995) cites t (1996), within Group 1

      Main chain: total count 6
        count  share  year  id  paper
                 75%  1992  r
            1    50%  1992  q
            2    75%  1991  p9
            3    75%  1990  z

      Branch A: leaves 1992, ends 1991, total count 1
        count  share  year  id   paper
                 75%  1992  r
            1    25%  1991  p10

      Branch B: starts 1995–1996, joins 1992, total count 1
        count  share  year       id       paper
                 25%  1995–1996  Group 1  2 papers that cite each other in a circle
            1    50%  1992       q

      Group 1: 2 papers that cite each other in a circle
        1995  s
        1996  t

      """
    expect run_command("papers cites") == CommandResult { stdout }
  })
}

test "ten citations of later papers are named, and the rest are counted" with scenarios {
  numbers = List.filled_by(12, at => at + 1)
  with_tool(() => {
    write_file("papers", "id,year\na,2000\n{numbers.map(n => "b{n},{2000 + n}\n").join("")}")
    write_file("cites", "citing,cited\n{numbers.map(n => "a,b{n}\n").join("")}")
    stdout = """
      13 papers, 12 citations, 12 routes
      In 12 citations, a paper cites one from a later year
        a (2000) cites b12 (2012)
        a (2000) cites b11 (2011)
        a (2000) cites b10 (2010)
        a (2000) cites b9 (2009)
        a (2000) cites b8 (2008)
        a (2000) cites b7 (2007)
        a (2000) cites b6 (2006)
        a (2000) cites b5 (2005)
        a (2000) cites b4 (2004)
        a (2000) cites b3 (2003)
        and 2 more

      Main chain: total count 1
        count  share  year  id  paper
                  8%  2001  b1
            1   100%  2000  a

      """
    expect run_command("papers cites --branches 0") == CommandResult { stdout }
  })
}
