// These tests run the real main on a simulated machine.
import file_details
import random
import server/scenarios { CommandResult, check_all_or_nothing, read_file, run_command, write_file }
import ./samples { survey_of }

const papers = """
  id,year,authors,title
  a,1990,Abe,Origins
  b,1992,Bell,A method
  c,1993,Cruz,A rival method
  d,1995,Diaz,A synthesis
  """

const citations = "citing,cited\nb,a\nc,a\nd,b\nd,c\n"

fn with_tool(scene: fn()) {
  scenarios.run(main, autostart: false, files: [("papers", papers), ("cites", citations)], scene)
}

fn refusal(exit_code: u8, message: Str) -> CommandResult {
  CommandResult { exit_code, stderr: "mainline: {message}\n" }
}

test "the report" with scenarios {
  with_tool(() => {
    stdout = """
      4 papers, 4 citations, 2 routes

      Main chain: total count 2
        count  share  year  id  paper
                100%  1990  a   Abe: Origins
            1    50%  1992  b   Bell: A method
            1   100%  1995  d   Diaz: A synthesis

      Branch A: leaves 1990, rejoins 1995, total count 2
        count  share  year  id  paper
                100%  1990  a   Abe: Origins
            1    50%  1993  c   Cruz: A rival method
            1   100%  1995  d   Diaz: A synthesis

      """
    expect run_command("papers cites") == CommandResult { stdout }
  })
}

test "a circle is reported as one labeled group" with scenarios {
  with_tool(() => {
    write_file("cites", "{citations}b,c\nc,b\n")
    stdout = """
      4 papers, 6 citations, 1 route
      In 1 citation, a paper cites one from a later year
        b (1992) cites c (1993), within Group 1

      Main chain: total count 2
        count  share  year       id       paper
                100%  1990       a        Abe: Origins
            1   100%  1992–1993  Group 1  2 papers that cite each other in a circle
            1   100%  1995       d        Diaz: A synthesis

      Group 1: 2 papers that cite each other in a circle
        1992  b  Bell: A method
        1993  c  Cruz: A rival method

      """
    expect run_command("papers cites") == CommandResult { stdout }
  })
}

test "the report ends with what the manuscript leaves out" with scenarios {
  with_tool(() => {
    write_file("refs", "a\nd\nelse\u{1b}[2J\n")
    ending = """
      Prominent papers that the manuscript doesn't cite
        50%  1992  b  Bell: A method

      References that aren't among the papers
        else\u{fffd}[2J

      """
    expect run_command("papers cites --references refs --prominent 51").stdout.ends_with(ending)

    write_file("refs", "a\nb\nc\nd\n")
    expect run_command("papers cites --references refs").stdout
      .ends_with("\nThe manuscript cites every prominent paper\n")
  })
}

test "a field with no routes is refused" with scenarios {
  with_tool(() => {
    write_file("cites", "citing,cited\n")
    expect run_command("papers cites")
      == refusal(1, "there are no routes, since no paper cites another outside its own circle")
  })
}

test "input that's wrong or missing is refused" with scenarios {
  with_tool(() => {
    expect run_command("cites papers") == refusal(1, "cites: line 1: there's no column named id")
    expect run_command("papers papers")
      == refusal(1, "papers: line 1: there's no column named citing")
    expect run_command("papers gone") == refusal(2, "gone: no such file or folder")
    expect run_command("papers").exit_code == 2
    expect run_command("papers cites --prominent 0").exit_code == 2
    expect run_command("papers cites --branches -1").exit_code == 2
  })
}

test "the picture is saved, and the report is still printed" with scenarios {
  with_tool(() => {
    expect run_command("papers cites --svg map") == run_command("papers cites")
    expect read_file("map") is some(svg) and svg.starts_with("<svg ") and svg.ends_with("</svg>\n")
    expect run_command("papers cites --svg gone/map")
      == refusal(3, "gone/map: no such file or folder")
  })
}

test "the heading and the number of branches are those that were asked for" with scenarios {
  with_tool(() => {
    expect not run_command("papers cites --branches 0 --svg map --title Fog").stdout
      .contains("Branch")
    expect read_file("map") is some(svg) and svg.contains(">Fog</text>")
  })
}

test "whatever fails, a picture is saved whole or not at all" with scenarios {
  with_tool(() => check_all_or_nothing("papers cites --svg map"))
}

test "an input is never overwritten" with scenarios {
  (input, options) = each(
    ("papers", "--references refs"),
    ("cites", "--references refs"),
    ("refs", "--references refs"),
    ("authors", "--authors authors --reviewers 2"),
    ("short", "--authors authors --reviewers 2 --shortlist short"),
  )

  output = each("--svg", "--counts")
  with_tool(() => {
    write_file("refs", "a")
    write_file("authors", "Young\n")
    write_file("short", "Abe, K.\n")
    before = read_file(input)
    expect run_command("papers cites {options} {output} ./{input}")
      == refusal(2, "saving ./{input} would overwrite {input}")
    expect read_file(input) == before
  })
}

test "an input is never overwritten through a link, and then nothing is saved" with scenarios {
  target: Path = each("papers", "cites", "refs")
  input: Text = "{target}"
  outputs = each("--svg link --counts other", "--svg other --counts link")
  is_hard = each(false, true)
  with_tool(() => {
    write_file("refs", "a")
    before = read_file(input)
    if is_hard {
      file_details.make_hard_link(target, "link")
    } else {
      file_details.make_symlink(target, "link")
    }

    expect run_command("papers cites --references refs {outputs}")
      == refusal(2, "saving link would overwrite {input}")

    // Nor when it's the input that's named by the link.
    inputs = "papers cites --references refs".replace(input, "link")
    expect run_command("{inputs} --svg {input}")
      == refusal(2, "saving {input} would overwrite link")
    expect read_file(input) == before
    expect read_file("other") is none
  })
}

test "every citation's count is saved" with scenarios {
  with_tool(() => {
    write_file("cites", "citing,cited\nb,a\nc,a\nc,b\nd,c\n")
    expect run_command("papers cites --counts out").exit_code == 0
    expect read_file("out") == "citing,cited,routes,within\nb,a,1,\nc,a,1,\nc,b,1,\nd,c,2,\n"

    write_file("cites", "citing,cited\nb,a\nc,a\nc,b\nb,c\n")
    expect run_command("papers cites --counts out").exit_code == 0
    expect read_file("out")
      == "citing,cited,routes,within\nb,a,1,\nb,c,,Group 1\nc,a,1,\nc,b,,Group 1\n"
  })
}

test "the counts don't replace the picture" with scenarios {
  with_tool(() => {
    expect run_command("papers cites --svg out --counts ./out")
      == refusal(2, "saving ./out would overwrite out")
  })
}

test "a run that's refused for giving both outputs one file leaves that file alone" with scenarios {
  counts_name = each("keep.txt", "./keep.txt")
  with_tool(() => {
    write_file("papers", "id,year\na,1990\nb,1991\n")
    write_file("cites", "citing,cited\nb,a\n")
    write_file("keep.txt", "a\nb\n")
    expect run_command("papers cites --svg keep.txt --counts {counts_name}")
      == refusal(2, "saving {counts_name} would overwrite keep.txt")
    expect read_file("keep.txt") == "a\nb\n"

    stdout = """
      2 papers, 1 citation, 1 route

      Main chain: total count 1
        count  share  year  id  paper
                100%  1990  a
            1   100%  1991  b

      The manuscript cites every prominent paper

      """
    expect run_command("papers cites --references keep.txt") == CommandResult { stdout }
  })
}

test "nothing is printed if both outputs are standard output" with scenarios {
  with_tool(() => {
    expect run_command("papers cites --svg /dev/stdout --counts /dev/stdout")
      == refusal(2, "saving /dev/stdout would overwrite /dev/stdout")
  })
}

// A name for an output, and the file that it leads to. Only kept and other exist.
table Output | written: Str  | file: Str {
  kept       | "kept"        | "kept"
  dotted     | "./kept"      | "kept"
  symbolic   | "symbolic"    | "kept"
  hard       | "hard"        | "kept"
  other      | "other"       | "other"
  fresh      | "fresh"       | "fresh"
  stdout     | "/dev/stdout" | "stdout"
}

// Unlike read_file, this follows links.
fn Output.contents(self) -> Text? {
  io.read_text(system.any_path(@written)) catch io.Error { reason: :missing, .. } { return none }
}

test "two outputs are refused just when they're one file, and then no file changes" with scenarios {
  (first, second) = (each(Output.all), each(Output.all))
  with_tool(() => {
    write_file("kept", "mine")
    write_file("other", "mine")
    file_details.make_symlink("kept", "symbolic")
    file_details.make_hard_link("kept", "hard")
    before = Output.all.map(output => output.contents())
    outcome = run_command("papers cites --svg {first.written} --counts {second.written}")
    if first.file == second.file {
      expect outcome == refusal(2, "saving {second.written} would overwrite {first.written}")
      expect Output.all.map(output => output.contents()) == before
    } else {
      expect outcome.exit_code == 0
      for (output, start) in [(first, "<svg "), (second, "citing,")] {
        text = if output is :stdout { outcome.stdout } else { output.contents() }
        expect text is some(saved) and saved.starts_with(start)
      }
    }
  })
}

test "one name for both outputs is refused even if it couldn't be saved to" with scenarios {
  name = each("gone/out", "papers/out")
  with_tool(() => {
    expect run_command("papers cites --svg {name} --counts {name}")
      == refusal(2, "saving {name} would overwrite {name}")
  })
}

fn shuffle_rows(table: Str, edit rng: random.Rng) -> Text {
  var lines = table.lines()
  rng.shuffle(edit lines[1..])
  lines.join("\n")
}

test "the order of the rows changes no output" (seed: u64) with scenarios {
  command = "papers cites --svg map --counts out"
  with_tool(() => {
    before = (run_command(command), read_file("map"), read_file("out"))
    var rng = random.new(seed)
    write_file("papers", shuffle_rows(papers, edit rng))
    write_file("cites", shuffle_rows(citations, edit rng))
    expect (run_command(command), read_file("map"), read_file("out")) == before
  })
}

test "damaged papers are either refused or drawn, with no panic" (position: u8, damage: Text) {
  at = Int(position) % papers.size
  var supplied = field.read_papers("{papers[..at]}{damage}{papers[at + 1..]}") catch _ { return }
  supplied.read_citations(citations) catch _ { return }
  found = survey_of(supplied, branches: 5)
  expect report.write(found).contains("4 citations, 2 routes")
  expect picture.draw(found, damage).ends_with("</svg>\n")
}

test "a cited paper isn't marked for something unseen in the references" with scenarios {
  references = each(
    "a\rb\rc\rd\r",                // As some Mac programs end lines.
    "a\nb\n\u{feff}c\nd\n",        // Two files joined, the second with a byte-order mark.
    "a\nb\u{200b}\n\u{200e}c\nd",  // Pasted from a web page.
  )

  with_tool(() => {
    write_file("refs", references)
    expect run_command("papers cites --references refs").stdout
      .ends_with("\nThe manuscript cites every prominent paper\n")
  })
}

test "the report isn't printed after a picture or counts that were" with scenarios {
  option = each("--svg", "--counts")
  with_tool(() => {
    expect run_command("papers cites {option} out").exit_code == 0
    stdout = read_file("out") else panic("it was saved")
    expect run_command("papers cites {option} /dev/stdout") == CommandResult { stdout }
  })
}

test "a title that was wrapped is printed on one line" with scenarios {
  with_tool(() => {
    before = run_command("papers cites")
    write_file("papers", papers.replace("A rival method", "\"A\trival\r\n  method\""))
    expect run_command("papers cites") == before
  })
}

test "a cited paper isn't marked for being in quotes in the references" with scenarios {
  with_tool(() => {
    write_file("papers", "id,year\narden90,1990\n\"Lee, 1991\",1991\nnair92,1992\n")
    write_file("cites", "citing,cited\n\"Lee, 1991\",arden90\nnair92,\"Lee, 1991\"\n")
    write_file("refs", "\"ARDEN90\"\r\n  \"Lee, 1991\" \r\n\"\"\r\n\"young05\"\r\n\"nair92\r\n")
    stdout = """
      3 papers, 2 citations, 1 route

      Main chain: total count 2
        count  share  year  id         paper
                100%  1990  arden90
            1   100%  1991  Lee, 1991
            1   100%  1992  nair92

      Prominent papers that the manuscript doesn't cite
        100%  1992  nair92

      References that aren't among the papers
        "young05"
        "nair92

      """
    expect run_command("papers cites --references refs") == CommandResult { stdout }
  })
}

test "a reference is matched as written before its quotes are taken off" with scenarios {
  (x, fog) = (`"""x"""`, `"the ""fog"" paper"`)
  with_tool(() => {
    write_file("papers", "id,year\nx,1990\n{x},1991\n{fog},1992\n")
    write_file("cites", "citing,cited\n{x},x\n{fog},{x}\n")
    write_file("refs", "\"x\"\n{fog}\n")
    stdout = """
      3 papers, 2 citations, 1 route

      Main chain: total count 2
        count  share  year  id               paper
                100%  1990  x
            1   100%  1991  "x"
            1   100%  1992  the "fog" paper

      Prominent papers that the manuscript doesn't cite
        100%  1990  x

      """
    expect run_command("papers cites --references refs") == CommandResult { stdout }
  })
}

test "a citation of a later paper is named once, with the papers' own ids and years"
    with scenarios {
  with_tool(() => {
    write_file(
      "papers",
      "id,year\narden68,1968\nOkafor79,1979\nnovak90,1990\npark09,2009\nnair12,2012\n",
    )
    write_file(
      "cites",
      "citing,cited\nokafor79,arden68\nnovak90,okafor79\npark09,novak90\nnair12,park09\nokafor79,PARK09\nokafor79,park09\n",
    )
    stdout = """
      5 papers, 5 citations, 1 route
      In 1 citation, a paper cites one from a later year
        Okafor79 (1979) cites park09 (2009), within Group 1

      Main chain: total count 2
        count  share  year       id       paper
                100%  1968       arden68
            1   100%  1979–2009  Group 1  3 papers that cite each other in a circle
            1   100%  2012       nair12

      Group 1: 3 papers that cite each other in a circle
        1979  Okafor79
        1990  novak90
        2009  park09

      """
    expect run_command("papers cites") == CommandResult { stdout }
  })
}

test "citations of later papers are named widest first, and then in the stated order"
    with scenarios {
  with_tool(() => {
    write_file("papers", "id,year\nz,1990\np9,1991\np10,1991\nq,1992\nr,1992\ns,1995\nt,1996\n")
    write_file("cites", "citing,cited\ns,t\nt,s\np9,r\np9,q\np10,r\nz,p9\nq,r\nq,s\n")
    stdout = """
      7 papers, 8 citations, 4 routes
      In 6 citations, a paper cites one from a later year
        q (1992) cites s (1995)
        z (1990) cites p9 (1991)
        p10 (1991) cites r (1992)
        p9 (1991) cites q (1992)
        p9 (1991) cites r (1992)
        s (1995) cites t (1996), within Group 1

      Main chain: total count 6
        count  share  year  id  paper
                 75%  1992  r
            1    50%  1992  q
            2    75%  1991  p9
            3    75%  1990  z

      Branch A: leaves 1992, ends 1991, total count 1
        count  share  year  id   paper
                 75%  1992  r
            1    25%  1991  p10

      Branch B: starts 1995–1996, joins 1992, total count 1
        count  share  year       id       paper
                 25%  1995–1996  Group 1  2 papers that cite each other in a circle
            1    50%  1992       q

      Group 1: 2 papers that cite each other in a circle
        1995  s
        1996  t

      """
    expect run_command("papers cites") == CommandResult { stdout }
  })
}

test "ten citations of later papers are named, and the rest are counted" with scenarios {
  numbers = List.filled_by(12, at => at + 1)
  with_tool(() => {
    write_file("papers", "id,year\na,2000\n{numbers.map(n => "b{n},{2000 + n}\n").join("")}")
    write_file("cites", "citing,cited\n{numbers.map(n => "a,b{n}\n").join("")}")
    stdout = """
      13 papers, 12 citations, 12 routes
      In 12 citations, a paper cites one from a later year
        a (2000) cites b12 (2012)
        a (2000) cites b11 (2011)
        a (2000) cites b10 (2010)
        a (2000) cites b9 (2009)
        a (2000) cites b8 (2008)
        a (2000) cites b7 (2007)
        a (2000) cites b6 (2006)
        a (2000) cites b5 (2005)
        a (2000) cites b4 (2004)
        a (2000) cites b3 (2003)
        and 2 more

      Main chain: total count 1
        count  share  year  id  paper
                  8%  2001  b1
            1   100%  2000  a

      """
    expect run_command("papers cites --branches 0") == CommandResult { stdout }
  })
}

// Runs the command with and without these options. Returns what they add to the end of the report,
// and expects them to change nothing else.
fn suggestions(options: Str, others: Str = "") -> Text {
  command = "papers cites --svg map --counts out {others}".trim()
  plain = run_command(command)
  saved = (read_file("map"), read_file("out"))
  outcome = run_command("{command} --authors authors {options}")
  expect outcome == CommandResult { stdout: outcome.stdout }
  expect (read_file("map"), read_file("out")) == saved
  outcome.stdout.strip_prefix("{plain.stdout}\n") else panic("the report begins as it did")
}

const fog_papers: [u8] = embed "../example/papers.csv"
const fog_citations: [u8] = embed "../example/citations.csv"
const fog_references: [u8] = embed "../example/references.txt"

fn write_fog_field() {
  write_file("papers", fog_papers)
  write_file("cites", fog_citations)
  write_file("refs", fog_references)
  write_file("authors", "Nair\nYoung, T.\n")
}

test "reviewers are suggested for the example" with scenarios {
  with_tool(() => {
    write_fog_field()
    ending = """
      Suggested reviewers, active since 2005
        Álvarez: main chain, 95%, alvar25 (2025)
        Rao: Branch A, 30%, silva05 (2005)
        Kowalski: Branch D, 9%, kowal15 (2015)
        Eze: Branch E, 9%, eze19 (2019)
        Torres: main chain, 95%, sung22 (2022), 1 not cited
        Yılmaz: Branch D, 9%, fisch09 (2009)

      Left out for a conflict
        Adeyemi: wrote adey15 (2015) with an author
        Nair: an author

      Authors that aren't among the papers
        Young, T.

      """
    expect suggestions("--reviewers 6 --active-since 2005", "--references refs") == ending
  })
}

test "a route through two of a person's papers counts once, and a school with nobody is skipped"
    with scenarios {
  with_tool(() => {
    listed = """
      id,year,authors
      a,2016,Abe
      b1,2018,Ueda
      b2,2018,Bose
      b3,2018,Cruz
      c,2020,Zhou
      d1,2022,Ueda
      d2,2022,Bose
      e,2025,Young
      """
    write_file("papers", listed)
    write_file(
      "cites",
      "citing,cited\nb1,a\nb2,a\nb3,a\nc,b1\nc,b2\nc,b3\nd1,c\nd2,c\ne,d1\ne,d2\n",
    )
    write_file("authors", "Young\n")
    ending = """
      Suggested reviewers, active since 2016
        Zhou: main chain, 100%, c (2020)
        Bose: Branch A, 50%, d2 (2022)
        Cruz: Branch C, 33%, b3 (2018)
        Abe: main chain, 100%, a (2016)
        Ueda: main chain, 66%, d1 (2022)
        no more to suggest

      Left out for a conflict
        Young: an author

      """
    expect suggestions("--reviewers 9") == ending
  })
}

test "a person is matched by surname and letter, and spelled as on their last paper"
    with scenarios {
  with_tool(() => {
    listed = """
      id,year,authors
      p1,2018,"Park, J., & Lee, K."
      p2,2019,"Park and Park, K., et al."
      p3,2020,"Anderson, B.;; Sand, M."
      p4,2021,"PARK, Jae; Ng"
      p5,2022,"King, M., Jr."
      p6,2023,
      x,2024,"anderson,  Bo"
      """
    write_file("papers", listed)
    write_file("cites", "citing,cited\np2,p1\np3,p2\np4,p3\np5,p4\np6,p5\n")
    write_file("authors", "\"park, J. H.\"\r\n\r\nYoung, T. & Ng, A.\r\nYOUNG, Tom\r\n")
    ending = """
      Suggested reviewers, active since 2015
        anderson, Bo: main chain, 100%, p3 (2020)
        King, M., Jr.: main chain, 100%, p5 (2022)
        Park: main chain, 100%, p2 (2019)
        no more to suggest

      Left out for a conflict
        Lee, K.: wrote p1 (2018) with an author
        Ng: wrote p4 (2021) with an author
        PARK, Jae: an author

      Authors that aren't among the papers
        Young, T.
        Ng, A.

      """
    expect suggestions("--reviewers 5") == ending
  })
}

test "a paper on no route makes a person active, or gives them a conflict" with scenarios {
  with_tool(() => {
    listed = """
      id,year,authors
      old,1990,Moss; Reed
      mid,2015,Hale
      new,2016,Iyer
      top,2020,Shaw
      aside,2025,Moss; Wu
      thesis,1985,Shaw; Young
      note,2001,Young; Shaw; Wu
      """
    write_file("papers", listed)
    write_file("cites", "citing,cited\nmid,old\nnew,mid\ntop,new\n")
    write_file("authors", "Young\n")
    ending = """
      Suggested reviewers, active since 2016
        Moss: main chain, 100%, old (1990)
        Iyer: main chain, 100%, new (2016)
        no more to suggest

      Left out for a conflict
        Shaw: wrote note (2001) with an author

      """
    expect suggestions("--reviewers 3") == ending
  })
}

test "a group's papers belong to its school, and all of a reviewer's omissions are counted"
    with scenarios {
  with_tool(() => {
    listed = """
      id,year,authors
      a,2017,Diaz; Egan
      g1,2019,Fox
      g2,2019,Fox; Gill
      s,2019,Diaz; Holt
      t,2019,Ito
      m,2021,Jain
      z,2023,Egan; Kerr
      """
    write_file("papers", listed)
    write_file("cites", "citing,cited\ng1,a\ng1,g2\ng2,g1\ns,a\nt,a\nm,g2\nm,s\nm,t\nz,m\nz,g1\n")
    write_file("refs", "a\nm\n")
    write_file("authors", "Young\n")
    ending = """
      Suggested reviewers, active since 2014
        Egan: main chain, 100%, z (2023), 1 not cited
        Holt: Branch A, 25%, s (2019), 1 not cited
        Ito: Branch B, 25%, t (2019), 1 not cited
        Jain: main chain, 75%, m (2021)
        Fox: main chain, 50%, g2 (2019), 2 not cited

      Authors that aren't among the papers
        Young

      """
    expect suggestions("--reviewers 5", "--references refs") == ending
  })
}

test "with nobody to suggest, the report says so, and has no empty section" with scenarios {
  with_tool(() => {
    write_file("authors", "Abe")
    expect suggestions("--reviewers 1 --active-since 1996")
      == "Suggested reviewers, active since 1996\n  no more to suggest\n"
  })
}

test "a name's control codes don't reach the terminal" with scenarios {
  with_tool(() => {
    write_file("papers", "id,year,authors\na,1990,A\u{1b}\nb,1990,B\u{1b}\nc,1990,\nd,1990,\n")
    write_file("authors", "A\u{1b}; C\u{1b}")
    ending = """
      Suggested reviewers, active since 1981
        B\u{fffd}: main chain, 50%, b (1990)

      Left out for a conflict
        A\u{fffd}: an author

      Authors that aren't among the papers
        C\u{fffd}

      """
    expect suggestions("--reviewers 1") == ending
  })
}

test "a paper's author with three commas is refused only with --reviewers, and nothing is saved"
    with scenarios {
  problem = `the name "Park, J., Lee, K." has three or more commas. Put ";" between names`
  with_tool(() => {
    write_file("papers", "id,year,authors\na,2020,Abe\nb,2021,\"Park, J., Lee, K., & Kim, S.\"\n")
    write_file("cites", "citing,cited\nb,a\n")
    write_file("authors", "Lee, K.\n")
    expect run_command("papers cites --authors authors --reviewers 2 --svg map --counts out")
      == refusal(1, "papers: line 3: {problem}")
    expect read_file("map") is none and read_file("out") is none
    expect run_command("papers cites").exit_code == 0
  })
}

test "an authors file that's missing or has no names is refused, and nothing is saved"
    with scenarios {
  command = "papers cites --authors authors --reviewers 2 --svg map"
  text = each("", "\u{feff}\r\n", "\"\"\n ; et al.\n")
  with_tool(() => {
    expect run_command(command) == refusal(2, "authors: no such file or folder")
    write_file("authors", text)
    expect run_command(command) == refusal(1, "authors: there are no names")
    expect read_file("map") is none
  })
}

test "an option for reviewers is refused without those that it needs" with scenarios {
  (options, message) = each(
    ("--reviewers 2", "--reviewers needs --authors"),
    ("--reviewers 2 --active-since 1990", "--reviewers needs --authors"),
    ("--authors authors", "--authors needs --reviewers"),
    ("--authors authors --active-since 1990", "--authors needs --reviewers"),
    ("--active-since 1990", "--active-since needs --reviewers and --authors"),
    ("--shortlist authors", "--shortlist needs --reviewers"),
    ("--shortlist authors --authors authors", "--shortlist needs --reviewers"),
    ("--shortlist authors --reviewers 2", "--reviewers needs --authors"),
    ("--authors authors --reviewers 0", "--reviewers"),
  )

  with_tool(() => {
    write_file("authors", "Young\n")
    outcome = run_command("papers cites {options}")
    expect outcome.exit_code == 2 and outcome.stdout.is_empty()
    expect outcome.stderr.starts_with("mainline: {message}")
  })
}

test "the shortlist comes first, even with someone who is on no paper" with scenarios {
  with_tool(() => {
    write_fog_field()
    write_file("short", "Sung\nZhou, L.\n")
    ending = """
      Suggested reviewers, active since 2016
        Sung: shortlist, sung22 (2022), 1 not cited
        Zhou, L.: shortlist, on no paper
        Álvarez: main chain, 95%, alvar25 (2025)

      Authors that aren't among the papers
        Young, T.

      """
    expect suggestions("--reviewers 3 --shortlist short", "--references refs") == ending
  })
}

test "someone on the shortlist needn't be active or in a school" with scenarios {
  with_tool(() => {
    write_fog_field()
    write_file("short", "Okafor; Marsh\n")
    ending = """
      Suggested reviewers, active since 2005
        Okafor: shortlist, okafor79 (1979)
        Marsh: shortlist, marsh19 (2019)
        Álvarez: main chain, 95%, alvar25 (2025)
        Rao: Branch A, 30%, silva05 (2005)
        Kowalski: Branch D, 9%, kowal15 (2015)
        Eze: Branch E, 9%, eze19 (2019)

      Left out for a conflict
        Adeyemi: wrote adey15 (2015) with an author
        Nair: an author

      Authors that aren't among the papers
        Young, T.

      """
    options = "--reviewers 6 --active-since 2005 --shortlist short"
    expect suggestions(options, "--references refs") == ending
  })
}

// Shaw is the manuscript's author, and wrote with Moss. Park wrote with Lee.
fn write_small_field(shortlist: Str) {
  listed = """
    id,year,authors
    abe01,2001,"Abe, K."
    park10,2010,"PARK, J.; Lee, S."
    moss15,2015,"Moss, A. & Shaw, B."
    diaz18,2018,"Diaz, R."
    lee20,2020,"Lee, S."
    egan22,2022,"Egan, C."
    park23,2023,"Park, Jae"
    """
  write_file("papers", listed)
  write_file(
    "cites",
    "citing,cited\npark10,abe01\nmoss15,park10\ndiaz18,park10\nlee20,moss15\negan22,lee20\negan22,diaz18\n",
  )
  write_file("authors", "Shaw, B.\n")
  write_file("short", shortlist)
}

test "the shortlist is read as the authors are, and the schools treat its people as named"
    with scenarios {
  with_tool(() => {
    write_small_field("\"park, j.\"\r\n\r\nZHOU, Li & Park, Jin\r\nZhou, L.\r\n")
    ending = """
      Suggested reviewers, active since 2014
        Park, Jae: shortlist, park23 (2023)
        ZHOU, Li: shortlist, on no paper
        Egan, C.: main chain, 100%, egan22 (2022)
        Diaz, R.: Branch A, 50%, diaz18 (2018)
        no more to suggest

      Left out for a conflict
        Moss, A.: wrote moss15 (2015) with an author
        Shaw, B.: an author

      """
    expect suggestions("--reviewers 6 --shortlist short") == ending
  })
}

test "once there are enough reviewers, the rest of the shortlist isn't used" with scenarios {
  with_tool(() => {
    write_small_field("Diaz, R.\nAbe, K.\nEgan, C.\n")
    ending = """
      Suggested reviewers, active since 2014
        Diaz, R.: shortlist, diaz18 (2018)
        Abe, K.: shortlist, abe01 (2001)

      Left out for a conflict
        Moss, A.: wrote moss15 (2015) with an author
        Shaw, B.: an author

      """
    expect suggestions("--reviewers 2 --shortlist short") == ending
  })
}

test "the shortlist overrides no conflict, and those left out take no place" with scenarios {
  with_tool(() => {
    write_small_field("shaw, b.\nMoss, Ann\nYOUNG, Tom\nLee, S.\nPark, J.\nYoung, T.\nLee, S.\n")
    write_file("authors", "Shaw, B.\nYoung, T.\n")
    ending = """
      Suggested reviewers, active since 2021
        Lee, S.: shortlist, lee20 (2020)
        Egan, C.: main chain, 100%, egan22 (2022)

      Left out for a conflict
        Moss, A.: wrote moss15 (2015) with an author
        Park, Jae: wrote park10 (2010) with Lee, S., who is suggested
        Shaw, B.: an author
        YOUNG, Tom: an author

      Authors that aren't among the papers
        Young, T.

      """
    expect suggestions("--reviewers 2 --active-since 2021 --shortlist short") == ending

    // With one place, the shortlist isn't used as far as Park.
    expect suggestions("--reviewers 1 --active-since 2021 --shortlist short")
      == ending
        .replace("  Egan, C.: main chain, 100%, egan22 (2022)\n", "")
        .replace("  Park, Jae: wrote park10 (2010) with Lee, S., who is suggested\n", "")
  })
}

test "someone who is left out of the shortlist keeps nobody else out" with scenarios {
  with_tool(() => {
    write_file(
      "papers",
      "id,year,authors\na,1990,Abe & Bell\nb,1992,Bell & Cruz\nc,1993,\nd,1995,\n",
    )
    write_file("authors", "Young\n")
    write_file("short", "Abe; Bell; Cruz\n")
    ending = """
      Suggested reviewers, active since 1986
        Abe: shortlist, a (1990)
        Cruz: shortlist, b (1992)

      Left out for a conflict
        Bell: wrote b (1992) with Cruz, who is suggested

      Authors that aren't among the papers
        Young

      """
    expect suggestions("--reviewers 2 --shortlist short") == ending
  })
}

test "a shortlist with no names changes nothing" with scenarios {
  shortlist = each("", "\n ; \n")
  with_tool(() => {
    write_small_field(shortlist)
    ending = """
      Suggested reviewers, active since 2014
        Park, Jae: main chain, 100%, park10 (2010)
        Diaz, R.: Branch A, 50%, diaz18 (2018)
        Egan, C.: main chain, 100%, egan22 (2022)

      Left out for a conflict
        Moss, A.: wrote moss15 (2015) with an author
        Shaw, B.: an author

      """
    expect suggestions("--reviewers 3 --shortlist short") == ending
    expect suggestions("--reviewers 3") == ending
  })
}

test "a shortlist that's missing or has a mistake, even beyond N, is refused, and nothing is saved"
    with scenarios {
  command = "papers cites --authors authors --reviewers {each(1, 3)} --svg map --shortlist"
  problem = `the name "Diaz, R., Egan, C." has two or more commas. Put ";" between names`
  with_tool(() => {
    write_small_field("Abe, K.\nDiaz, R., Egan, C.\n")
    expect run_command("{command} absent") == refusal(2, "absent: no such file or folder")
    expect run_command("{command} short") == refusal(1, "short: line 2: {problem}")
    expect read_file("map") is none
  })
}

test "a repeated option doesn't lose its first file" with scenarios {
  with_tool(() => {
    write_file("r1", "a\n")
    write_file("r2", "b\n")
    expect_repeat("--references", "--references r1 --references r2 --svg r1")
    expect read_file("r1") == "a\n"

    write_file("abe", "Abe\n")
    write_file("bell", "Bell\n")
    expect_repeat("--authors", "--reviewers 3 --authors abe --authors bell")
  })
}

test "any option that's given twice is refused, and nothing is saved" with scenarios {
  given: List<(Text, Text)> = [
    ("--references", "refs"),
    ("--svg", "map"),
    ("--title", "Fog"),
    ("--counts", "out"),
    ("--branches", "5"),
    ("--prominent", "20"),
    ("--reviewers", "2"),
    ("--authors", "authors"),
    ("--shortlist", "short"),
    ("--active-since", "1990"),
  ]
  once = given.map(((option, value)) => "{option} {value}").join(" ")
  (repeated, first_value) = given[each(0..given.size)]
  again = each("{repeated} {first_value}", "{repeated}=7")
  with_tool(() => {
    for input in ["refs", "authors", "short", "7"] { write_file(input, "Young\n") }
    expect_repeat(repeated, "{once} {again}")
    expect read_file("map") is none and read_file("out") is none and read_file("7") == "Young\n"
    expect run_command("papers cites {once}").exit_code == 0
  })
}

fn expect_repeat(option: Str, options: Str) {
  outcome = run_command("papers cites {options}")
  expect outcome.exit_code == 2 and outcome.stdout.is_empty()
  expect outcome.stderr.starts_with("mainline: {option} was given twice")
}

test "et al. is dropped with two spaces, a tab or a CR LF inside it" with scenarios {
  with_tool(() => {
    write_file(
      "papers",
      "id,year,authors\na,2020,Park et  al.\nb,2021,\"King, M., Jr., et  al.\"\nc,2022,\"Lee et\r\nal.\"\nd,2023,\"Moss, A., Jr.\"\n",
    )
    write_file("cites", "citing,cited\nb,a\nc,b\nd,c\n")
    write_file("authors", "\tPark\t\nMoss, A., et \t al.\n")
    stdout = """
      4 papers, 3 citations, 1 route

      Main chain: total count 3
        count  share  year  id  paper
                100%  2020  a   Park et al.
            1   100%  2021  b   King, M., Jr., et al.
            1   100%  2022  c   Lee et al.
            1   100%  2023  d   Moss, A., Jr.

      Suggested reviewers, active since 2014
        Lee: main chain, 100%, c (2022)
        King, M., Jr.: main chain, 100%, b (2021)
        no more to suggest

      Left out for a conflict
        Moss, A., Jr.: an author
        Park: an author

      """
    expect run_command("papers cites --reviewers 3 --authors authors") == CommandResult { stdout }
  })
}

test "a second person on a line of the authors or the shortlist is refused, and nothing is saved"
    with scenarios {
  file = each("authors", "short")
  (text, line, problem) = each(
    ("Young\t\nPark, J.\tKim\n", 2, `"Park, J. Kim" has a tab in it`),
    ("Park, J.\tLee, K.\n", 1, `"Park, J. Lee, K." has a tab in it`),
    ("Young, T., et al.\n\nPark, J. AND Kim\n", 3, `"Park, J. AND Kim" has "and" in it`),
    ("Ng\nPark, J., Lee, K.\n", 2, `"Park, J., Lee, K." has two or more commas`),
    ("Park, J., Kim\n", 1, `"Park, J., Kim" has two or more commas`),
    ("Abe\nBell\n\"King, M., Jr.\"\n", 3, `"King, M., Jr." has two or more commas`),
  )

  with_tool(() => {
    write_file("authors", "Young\n")
    write_file("short", "Abe\n")
    write_file(file, text)
    options = "--reviewers 1 --authors authors --shortlist short --svg map --counts out"
    expect run_command("papers cites {options}")
      == refusal(1, "{file}: line {line}: the name {problem}. Put \";\" between names")
    expect read_file("map") is none and read_file("out") is none
  })
}

test "a Turkish name or id is the same in capitals" with scenarios {
  with_tool(() => {
    listed = """
      id,year,authors
      yılmaz02,2020,Yılmaz
      b,2021,ÇELİK
      c,2022,"Kaya, İ."
      d,2023,YILMAZ; Lee
      e,2024,Celik
      """
    write_file("papers", listed)
    write_file("cites", "citing,cited\nb,YILMAZ02\nc,b\nd,c\ne,d\n")
    write_file("refs", "YILMAZ02\nb\nc\nd\n")
    write_file("authors", "Çelik\nYılmaz\nKaya, Ilhan\n")
    stdout = """
      5 papers, 4 citations, 1 route

      Main chain: total count 4
        count  share  year  id        paper
                100%  2020  yılmaz02  Yılmaz
            1   100%  2021  b         ÇELİK
            1   100%  2022  c         Kaya, İ.
            1   100%  2023  d         YILMAZ; Lee
            1   100%  2024  e         Celik

      Prominent papers that the manuscript doesn't cite
        100%  2024  e  Celik

      Suggested reviewers, active since 2015
        Celik: main chain, 100%, e (2024), 1 not cited
        no more to suggest

      Left out for a conflict
        Kaya, İ.: an author
        Lee: wrote d (2023) with an author
        YILMAZ: an author
        ÇELİK: an author

      """
    expect run_command("papers cites --reviewers 3 --authors authors --references refs")
      == CommandResult { stdout }
  })
}

test "neither an author nor their coauthor is suggested, whatever the case and spacing of et al."
    with scenarios {
  others = "{each("et", "Et", "ET")}{each(" ", "  ", "\r\n")}{each("al.", "AL.")}"
  (on_paper, in_list) = each(("Park {others}", "Park"), ("Park", "Park, {others}"))
  with_tool(() => {
    write_file("papers", "id,year,authors\na,1990,\"Lee & {on_paper}\"\nb,1991,Kim\nc,1,\nd,1,\n")
    write_file("authors", in_list)
    expect suggestions("--reviewers 3").starts_with(
      "Suggested reviewers, active since 1982\n  Kim: Branch A, 50%, b (1991)\n  no more to suggest\n"
    )
  })
}
