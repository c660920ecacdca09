// Saving the picture and the counts, without harm to an input or to each other.
import file_details
import io
import system
import server/scenarios { CommandResult, check_all_or_nothing, read_file, run_command, write_file }
import ./scene { refusal, with_tool }

test "the picture is saved, and the report is still printed" with scenarios {
  with_tool(() => {
    expect run_command("papers cites --svg map") == run_command("papers cites")
    expect read_file("map") is some(svg) and svg.starts_with("<svg ") and svg.ends_with("</svg>\n")
    expect run_command("papers cites --svg gone/map")
      == refusal(3, "gone/map: no such file or folder")
  })
}

test "every citation's count is saved" with scenarios {
  with_tool(() => {
    write_file("cites", "citing,cited\nb,a\nc,a\nc,b\nd,c\n")
    expect run_command("papers cites --counts out").exit_code == 0
    expect read_file("out") == "citing,cited,routes,within\nb,a,1,\nc,a,1,\nc,b,1,\nd,c,2,\n"

    write_file("cites", "citing,cited\nb,a\nc,a\nc,b\nb,c\n")
    expect run_command("papers cites --counts out").exit_code == 0
    expect read_file("out")
      == "citing,cited,routes,within\nb,a,1,\nb,c,,Group 1\nc,a,1,\nc,b,,Group 1\n"
  })
}

test "citations that a group merges each show their shared count" with scenarios {
  with_tool(() => {
    write_file("papers", "id,year\na,1990\ng1,1992\ng2,1992\ny,1995\nz,1996\n")
    write_file("cites", "citing,cited\nz,g1\ny,g2\ng2,g1\ng1,g2\ng2,a\ng1,a\nG1,A\nz,z\n")
    stdout = """
      citing,cited,routes,within
      g1,a,2,
      g1,g2,,Group 1
      g2,a,2,
      g2,g1,,Group 1
      y,g2,1,
      z,g1,1,

      """
    expect run_command("papers cites --counts /dev/stdout") == CommandResult { stdout }
  })
}

test "whatever fails, a picture is saved whole or not at all" with scenarios {
  with_tool(() => check_all_or_nothing("papers cites --svg map"))
}

test "the report isn't printed after a picture or counts that were" with scenarios {
  option = each("--svg", "--counts")
  with_tool(() => {
    expect run_command("papers cites {option} out").exit_code == 0
    stdout = read_file("out") else panic("it was saved")
    expect run_command("papers cites {option} /dev/stdout") == CommandResult { stdout }
  })
}

test "an input is never overwritten" with scenarios {
  (input, options) = each(
    ("papers", "--references refs"),
    ("cites", "--references refs"),
    ("refs", "--references refs"),
    ("authors", "--authors authors --reviewers 2"),
    ("short", "--authors authors --reviewers 2 --shortlist short"),
  )

  output = each("--svg", "--counts")
  with_tool(() => {
    write_file("refs", "a")
    write_file("authors", "Young\n")
    write_file("short", "Abe, K.\n")
    before = read_file(input)
    expect run_command("papers cites {options} {output} ./{input}")
      == refusal(2, "saving ./{input} would overwrite {input}")
    expect read_file(input) == before
  })
}

test "an input is never overwritten through a link, and then nothing is saved" with scenarios {
  target: Path = each("papers", "cites", "refs")
  input: Text = "{target}"
  outputs = each("--svg link --counts other", "--svg other --counts link")
  is_hard = each(false, true)
  with_tool(() => {
    write_file("refs", "a")
    before = read_file(input)
    if is_hard {
      file_details.make_hard_link(target, "link")
    } else {
      file_details.make_symlink(target, "link")
    }

    expect run_command("papers cites --references refs {outputs}")
      == refusal(2, "saving link would overwrite {input}")

    // Nor when it's the input that's named by the link.
    inputs = "papers cites --references refs".replace(input, "link")
    expect run_command("{inputs} --svg {input}")
      == refusal(2, "saving {input} would overwrite link")
    expect read_file(input) == before
    expect read_file("other") is none
  })
}

test "the counts don't replace the picture" with scenarios {
  with_tool(() => {
    expect run_command("papers cites --svg out --counts ./out")
      == refusal(2, "saving ./out would overwrite out")
  })
}

test "a run that's refused for giving both outputs one file leaves that file alone" with scenarios {
  counts_name = each("keep.txt", "./keep.txt")
  with_tool(() => {
    write_file("papers", "id,year\na,1990\nb,1991\n")
    write_file("cites", "citing,cited\nb,a\n")
    write_file("keep.txt", "a\nb\n")
    expect run_command("papers cites --svg keep.txt --counts {counts_name}")
      == refusal(2, "saving {counts_name} would overwrite keep.txt")
    expect read_file("keep.txt") == "a\nb\n"

    stdout = """
      2 papers, 1 citation, 1 route

      Main chain: total count 1
        count  share  year  id  paper
                100%  1990  a
            1   100%  1991  b

      The manuscript cites every prominent paper

      """
    expect run_command("papers cites --references keep.txt") == CommandResult { stdout }
  })
}

test "nothing is printed if both outputs are standard output" with scenarios {
  with_tool(() => {
    expect run_command("papers cites --svg /dev/stdout --counts /dev/stdout")
      == refusal(2, "saving /dev/stdout would overwrite /dev/stdout")
  })
}

test "one name for both outputs is refused even if it couldn't be saved to" with scenarios {
  name = each("gone/out", "papers/out")
  with_tool(() => {
    expect run_command("papers cites --svg {name} --counts {name}")
      == refusal(2, "saving {name} would overwrite {name}")
  })
}

// A name for an output, and the file that it leads to. Only kept and other exist.
table Output | written: Str  | file: Str {
  kept       | "kept"        | "kept"
  dotted     | "./kept"      | "kept"
  symbolic   | "symbolic"    | "kept"
  hard       | "hard"        | "kept"
  other      | "other"       | "other"
  fresh      | "fresh"       | "fresh"
  stdout     | "/dev/stdout" | "stdout"
}

// Unlike read_file, this follows links.
fn Output.contents(self) -> Text? {
  io.read_text(system.any_path(@written)) catch io.Error { reason: :missing, .. } { return none }
}

test "two outputs are refused just when they're one file, and then no file changes" with scenarios {
  (first, second) = (each(Output.all), each(Output.all))
  with_tool(() => {
    write_file("kept", "mine")
    write_file("other", "mine")
    file_details.make_symlink("kept", "symbolic")
    file_details.make_hard_link("kept", "hard")
    before = Output.all.map(output => output.contents())
    outcome = run_command("papers cites --svg {first.written} --counts {second.written}")
    if first.file == second.file {
      expect outcome == refusal(2, "saving {second.written} would overwrite {first.written}")
      expect Output.all.map(output => output.contents()) == before
    } else {
      expect outcome.exit_code == 0
      for (output, start) in [(first, "<svg "), (second, "citing,")] {
        text = if output is :stdout { outcome.stdout } else { output.contents() }
        expect text is some(saved) and saved.starts_with(start)
      }
    }
  })
}
