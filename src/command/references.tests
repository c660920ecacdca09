// Which papers the manuscript's references are taken to cite.
import server/scenarios { CommandResult, run_command, write_file }
import ./scene { with_tool }

test "the report ends with what the manuscript leaves out" with scenarios {
  with_tool(() => {
    write_file("refs", "a\nd\nelse\u{1b}[2J\n")
    ending = """
      Prominent papers that the manuscript doesn't cite
        50%  1992  b  Bell: A method

      References that aren't among the papers
        else\u{fffd}[2J

      """
    expect run_command("papers cites --references refs --prominent 51").stdout.ends_with(ending)

    write_file("refs", "a\nb\nc\nd\n")
    expect run_command("papers cites --references refs").stdout
      .ends_with("\nThe manuscript cites every prominent paper\n")
  })
}

test "a paper is prominent at just the given share, and an unknown reference is listed once"
    with scenarios {
  with_tool(() => {
    write_file("papers", "id,year\na,1990\nm,1992\nc,1993\nb,1993\nn,1994\ny,1995\nz,1996\n")
    write_file("cites", "citing,cited\nm,a\nn,m\nz,n\nz,m\nc,a\nz,c\ny,c\nb,a\nz,b\n")
    write_file("refs", "\u{feff}A\rm\u{200b}\r\rother01\rOTHER01\r z \r")
    stdout = """
      7 papers, 9 citations, 5 routes

      Main chain: total count 4
        count  share  year  id  paper
                100%  1990  a
            2    40%  1992  m
            1    20%  1994  n
            1    80%  1996  z

      Prominent papers that the manuscript doesn't cite
        40%  1993  c
        20%  1994  n

      References that aren't among the papers
        other01

      """
    expect run_command("papers cites --references refs --prominent 40 --branches 0")
      == CommandResult { stdout }
  })
}

test "a cited paper isn't marked for something unseen in the references" with scenarios {
  references = each(
    "a\rb\rc\rd\r",                // As some Mac programs end lines.
    "a\nb\n\u{feff}c\nd\n",        // Two files joined, the second with a byte-order mark.
    "a\nb\u{200b}\n\u{200e}c\nd",  // Pasted from a web page.
  )

  with_tool(() => {
    write_file("refs", references)
    expect run_command("papers cites --references refs").stdout
      .ends_with("\nThe manuscript cites every prominent paper\n")
  })
}

test "a cited paper isn't marked for being in quotes in the references" with scenarios {
  with_tool(() => {
    write_file("papers", "id,year\narden90,1990\n\"Lee, 1991\",1991\nnair92,1992\n")
    write_file("cites", "citing,cited\n\"Lee, 1991\",arden90\nnair92,\"Lee, 1991\"\n")
    write_file("refs", "\"ARDEN90\"\r\n  \"Lee, 1991\" \r\n\"\"\r\n\"young05\"\r\n\"nair92\r\n")
    stdout = """
      3 papers, 2 citations, 1 route

      Main chain: total count 2
        count  share  year  id         paper
                100%  1990  arden90
            1   100%  1991  Lee, 1991
            1   100%  1992  nair92

      Prominent papers that the manuscript doesn't cite
        100%  1992  nair92

      References that aren't among the papers
        "young05"
        "nair92

      """
    expect run_command("papers cites --references refs") == CommandResult { stdout }
  })
}

test "a reference is matched as written before its quotes are taken off" with scenarios {
  (x, fog) = (`"""x"""`, `"the ""fog"" paper"`)
  with_tool(() => {
    write_file("papers", "id,year\nx,1990\n{x},1991\n{fog},1992\n")
    write_file("cites", "citing,cited\n{x},x\n{fog},{x}\n")
    write_file("refs", "\"x\"\n{fog}\n")
    stdout = """
      3 papers, 2 citations, 1 route

      Main chain: total count 2
        count  share  year  id               paper
                100%  1990  x
            1   100%  1991  "x"
            1   100%  1992  the "fog" paper

      Prominent papers that the manuscript doesn't cite
        100%  1990  x

      """
    expect run_command("papers cites --references refs") == CommandResult { stdout }
  })
}
