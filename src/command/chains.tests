// The chains and groups in the report, and the citations of later papers that it names.
import random
import server/scenarios { CommandResult, read_file, run_command, write_file }
import ./scene { citations, papers, with_tool }

test "the report" with scenarios {
  with_tool(() => {
    stdout = """
      4 papers, 4 citations, 2 routes

      Main chain: total count 2
        count  share  year  id  paper
                100%  1990  a   Abe: Origins
            1    50%  1992  b   Bell: A method
            1   100%  1995  d   Diaz: A synthesis

      Branch A: leaves 1990, rejoins 1995, total count 2
        count  share  year  id  paper
                100%  1990  a   Abe: Origins
            1    50%  1993  c   Cruz: A rival method
            1   100%  1995  d   Diaz: A synthesis

      """
    expect run_command("papers cites") == CommandResult { stdout }
  })
}

test "a title that was wrapped is printed on one line" with scenarios {
  with_tool(() => {
    before = run_command("papers cites")
    write_file("papers", papers.replace("A rival method", "\"A\trival\r\n  method\""))
    expect run_command("papers cites") == before
  })
}

test "a circle is reported as one labeled group" with scenarios {
  with_tool(() => {
    write_file("cites", "{citations}b,c\nc,b\n")
    stdout = """
      4 papers, 6 citations, 1 route
      In 1 citation, a paper cites one from a later year
        b (1992) cites c (1993), within Group 1

      Main chain: total count 2
        count  share  year       id       paper
                100%  1990       a        Abe: Origins
            1   100%  1992–1993  Group 1  2 papers that cite each other in a circle
            1   100%  1995       d        Diaz: A synthesis

      Group 1: 2 papers that cite each other in a circle
        1992  b  Bell: A method
        1993  c  Cruz: A rival method

      """
    expect run_command("papers cites") == CommandResult { stdout }
  })
}

fn shuffle_rows(table: Str, edit rng: random.Rng) -> Text {
  var lines = table.lines()
  rng.shuffle(edit lines[1..])
  lines.join("\n")
}

test "the order of the rows changes no output" (seed: u64) with scenarios {
  command = "papers cites --svg map --counts out"
  with_tool(() => {
    before = (run_command(command), read_file("map"), read_file("out"))
    var rng = random.new(seed)
    write_file("papers", shuffle_rows(papers, edit rng))
    write_file("cites", shuffle_rows(citations, edit rng))
    expect (run_command(command), read_file("map"), read_file("out")) == before
  })
}

test "a citation of a later paper is named once, with the papers' own ids and years"
    with scenarios {
  with_tool(() => {
    write_file(
      "papers",
      "id,year\narden68,1968\nOkafor79,1979\nnovak90,1990\npark09,2009\nnair12,2012\n",
    )
    write_file(
      "cites",
      "citing,cited\nokafor79,arden68\nnovak90,okafor79\npark09,novak90\nnair12,park09\nokafor79,PARK09\nokafor79,park09\n",
    )
    stdout = """
      5 papers, 5 citations, 1 route
      In 1 citation, a paper cites one from a later year
        Okafor79 (1979) cites park09 (2009), within Group 1

      Main chain: total count 2
        count  share  year       id       paper
                100%  1968       arden68
            1   100%  1979–2009  Group 1  3 papers that cite each other in a circle
            1   100%  2012       nair12

      Group 1: 3 papers that cite each other in a circle
        1979  Okafor79
        1990  novak90
        2009  park09

      """
    expect run_command("papers cites") == CommandResult { stdout }
  })
}

test "citations of later papers are named widest first, and then in the stated order"
    with scenarios {
  with_tool(() => {
    write_file("papers", "id,year\nz,1990\np9,1991\np10,1991\nq,1992\nr,1992\ns,1995\nt,1996\n")
    write_file("cites", "citing,cited\ns,t\nt,s\np9,r\np9,q\np10,r\nz,p9\nq,r\nq,s\n")
    stdout = """
      7 papers, 8 citations, 4 routes
      In 6 citations, a paper cites one from a later year
        q (1992) cites s (1995)
        z (1990) cites p9 (1991)
        p10 (1991) cites r (1992)
        p9 (1991) cites q (1992)
        p9 (1991) cites r (1992)
        s (1995) cites t (1996), within Group 1

      Main chain: total count 6
        count  share  year  id  paper
                 75%  1992  r
            1    50%  1992  q
            2    75%  1991  p9
            3    75%  1990  z

      Branch A: leaves 1992, ends 1991, total count 1
        count  share  year  id   paper
                 75%  1992  r
            1    25%  1991  p10

      Branch B: starts 1995–1996, joins 1992, total count 1
        count  share  year       id       paper
                 25%  1995–1996  Group 1  2 papers that cite each other in a circle
            1    50%  1992       q

      Group 1: 2 papers that cite each other in a circle
        1995  s
        1996  t

      """
    expect run_command("papers cites") == CommandResult { stdout }
  })
}

test "ten citations of later papers are named, and the rest are counted" with scenarios {
  numbers = List.filled_by(12, at => at + 1)
  with_tool(() => {
    write_file("papers", "id,year\na,2000\n{numbers.map(n => "b{n},{2000 + n}\n").join("")}")
    write_file("cites", "citing,cited\n{numbers.map(n => "a,b{n}\n").join("")}")
    stdout = """
      13 papers, 12 citations, 12 routes
      In 12 citations, a paper cites one from a later year
        a (2000) cites b12 (2012)
        a (2000) cites b11 (2011)
        a (2000) cites b10 (2010)
        a (2000) cites b9 (2009)
        a (2000) cites b8 (2008)
        a (2000) cites b7 (2007)
        a (2000) cites b6 (2006)
        a (2000) cites b5 (2005)
        a (2000) cites b4 (2004)
        a (2000) cites b3 (2003)
        and 2 more

      Main chain: total count 1
        count  share  year  id  paper
                  8%  2001  b1
            1   100%  2000  a

      """
    expect run_command("papers cites --branches 0") == CommandResult { stdout }
  })
}
