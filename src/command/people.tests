// Which names are one person, and which are refused.
import server/scenarios { CommandResult, read_file, run_command, write_file }
import ./scene { refusal, suggestions, with_tool }

test "a person is matched by surname and letter, and spelled as on their last paper"
    with scenarios {
  with_tool(() => {
    listed = """
      id,year,authors
      p1,2018,"Park, J., & Lee, K."
      p2,2019,"Park and Park, K., et al."
      p3,2020,"Anderson, B.;; Sand, M."
      p4,2021,"PARK, Jae; Ng"
      p5,2022,"King, M., Jr."
      p6,2023,
      x,2024,"anderson,  Bo"
      """
    write_file("papers", listed)
    write_file("cites", "citing,cited\np2,p1\np3,p2\np4,p3\np5,p4\np6,p5\n")
    write_file("authors", "\"park, J. H.\"\r\n\r\nYoung, T. & Ng, A.\r\nYOUNG, Tom\r\n")
    ending = """
      Suggested reviewers, active since 2015
        anderson, Bo: main chain, 100%, p3 (2020)
        King, M., Jr.: main chain, 100%, p5 (2022)
        Park: main chain, 100%, p2 (2019)
        no more to suggest

      Left out for a conflict
        Lee, K.: wrote p1 (2018) with an author
        Ng: wrote p4 (2021) with an author
        PARK, Jae: an author

      Authors that aren't among the papers
        Young, T.
        Ng, A.

      """
    expect suggestions("--reviewers 5") == ending
  })
}

test "a Turkish name or id is the same in capitals" with scenarios {
  with_tool(() => {
    listed = """
      id,year,authors
      yılmaz02,2020,Yılmaz
      b,2021,ÇELİK
      c,2022,"Kaya, İ."
      d,2023,YILMAZ; Lee
      e,2024,Celik
      """
    write_file("papers", listed)
    write_file("cites", "citing,cited\nb,YILMAZ02\nc,b\nd,c\ne,d\n")
    write_file("refs", "YILMAZ02\nb\nc\nd\n")
    write_file("authors", "Çelik\nYılmaz\nKaya, Ilhan\n")
    stdout = """
      5 papers, 4 citations, 1 route

      Main chain: total count 4
        count  share  year  id        paper
                100%  2020  yılmaz02  Yılmaz
            1   100%  2021  b         ÇELİK
            1   100%  2022  c         Kaya, İ.
            1   100%  2023  d         YILMAZ; Lee
            1   100%  2024  e         Celik

      Prominent papers that the manuscript doesn't cite
        100%  2024  e  Celik

      Suggested reviewers, active since 2015
        Celik: main chain, 100%, e (2024), 1 not cited
        no more to suggest

      Left out for a conflict
        Kaya, İ.: an author
        Lee: wrote d (2023) with an author
        YILMAZ: an author
        ÇELİK: an author

      """
    expect run_command("papers cites --reviewers 3 --authors authors --references refs")
      == CommandResult { stdout }
  })
}

test "two papers can't share an id that differs only in the case of a Turkish i" with scenarios {
  with_tool(() => {
    write_file("papers", "id,year\nyılmaz02,2002\nb,2003\nYI\u{307}LMAZ02,2004\n")
    write_file("cites", "citing,cited\nb,yılmaz02\n")
    expect run_command("papers cites")
      == refusal(1, "papers: line 4: the id \"YI\u{307}LMAZ02\" is also on line 2")
  })
}

test "et al. is dropped with two spaces, a tab or a CR LF inside it" with scenarios {
  with_tool(() => {
    write_file(
      "papers",
      "id,year,authors\na,2020,Park et  al.\nb,2021,\"King, M., Jr., et  al.\"\nc,2022,\"Lee et\r\nal.\"\nd,2023,\"Moss, A., Jr.\"\n",
    )
    write_file("cites", "citing,cited\nb,a\nc,b\nd,c\n")
    write_file("authors", "\tPark\t\nMoss, A., et \t al.\n")
    stdout = """
      4 papers, 3 citations, 1 route

      Main chain: total count 3
        count  share  year  id  paper
                100%  2020  a   Park et al.
            1   100%  2021  b   King, M., Jr., et al.
            1   100%  2022  c   Lee et al.
            1   100%  2023  d   Moss, A., Jr.

      Suggested reviewers, active since 2014
        Lee: main chain, 100%, c (2022)
        King, M., Jr.: main chain, 100%, b (2021)
        no more to suggest

      Left out for a conflict
        Moss, A., Jr.: an author
        Park: an author

      """
    expect run_command("papers cites --reviewers 3 --authors authors") == CommandResult { stdout }
  })
}

test "ET AL. in capitals is printed whole, and et al needs its period" with scenarios {
  with_tool(() => {
    write_file(
      "papers",
      "id,year,authors\na,2020,Lee & PARK ET AL.\nb,2021,KIM ET AL.\nc,2022,\"Moss, A.\"\nd,2023,Wu et al\n",
    )
    write_file("cites", "citing,cited\nb,a\nc,b\nd,c\n")
    write_file("authors", "Park\n\"Moss, A., et\r\nal.\"\nWu\n")
    stdout = """
      4 papers, 3 citations, 1 route

      Main chain: total count 3
        count  share  year  id  paper
                100%  2020  a   Lee & PARK ET AL.
            1   100%  2021  b   KIM ET AL.
            1   100%  2022  c   Moss, A.
            1   100%  2023  d   Wu et al

      Suggested reviewers, active since 2014
        Wu et al: main chain, 100%, d (2023)
        KIM ET AL.: main chain, 100%, b (2021)
        no more to suggest

      Left out for a conflict
        Lee: wrote a (2020) with an author
        Moss, A.: an author
        PARK ET AL.: an author

      Authors that aren't among the papers
        Wu

      """
    expect run_command("papers cites --reviewers 3 --authors authors") == CommandResult { stdout }
  })
}

test "neither an author nor their coauthor is suggested, whatever the case and spacing of et al."
    with scenarios {
  others = "{each("et", "Et", "ET")}{each(" ", "  ", "\r\n")}{each("al.", "AL.")}"
  (on_paper, in_list) = each(("Park {others}", "Park"), ("Park", "Park, {others}"))
  with_tool(() => {
    write_file("papers", "id,year,authors\na,1990,\"Lee & {on_paper}\"\nb,1991,Kim\nc,1,\nd,1,\n")
    write_file("authors", in_list)
    expect suggestions("--reviewers 3").starts_with(
      "Suggested reviewers, active since 1982\n  Kim: Branch A, 50%, b (1991)\n  no more to suggest\n"
    )
  })
}

test "and separates names between tabs, but AND, a tab or a line break doesn't in the papers"
    with scenarios {
  with_tool(() => {
    write_file(
      "papers",
      "id,year,authors\na,2020,\"Abe\tand\tBell\"\nb,2021,Cruz AND Diaz\nc,2022,\"Egan, C.\tFox, D.\"\nd,2023,\"Gill, E.\nHolt, F.\"\n",
    )
    write_file("cites", "citing,cited\nb,a\nc,b\nd,c\n")
    write_file("authors", "Bell\tand\tGill, E.\n")
    stdout = """
      4 papers, 3 citations, 1 route

      Main chain: total count 3
        count  share  year  id  paper
                100%  2020  a   Abe and Bell
            1   100%  2021  b   Cruz AND Diaz
            1   100%  2022  c   Egan, C. Fox, D.
            1   100%  2023  d   Gill, E. Holt, F.

      Suggested reviewers, active since 2014
        Egan, C. Fox, D.: main chain, 100%, c (2022)
        Cruz AND Diaz: main chain, 100%, b (2021)
        no more to suggest

      Left out for a conflict
        Abe: wrote a (2020) with an author
        Bell: an author
        Gill, E. Holt, F.: an author

      """
    expect run_command("papers cites --reviewers 4 --authors authors") == CommandResult { stdout }
  })
}

test "a name's control codes don't reach the terminal" with scenarios {
  with_tool(() => {
    write_file("papers", "id,year,authors\na,1990,A\u{1b}\nb,1990,B\u{1b}\nc,1990,\nd,1990,\n")
    write_file("authors", "A\u{1b}; C\u{1b}")
    ending = """
      Suggested reviewers, active since 1981
        B\u{fffd}: main chain, 50%, b (1990)

      Left out for a conflict
        A\u{fffd}: an author

      Authors that aren't among the papers
        C\u{fffd}

      """
    expect suggestions("--reviewers 1") == ending
  })
}

test "a paper's author with three commas is refused only with --reviewers, and nothing is saved"
    with scenarios {
  problem = `the name "Park, J., Lee, K." has three or more commas. Put ";" between names`
  with_tool(() => {
    write_file("papers", "id,year,authors\na,2020,Abe\nb,2021,\"Park, J., Lee, K., & Kim, S.\"\n")
    write_file("cites", "citing,cited\nb,a\n")
    write_file("authors", "Lee, K.\n")
    expect run_command("papers cites --authors authors --reviewers 2 --svg map --counts out")
      == refusal(1, "papers: line 3: {problem}")
    expect read_file("map") is none and read_file("out") is none
    expect run_command("papers cites").exit_code == 0
  })
}

test "a second person on a line of the authors or the shortlist is refused, and nothing is saved"
    with scenarios {
  file = each("authors", "short")
  (text, line, problem) = each(
    ("Young\t\nPark, J.\tKim\n", 2, `"Park, J. Kim" has a tab in it`),
    ("Park, J.\tLee, K.\n", 1, `"Park, J. Lee, K." has a tab in it`),
    ("Young, T., et al.\n\nPark, J. AND Kim\n", 3, `"Park, J. AND Kim" has "and" in it`),
    ("Ng\nPark, J., Lee, K.\n", 2, `"Park, J., Lee, K." has two or more commas`),
    ("Park, J., Kim\n", 1, `"Park, J., Kim" has two or more commas`),
    ("Abe\nBell\n\"King, M., Jr.\"\n", 3, `"King, M., Jr." has two or more commas`),
  )

  with_tool(() => {
    write_file("authors", "Young\n")
    write_file("short", "Abe\n")
    write_file(file, text)
    options = "--reviewers 1 --authors authors --shortlist short --svg map --counts out"
    expect run_command("papers cites {options}")
      == refusal(1, "{file}: line {line}: the name {problem}. Put \";\" between names")
    expect read_file("map") is none and read_file("out") is none
  })
}

test "a comma before ET AL. counts as one of a listed name's" with scenarios {
  with_tool(() => {
    write_file("papers", "id,year,authors\na,2020,Abe\nb,2021,Bell\nc,2022,Cruz\nd,2023,Diaz\n")
    write_file("cites", "citing,cited\nb,a\nc,b\nd,c\n")
    write_file("authors", "Abe et\n\nal.\nPARK, J., ET AL.\n")
    expect run_command("papers cites --reviewers 3 --authors authors") == refusal(
      1,
      `authors: line 4: the name "PARK, J., ET AL." has two or more commas. Put ";" between names`,
    )
  })
}

test "a mistake in a paper's id or year is reported before one in any name" with scenarios {
  with_tool(() => {
    write_file("papers", "id,year,authors\na,1990,\"A, B, C, D\"\nb,soon,Bell\n")
    write_file("authors", "Young\n")
    expect run_command("papers cites --authors authors --reviewers 1")
      == refusal(1, `papers: line 3: the year "soon" isn't a whole number`)
  })
}

test "an authors file that's missing or has no names is refused, and nothing is saved"
    with scenarios {
  command = "papers cites --authors authors --reviewers 2 --svg map"
  text = each("", "\u{feff}\r\n", "\"\"\n ; et al.\n")
  with_tool(() => {
    expect run_command(command) == refusal(2, "authors: no such file or folder")
    write_file("authors", text)
    expect run_command(command) == refusal(1, "authors: there are no names")
    expect read_file("map") is none
  })
}
