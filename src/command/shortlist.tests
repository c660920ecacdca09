// The reviewers who come from the editor's shortlist.
import server/scenarios { CommandResult, read_file, run_command, write_file }
import ./scene { refusal, suggestions, with_tool, write_fog_field }

// Shaw is the manuscript's author, and wrote with Moss. Park wrote with Lee.
fn write_small_field(shortlist: Str) {
  listed = """
    id,year,authors
    abe01,2001,"Abe, K."
    park10,2010,"PARK, J.; Lee, S."
    moss15,2015,"Moss, A. & Shaw, B."
    diaz18,2018,"Diaz, R."
    lee20,2020,"Lee, S."
    egan22,2022,"Egan, C."
    park23,2023,"Park, Jae"
    """
  write_file("papers", listed)
  write_file(
    "cites",
    "citing,cited\npark10,abe01\nmoss15,park10\ndiaz18,park10\nlee20,moss15\negan22,lee20\negan22,diaz18\n",
  )
  write_file("authors", "Shaw, B.\n")
  write_file("short", shortlist)
}

test "the example for reviewers is as README.md shows it" with scenarios {
  with_tool(() => {
    write_fog_field()
    ending = """
      Suggested reviewers, active since 2005
        Sung: shortlist, sung22 (2022), 1 not cited
        Álvarez: main chain, 95%, alvar25 (2025)
        Rao: Branch A, 30%, silva05 (2005)
        Kowalski: Branch D, 9%, kowal15 (2015)

      Left out for a conflict
        Adeyemi: wrote adey15 (2015) with an author
        Nair: an author

      Authors that aren't among the papers
        Young, T.

      """
    options = "--reviewers 4 --shortlist short --active-since 2005"
    expect suggestions(options, "--references refs") == ending
  })
}

test "the shortlist comes first, even with someone who is on no paper" with scenarios {
  with_tool(() => {
    write_fog_field()
    write_file("short", "Sung\nZhou, L.\n")
    ending = """
      Suggested reviewers, active since 2016
        Sung: shortlist, sung22 (2022), 1 not cited
        Zhou, L.: shortlist, on no paper
        Álvarez: main chain, 95%, alvar25 (2025)

      Authors that aren't among the papers
        Young, T.

      """
    expect suggestions("--reviewers 3 --shortlist short", "--references refs") == ending
  })
}

test "someone on the shortlist needn't be active or in a school" with scenarios {
  with_tool(() => {
    write_fog_field()
    write_file("short", "Okafor; Marsh\n")
    ending = """
      Suggested reviewers, active since 2005
        Okafor: shortlist, okafor79 (1979)
        Marsh: shortlist, marsh19 (2019)
        Álvarez: main chain, 95%, alvar25 (2025)
        Rao: Branch A, 30%, silva05 (2005)
        Kowalski: Branch D, 9%, kowal15 (2015)
        Eze: Branch E, 9%, eze19 (2019)

      Left out for a conflict
        Adeyemi: wrote adey15 (2015) with an author
        Nair: an author

      Authors that aren't among the papers
        Young, T.

      """
    options = "--reviewers 6 --active-since 2005 --shortlist short"
    expect suggestions(options, "--references refs") == ending
  })
}

test "the shortlist is read as the authors are, and the schools treat its people as named"
    with scenarios {
  with_tool(() => {
    write_small_field("\"park, j.\"\r\n\r\nZHOU, Li & Park, Jin\r\nZhou, L.\r\n")
    ending = """
      Suggested reviewers, active since 2014
        Park, Jae: shortlist, park23 (2023)
        ZHOU, Li: shortlist, on no paper
        Egan, C.: main chain, 100%, egan22 (2022)
        Diaz, R.: Branch A, 50%, diaz18 (2018)
        no more to suggest

      Left out for a conflict
        Moss, A.: wrote moss15 (2015) with an author
        Shaw, B.: an author

      """
    expect suggestions("--reviewers 6 --shortlist short") == ending
  })
}

test "once there are enough reviewers, the rest of the shortlist isn't used" with scenarios {
  with_tool(() => {
    write_small_field("Diaz, R.\nAbe, K.\nEgan, C.\n")
    ending = """
      Suggested reviewers, active since 2014
        Diaz, R.: shortlist, diaz18 (2018)
        Abe, K.: shortlist, abe01 (2001)

      Left out for a conflict
        Moss, A.: wrote moss15 (2015) with an author
        Shaw, B.: an author

      """
    expect suggestions("--reviewers 2 --shortlist short") == ending
  })
}

test "the shortlist overrides no conflict, and those left out take no place" with scenarios {
  with_tool(() => {
    write_small_field("shaw, b.\nMoss, Ann\nYOUNG, Tom\nLee, S.\nPark, J.\nYoung, T.\nLee, S.\n")
    write_file("authors", "Shaw, B.\nYoung, T.\n")
    ending = """
      Suggested reviewers, active since 2021
        Lee, S.: shortlist, lee20 (2020)
        Egan, C.: main chain, 100%, egan22 (2022)

      Left out for a conflict
        Moss, A.: wrote moss15 (2015) with an author
        Park, Jae: wrote park10 (2010) with Lee, S., who is suggested
        Shaw, B.: an author
        YOUNG, Tom: an author

      Authors that aren't among the papers
        Young, T.

      """
    expect suggestions("--reviewers 2 --active-since 2021 --shortlist short") == ending

    // With one place, the shortlist isn't used as far as Park.
    expect suggestions("--reviewers 1 --active-since 2021 --shortlist short")
      == ending
        .replace("  Egan, C.: main chain, 100%, egan22 (2022)\n", "")
        .replace("  Park, Jae: wrote park10 (2010) with Lee, S., who is suggested\n", "")
  })
}

test "someone who is left out of the shortlist keeps nobody else out" with scenarios {
  with_tool(() => {
    write_file(
      "papers",
      "id,year,authors\na,1990,Abe & Bell\nb,1992,Bell & Cruz\nc,1993,\nd,1995,\n",
    )
    write_file("authors", "Young\n")
    write_file("short", "Abe; Bell; Cruz\n")
    ending = """
      Suggested reviewers, active since 1986
        Abe: shortlist, a (1990)
        Cruz: shortlist, b (1992)

      Left out for a conflict
        Bell: wrote b (1992) with Cruz, who is suggested

      Authors that aren't among the papers
        Young

      """
    expect suggestions("--reviewers 2 --shortlist short") == ending
  })
}

test "someone left out of the shortlist is spelled as in the papers, if they're on one"
    with scenarios {
  with_tool(() => {
    write_file(
      "papers",
      "id,year,authors\na,2020,Moss; Shaw\nb,2021,Abe; Bell\nc,2022,Bell; Cruz\nd,2023,Diaz\n",
    )
    write_file("cites", "citing,cited\nb,a\nc,b\nd,c\n")
    write_file("authors", "Shaw\nYoung, T.\n")
    write_file("short", "moss\nYOUNG, Tom\nAbe\nbell\nCruz\n")
    stdout = """
      4 papers, 3 citations, 1 route

      Main chain: total count 3
        count  share  year  id  paper
                100%  2020  a   Moss; Shaw
            1   100%  2021  b   Abe; Bell
            1   100%  2022  c   Bell; Cruz
            1   100%  2023  d   Diaz

      Suggested reviewers, active since 2014
        Abe: shortlist, b (2021)
        Cruz: shortlist, c (2022)
        Diaz: main chain, 100%, d (2023)

      Left out for a conflict
        Bell: wrote c (2022) with Cruz, who is suggested
        Moss: wrote a (2020) with an author
        Shaw: an author
        YOUNG, Tom: an author

      Authors that aren't among the papers
        Young, T.

      """
    expect run_command("papers cites --reviewers 3 --authors authors --shortlist short")
      == CommandResult { stdout }
  })
}

test "a shortlist with no names changes nothing" with scenarios {
  shortlist = each("", "\n ; \n")
  with_tool(() => {
    write_small_field(shortlist)
    ending = """
      Suggested reviewers, active since 2014
        Park, Jae: main chain, 100%, park10 (2010)
        Diaz, R.: Branch A, 50%, diaz18 (2018)
        Egan, C.: main chain, 100%, egan22 (2022)

      Left out for a conflict
        Moss, A.: wrote moss15 (2015) with an author
        Shaw, B.: an author

      """
    expect suggestions("--reviewers 3 --shortlist short") == ending
    expect suggestions("--reviewers 3") == ending
  })
}

test "a shortlist that's missing or has a mistake, even beyond N, is refused, and nothing is saved"
    with scenarios {
  command = "papers cites --authors authors --reviewers {each(1, 3)} --svg map --shortlist"
  problem = `the name "Diaz, R., Egan, C." has two or more commas. Put ";" between names`
  with_tool(() => {
    write_small_field("Abe, K.\nDiaz, R., Egan, C.\n")
    expect run_command("{command} absent") == refusal(2, "absent: no such file or folder")
    expect run_command("{command} short") == refusal(1, "short: line 2: {problem}")
    expect read_file("map") is none
  })
}
