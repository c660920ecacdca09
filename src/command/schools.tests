// The reviewers whom the schools suggest.
import server/scenarios { write_file }
import ./scene { suggestions, with_tool, write_fog_field }

test "reviewers are suggested for the example" with scenarios {
  with_tool(() => {
    write_fog_field()
    ending = """
      Suggested reviewers, active since 2005
        Álvarez: main chain, 95%, alvar25 (2025)
        Rao: Branch A, 30%, silva05 (2005)
        Kowalski: Branch D, 9%, kowal15 (2015)
        Eze: Branch E, 9%, eze19 (2019)
        Torres: main chain, 95%, sung22 (2022), 1 not cited
        Yılmaz: Branch D, 9%, fisch09 (2009)

      Left out for a conflict
        Adeyemi: wrote adey15 (2015) with an author
        Nair: an author

      Authors that aren't among the papers
        Young, T.

      """
    expect suggestions("--reviewers 6 --active-since 2005", "--references refs") == ending
  })
}

test "a route through two of a person's papers counts once, and a school with nobody is skipped"
    with scenarios {
  with_tool(() => {
    listed = """
      id,year,authors
      a,2016,Abe
      b1,2018,Ueda
      b2,2018,Bose
      b3,2018,Cruz
      c,2020,Zhou
      d1,2022,Ueda
      d2,2022,Bose
      e,2025,Young
      """
    write_file("papers", listed)
    write_file(
      "cites",
      "citing,cited\nb1,a\nb2,a\nb3,a\nc,b1\nc,b2\nc,b3\nd1,c\nd2,c\ne,d1\ne,d2\n",
    )
    write_file("authors", "Young\n")
    ending = """
      Suggested reviewers, active since 2016
        Zhou: main chain, 100%, c (2020)
        Bose: Branch A, 50%, d2 (2022)
        Cruz: Branch C, 33%, b3 (2018)
        Abe: main chain, 100%, a (2016)
        Ueda: main chain, 66%, d1 (2022)
        no more to suggest

      Left out for a conflict
        Young: an author

      """
    expect suggestions("--reviewers 9") == ending
  })
}

test "a paper on no route makes a person active, or gives them a conflict" with scenarios {
  with_tool(() => {
    listed = """
      id,year,authors
      old,1990,Moss; Reed
      mid,2015,Hale
      new,2016,Iyer
      top,2020,Shaw
      aside,2025,Moss; Wu
      thesis,1985,Shaw; Young
      note,2001,Young; Shaw; Wu
      """
    write_file("papers", listed)
    write_file("cites", "citing,cited\nmid,old\nnew,mid\ntop,new\n")
    write_file("authors", "Young\n")
    ending = """
      Suggested reviewers, active since 2016
        Moss: main chain, 100%, old (1990)
        Iyer: main chain, 100%, new (2016)
        no more to suggest

      Left out for a conflict
        Shaw: wrote note (2001) with an author

      """
    expect suggestions("--reviewers 3") == ending
  })
}

test "a group's papers belong to its school, and all of a reviewer's omitted papers are counted"
    with scenarios {
  with_tool(() => {
    listed = """
      id,year,authors
      a,2017,Diaz; Egan
      g1,2019,Fox
      g2,2019,Fox; Gill
      s,2019,Diaz; Holt
      t,2019,Ito
      m,2021,Jain
      z,2023,Egan; Kerr
      """
    write_file("papers", listed)
    write_file("cites", "citing,cited\ng1,a\ng1,g2\ng2,g1\ns,a\nt,a\nm,g2\nm,s\nm,t\nz,m\nz,g1\n")
    write_file("refs", "a\nm\n")
    write_file("authors", "Young\n")
    ending = """
      Suggested reviewers, active since 2014
        Egan: main chain, 100%, z (2023), 1 not cited
        Holt: Branch A, 25%, s (2019), 1 not cited
        Ito: Branch B, 25%, t (2019), 1 not cited
        Jain: main chain, 75%, m (2021)
        Fox: main chain, 50%, g2 (2019), 2 not cited

      Authors that aren't among the papers
        Young

      """
    expect suggestions("--reviewers 5", "--references refs") == ending
  })
}

test "with nobody to suggest, the report says so, and has no empty section" with scenarios {
  with_tool(() => {
    write_file("authors", "Abe")
    expect suggestions("--reviewers 1 --active-since 1996")
      == "Suggested reviewers, active since 1996\n  no more to suggest\n"
  })
}
