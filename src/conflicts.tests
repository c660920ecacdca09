import ./field

fn sample_roster() -> Roster {
  Roster.of(field.read_papers("id,year,authors\na,1,Abe; Bell\nb,2,Bell; Cruz\nc,3,Cruz; Diaz"))
}

fn person(name: Str) -> Person { names.split(name)[0].person }

test "a tie to an author stays the reason, whoever is named" {
  roster = sample_roster()
  var barred = of_authors(roster, names.split("Abe; Young"))
  add_reviewer(edit barred, roster, person("Cruz"))
  expect barred == Map.of_pairs([
    (person("Abe"), Bar.conflict(:is_author)),
    (person("Young"), :conflict(:is_author)),
    (person("Bell"), :conflict(:wrote_with_author(0))),
    (person("Cruz"), :already_named),
    (person("Diaz"), :conflict(:wrote_with_reviewer(2, person("Cruz")))),
  ])
}

test "a coauthor of two reviewers has the later paper, whichever was named first" {
  roster = sample_roster()
  var barred = of_authors(roster, [])
  for name in names.split(each("Abe; Cruz", "Cruz; Abe")) {
    add_reviewer(edit barred, roster, name.person)
  }

  expect barred.get(person("Bell")) == :conflict(:wrote_with_reviewer(1, person("Cruz")))
}

test "a reviewer who is on no paper bars nobody but themselves" {
  roster = sample_roster()
  var barred = of_authors(roster, [])
  add_reviewer(edit barred, roster, person("Young"))
  expect barred.keys() == [person("Young")]
}
