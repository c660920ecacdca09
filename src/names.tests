import ./samples { Glyph, as_counted, as_written }

fn spelled(authors: Str) -> List<Text> { split(authors).map(name => copy name.spelling) }

fn only_person(name: Str) -> Person {
  [only] = split(name) else panic("it's one name")
  only.person
}

test "authors are split at a semicolon, an ampersand and the word and" {
  expect spelled("Park, J., & Lee, K.;Ng and Wu; and Ito&Fox")
    == ["Park, J.", "Lee, K.", "Ng", "Wu", "Ito", "Fox"]
  expect spelled("Anderson, B.;; Sand, M.; Rolland Andre")
    == ["Anderson, B.", "Sand, M.", "Rolland Andre"]
  expect spelled("van\t der Berg\r\nand\u{a0}Lee") == ["van der Berg", "Lee"]
  expect spelled("and Ng and and Wu and") == ["and Ng", "and Wu and"]
  expect spelled("de andrade") == ["de andrade"]
}

test "a final et al. is dropped, and then spaces and commas at the ends" {
  authors = each("Park, K., et al.", " , Park, K. et\u{a0}al. ;", "Park, K. et al., & et al.")
  expect spelled(authors) == ["Park, K."]
  expect spelled("Park et al. Group") == ["Park et al. Group"]
}

test "empty names are skipped" {
  expect spelled(each("", " ; & ", ",,,", "et al.", "\u{200b}", ",\u{200b},")).is_empty()
}

test "a person is a surname and the first letter after its comma, matched as ids are" {
  park = each("Park, J.", "PARK , Jae", "park,j. h., Jr.", "Park, (J.)", "Pa\u{ad}rk, \u{200b}J")
  expect only_person(park) == Person { surname: "park", letter: "j" }

  alone = each("Park", "Park,", "Park, ?", "Park et al.\u{200b}", "\u{200b}, Park")
  expect only_person(alone) == Person { surname: "park", letter: "" }
  expect only_person("Nova\u{301}k, E\u{301}mile") == only_person("NOVÁK, É.")
  expect only_person("Novák, É.") != only_person(each("Novák, E.", "Novak, É.", "É. Novák"))
  expect only_person("Иванов, Пётр") == only_person("иванов, п.")
}

test "people sort by surname, and then by letter with none first" {
  names = split("Parker; park, K.; Park Lee; Park, j.; PARK; Abe, Z.")
  expect names.sorted_by(name => name.person).map(name => copy name.spelling)
    == ["Abe, Z.", "PARK", "Park, j.", "park, K.", "Park Lee", "Parker"]
}

fn check_rows(rows: Str) {
  check_papers(field.read_papers("id,year,authors\n{rows}").papers)
}

test "a paper's author with three commas is a mistake, on the first line that has one" {
  check_rows(`a,1,",King, M., Jr., et al., & Lee, K.,"`)
  check_papers(field.read_papers("id,year\na,1").papers)
  expect check_rows("z,1,Abe\n\ny,1,\"Ng; Park, J., Lee, K.\"\nx,1,\"a,b,c,d\"") fails Mistake {
    line: 4,
    message: `the name "Park, J., Lee, K." has three or more commas. Put ";" between names`,
  }
}

test "any text gives names that each have a surname" (authors: Text) {
  for name in split(authors) { expect not name.person.surname.is_empty() }
}

table Space | text: Str {
  plain     | " "
  tab       | "\t"
  lf        | "\n"
  cr_lf     | "\r\n"
  no_break  | "\u{a0}"
}

table Token | text: Str {
  surname   | "Park"
  initial   | "J."
  comma     | ","
  semicolon | ";"
  joiner    | "and"
  others    | "et al."
}

test "the spacing inside et al. never changes a paper's names, wherever it stands" (
  tokens: List<(Token, Space, List<Space>)>,
) {
  var neat = "", untidy = ""
  for (token, first, rest) in tokens {
    gap = first.text + rest.map(space => copy space.text).join("")
    neat.add("{token.text} ")
    untidy.add("{token.text.replace(" ", gap)} ")
  }

  expect split(untidy) == split(neat)
}

test "in the papers, a name may hold a tab, two commas or AND" {
  check_rows("a,1,\"Park, J.\tLee, K.\"\nb,1,Park AND Lee")
  expect spelled("Park, J.\tLee, K.; Park AND Lee") == ["Park, J. Lee, K.", "Park AND Lee"]
}

test "a person goes by the small letters of their name, and keeps their spelling" (
  first: Glyph,
  rest: List<Glyph>,
  letter: Glyph,
) {
  surname = [first] + rest
  spelling = "{as_written(surname)}, {letter.text}."
  person = Person { surname: as_counted(surname), letter: letter.plain }
  expect split(spelling) == [Name { person, spelling }]
}

test "a person is the same whatever the case of their name and its et al." (capitals: [Bool; 16]) {
  name = each("park et al.", "park, j.,et al.", "park, et  al.")
  var mixed = ""
  for at, byte in name.bytes {
    letter = "{Char(byte)}"
    mixed.add(if capitals[at] { letter.upper_ascii() } else { letter })
  }

  expect only_person(mixed) == only_person(name)
}

test "et al. in capitals stays in a spelling, and is never cut from a longer word" {
  expect spelled("PARK ET AL.") == ["PARK ET AL."]
  expect only_person("Bonnet Al.").surname == "bonnet al."
}
