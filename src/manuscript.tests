import ./samples { field_of }

test "references match whatever their case and spacing, and count once" {
  found = read_references("\u{feff}C\r\n\r\n a \nA\nelse\nELSE", field_of("a,1 b,2 c,3", ""))
  expect found.cited.keys() == [2, 0]
  expect found.outside == ["else"]
}
