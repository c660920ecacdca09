import unicode

test "every letter is the same in capitals, in small letters and with its accents apart" {
  for code in 0..0x2000 {
    letter = "{Char.of(u32(code)) else panic("the surrogates come later")}"
    for other in [unicode.upper(letter), unicode.lower(letter), unicode.nfd(letter)] {
      expect key(other) == key(letter)
    }
  }
}
