// These go through all of Unicode, since a drawn character would seldom be one that matters.

fn all_characters() -> List<Char> {
  var all = List<Char>()
  for code in 0..0x11_0000 {
    if Char.of(u32(code)) is some(character) { all.push(character) }
  }

  all
}

test "no character that leaves no mark tells two names apart, wherever it's put" {
  unseen = all_characters()
    .filter(it => it.is_space() or unicode.is_default_ignorable(it) or Int(it) < 0x20)
  (start, end) = each(("", "Dewi Sari"), ("De", "wi Sari"), ("Dewi", "Sari"), ("Dewi Sari", ""))
  for character in unseen { expect are_same("{start}{character}{end}", "Dewi Sari") }
}

test "a letter is the same in any of its forms, such as a wide or a bold one" {
  for character in all_characters() {
    plain = unicode.nfkc("{character}")
    if plain != "{character}" { expect are_same("Sari {character}", "Sari {plain}") }
  }
}

test "one more letter or digit always tells two names apart" {
  for character in all_characters() {
    if unicode.is_default_ignorable(character) { continue }
    if unicode.is_letter(character) or unicode.is_digit(character) {
      expect not are_same("Sari {character}", "Sari")
    }
  }
}

test "a full stop or a comma, in any of its forms, tells names apart but not addresses" {
  mark = each(".", ",", "\u{ff0e}", "\u{ff0c}", "\u{2026}")
  expect loose_key("JL{mark} Pluit\u{200b}Raya{mark} 12{mark}") == loose_key("jl pluit raya 12")
  expect not are_same("Sari{mark}", "Sari")
}

test "any other sign, letter or digit tells two addresses apart" {
  for byte in u8('!')..=u8('~') {
    is_same = loose_key("Jl. Raya 1{Char(byte)}2") == loose_key("Jl. Raya 12")
    expect is_same == (byte is '.' | ',')
  }
}
