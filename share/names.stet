// Comparing names and addresses as a reader would.
import unicode

// Capitals, spaces, a letter's style and characters that don't show don't tell names apart.
pub fn are_same(one: Str, other: Str) -> Bool { key_of(one) == key_of(other) }

// Nor do full stops and commas, in this key. Addresses and owners' names are compared by it.
pub fn loose_key(text: Str) -> Text { key_of(text, ignored: ['.', ',']) }

fn key_of(name: Str, ignored: [Char] = []) -> Text {
  var key = ""
  for character in unicode.nfkd(name).chars {
    if leaves_a_mark(character) and not ignored.has(character) { key.push_char(character) }
  }

  unicode.name_key(key)
}

fn leaves_a_mark(character: Char) -> Bool {
  not (character.is_space()
    or unicode.is_default_ignorable(character)
    or unicode.category(character) is :control)
}

expect are_same("Kali Baru", "kalibaru ") and not are_same("Kapuk", "Kapuk Muara")
