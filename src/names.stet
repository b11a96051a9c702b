// Comparing names as a reader would.
import unicode

// Capitals and spaces don't tell names apart.
pub fn are_same(one: Str, other: Str) -> Bool { key_of(one) == key_of(other) }

fn key_of(name: Str) -> Text { unicode.name_key(name).replace(" ", "") }

expect are_same("Kali Baru", "kalibaru ") and not are_same("Kapuk", "Kapuk Muara")
