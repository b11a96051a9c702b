// Whoever lists an owner is warned of similar names in that neighborhood.
import test_tabs { BrowserTab, css }
import server/scenarios
import ./main { play }
import ./scenes { Study, add_place, answer, list_owner, recruit, start_study }

with scenarios, test_tabs

fn shown_for(tab: BrowserTab, typed: Str) -> List<Text> {
  tab.type("Owner's name", typed)
  tab.texts(css(".namesakes a"))
}

test "a colleague is warned of a name that's listed, but isn't shown its address" {
  play(() => {
    Study { lead, sari, budi, pluit } = start_study()
    _ = list_owner(sari, "Anita", add_place(lead, "Ancol", 1), :shallow)
    for name in ["Ibu Ani", "Pak Joko"] { _ = list_owner(sari, name, pluit, :shallow) }
    tab = budi.open_tab("/owners/new?neighborhood={pluit}")
    tab.type("Owner's name", "ANI")
    expect tab.texts(css(".namesakes a")) == ["Ibu Ani"]
    tab.click("Ibu Ani")
    expect tab.is_visible("Field worker: Sari")
    expect not tab.screen().contains("Jl.") and not tab.is_visible("Edit")
  })
}

test "an owner who has refused is shown, though their name is short or is spaced another way" {
  play(() => {
    Study { lead, sari, budi, pluit } = start_study()
    _ = add_place(lead, "Ancol", 1)
    for name in ["PT. Mina Samudra", "H. Mansur", "Ibu Nur Hayati", "Oe"] {
      answer(budi, list_owner(budi, name, pluit, :shallow), :refused)
    }

    _ = list_owner(budi, "Joe Tan", pluit, :shallow)
    cases: List<(Text, Text)> = [
      ("PT Mina Samudra", "PT. Mina Samudra"), ("pt.mina samudra", "PT. Mina Samudra"),
      ("Mina", "PT. Mina Samudra"), ("H Mansur", "H. Mansur"), ("Ibu Nurhayati", "Ibu Nur Hayati"),
      ("oe", "Oe"),
    ]

    tab = sari.open_tab("/owners/new?neighborhood={pluit}")
    for (typed, listed) in cases {
      expect shown_for(tab, typed) == [listed]
        and tab.texts(css(".namesakes .badge")) == ["Refused"]
    }

    for typed in ["", "Jo"] { expect shown_for(tab, typed).is_empty() }
    tab.type("Neighborhood", "Ancol, North Jakarta")
    for (typed, _) in cases { expect shown_for(tab, typed).is_empty() }
  })
}

table Gap    | text: Str {
  nothing    | ""
  space      | " "
  full_stop  | "."
  comma      | ", "
  hard_space | "\u{a0}"
  unseen     | "\u{200e}"
}

type Length = Int where 1 <= it <= 5
type Spelling { gaps: [Gap; 6], has_capitals: Bool }

fn Spelling.of(self, letters: Str) -> Text {
  var name = Text(@gaps[0].text)
  for i, byte in letters.bytes { name.add("{Char(byte)}{@gaps[i + 1].text}") }
  if @has_capitals { name.upper_ascii() } else { name }
}

test "every entry of the same name is shown at once, however it's written and however short" (
  length: Length,
  listed: [Spelling; 6],
  typed: Spelling,
) {
  set_time_limit(5m)
  play(() => {
    Study { sari, budi, pluit, .. } = start_study()
    letters = "oetan".first_bytes(length)
    answer(budi, list_owner(budi, "Pak J{letters}", pluit, :shallow), :refused)
    codes = listed.map(it => list_owner(budi, it.of(letters), pluit, :shallow))
    tab = sari.open_tab("/owners/new?neighborhood={pluit}")
    tab.type("Owner's name", typed.of(letters))
    expect tab.texts(css(".namesakes small")) == codes.map(code => Text("{code} · Budi"))

    // The longer name is only similar, and that takes three letters.
    expect tab.is_visible("Show all 7") == (length >= 3)
  })
}

test "part of a name is matched in either direction, and a name with no letters only with its like" {
  play(() => {
    Study { sari, budi, pluit, .. } = start_study()
    for name in ["Ibu Nur Hayati", "André", "..."] { _ = list_owner(budi, name, pluit, :shallow) }
    tab = sari.open_tab("/owners/new?neighborhood={pluit}")
    for typed in ["nur", "Nurhayati", "Hj. Ibu Nur Hayati, S.H."] {
      expect shown_for(tab, typed) == ["Ibu Nur Hayati"]
    }

    expect shown_for(tab, "Pak Andre") == ["André"] and shown_for(tab, ".") == ["..."]
    for typed in [" ", "N.U.", "Joko"] { expect shown_for(tab, typed).is_empty() }
  })
}

test "the warning shows an owner who has withdrawn, though others' names begin with theirs" {
  play(() => {
    Study { sari, budi, pluit, .. } = start_study()
    answer(sari, recruit(sari, "Ibu Siti", pluit, :shallow), :withdrew)
    for name in ["Aminah", "Rahma", "Fatimah", "Hajar"] {
      _ = list_owner(sari, "Ibu Siti {name}", pluit, :shallow)
    }

    tab = budi.open_tab("/owners/new?neighborhood={pluit}")
    tab.type("Owner's name", each("Ibu Siti", "ibu  siti "))
    expect tab.texts(css(".namesakes .badge")).first() == "Withdrawn"
  })
}

type Neighbor { has_same_name: Bool, has_refused: Bool }

test "the warning has every similar name, and those that matter most come first" (
  neighbors: [Neighbor; 6],
) {
  set_time_limit(5m)
  play(() => {
    Study { sari, budi, pluit, .. } = start_study()
    for it in neighbors {
      code =
        list_owner(sari, if it.has_same_name { "Siti" } else { "Siti Aminah" }, pluit, :shallow)
      if it.has_refused { answer(sari, code, :refused) }
    }

    tab = budi.open_tab("/owners/new?neighborhood={pluit}")
    tab.type("Owner's name", "Siti")
    if neighbors.any(it => not it.has_same_name) { tab.click("Show all 6") }
    (names, badges) = (tab.texts(css(".namesakes a")), tab.texts(css(".namesakes .badge")))
    shown = List.filled_by(names.size, i => (names[i] == "Siti", badges[i] == "Refused"))
    expect shown == neighbors.map(it => (it.has_same_name, it.has_refused)).sorted().reversed()
  })
}
