// Whoever lists an owner is warned of similar names in that neighborhood.
import test_tabs { BrowserTab, css }
import server/scenarios
import ./main { play }
import ./scenes { Study, add_place, answer, list_owner, start_study }

with scenarios, test_tabs

fn shown_for(tab: BrowserTab, typed: Str) -> List<Text> {
  tab.type("Owner's name", typed)
  tab.texts(css(".namesakes a"))
}

test "an owner who has refused is shown, though their name is short or is spaced another way" {
  play(() => {
    Study { lead, sari, budi, pluit } = start_study()
    _ = add_place(lead, "Ancol", 1)
    for name in ["PT. Mina Samudra", "H. Mansur", "Ibu Nur Hayati", "Oe"] {
      answer(budi, list_owner(budi, name, pluit, :shallow), :refused)
    }

    _ = list_owner(budi, "Joe Tan", pluit, :shallow)
    cases: List<(Text, Text)> = [
      ("PT Mina Samudra", "PT. Mina Samudra"), ("pt.mina samudra", "PT. Mina Samudra"),
      ("Mina", "PT. Mina Samudra"), ("H Mansur", "H. Mansur"), ("Ibu Nurhayati", "Ibu Nur Hayati"),
      ("oe", "Oe"),
    ]

    tab = sari.open_tab("/owners/new?neighborhood={pluit}")
    for (typed, listed) in cases {
      expect shown_for(tab, typed) == [listed]
        and tab.texts(css(".namesakes .badge")) == ["Refused"]
    }

    for typed in ["", "Jo"] { expect shown_for(tab, typed).is_empty() }
    tab.type("Neighborhood", "Ancol, North Jakarta")
    for (typed, _) in cases { expect shown_for(tab, typed).is_empty() }
  })
}
