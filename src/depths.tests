// A well's kind and its meters have to agree. old_book.tests has older entries whose don't.
import test_tabs { css }
import server/scenarios
import ./main { play }
import ./owners { Details }
import ./scenes { Study, Typing, correcting, details_at, details_of, fill_in_owner, start_study }

with scenarios

const boundary = "Shallow is up to 40 m, and deep is 41 m or more."

test "a well is only listed or corrected if its kind and its meters agree" {
  play(() => {
    Study { sari, pluit, .. } = start_study()
    (shallow, deep) = (details_of("Ani", pluit, :shallow), details_of("Hotel", pluit, :deep))
    for details in [Details { ..shallow, meters: 41 }, Details { ..deep, meters: 40 }] {
      expect sari.send(Server.owners.add(details)) fails e and e.field == "meters"
    }

    for details in [
      Details { ..shallow, meters: 40 },
      Details { ..deep, meters: 41 },
      shallow,
      deep,
    ] {
      _ = sari.send(Server.owners.add(details))
    }

    was = details_at(sari, "W-001")
    expect sari.send(correcting(sari, "W-001", Details { ..was, depth: :deep })) fails e
      and e.field == "meters"
    _ = sari.send(correcting(sari, "W-001", Details { ..was, depth: :deep, meters: 90 }))
  })
}

test "both forms say where shallow ends, and why a well is refused" with test_tabs {
  play(() => {
    tab = start_study().sari.open_tab("/owners/new")
    expect tab.is_visible(boundary)
    fill_in_owner(tab, Typing { neighborhood: "Pluit", meters: "200" })
    tab.click("Add to the book")
    expect tab.texts(css(".field-error")) == ["A shallow well can't be 200 m. {boundary}"]
    tab.type("Depth in meters (optional)", "20")
    tab.click("Add to the book")
    tab.click("Edit")
    expect tab.is_visible(boundary)
  })
}
