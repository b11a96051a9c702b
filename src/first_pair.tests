// README.md's example, press for press. If this has to change, so does that.
import test_tabs { css, open_tab }
import server/scenarios
import ./account { sign_in_by_form }
import ./main { play }
import ./scenes { Typing, fill_in_owner }

with scenarios, test_tabs

test "the first lead gets from an empty book to a confirmed pair and its sheet" {
  play(() => {
    tab = open_tab("/")
    sign_in_by_form(tab, "lead", "a-password")
    tab.click("Add neighborhood")
    tab.type("Name", "Pluit")
    tab.type("City", "North Jakarta")
    tab.type("Pairs needed", "1")
    tab.click("Save")

    for typing in [
      Typing { owner: "Ani", depth: :shallow, meters: "12", address: "Gang Tuna 7" },
      Typing { owner: "Hotel", depth: :deep, meters: "150", address: "Jl. Pluit Raya 12" },
    ] {
      tab.click("Visits")
      tab.click("List an owner")
      fill_in_owner(tab, Typing { ..typing, neighborhood: "Pluit" })
      tab.click("Add to the book")
    }

    tab.click("Visits")
    tab.click("Record visit: Ani")
    tab.click("Agreed")
    tab.click("Save")
    expect tab.texts(css("h2")) == ["Could complete a pair 1", "Waiting 1"]
    expect tab.texts(css(".completes_pair h3")) == ["Hotel"]
    expect tab.texts(css(".waiting .well-link")) == ["Ani"]

    tab.click("Record visit: Hotel")
    tab.click("Agreed")
    tab.click("Save")
    tab.click("Pairs")
    tab.click("Confirm pair: Ani and Hotel")
    tab.click("Download all")
    sheet = copy tab.downloads()[0]
    expect sheet.body.starts_with("\u{feff}")  // `text` drops the byte order mark.
    expect sheet.text().lines() == [
      "Neighborhood,City,Shallow well,Shallow meters,Deep well,Deep meters,Confirmed",
      "Pluit,North Jakarta,W-001,12,W-002,150,2027-03-01",
    ]

    tab.click("Progress")
    expect tab.texts(css(".place .score")) == ["1 of 1"]
  })
}
