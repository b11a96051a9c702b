// Dates and times are Jakarta's, wherever the reader is. Other scenes start in the afternoon, when
// UTC has the same date, so they wouldn't notice if it were used instead.
import test_tabs { BrowserTab, css, open_blank_tab }
import server/scenarios { wait }
import ./account { sign_in_by_form }
import ./main { play }
import ./people { invited }
import ./scenes { Study, answer, confirming, list_owner, recruit, start_study }

with scenarios

// It's then just after midnight on March 2 in Jakarta, and still March 1 in UTC.
fn study_after_midnight() -> Study {
  study = start_study()
  wait(8h)
  study
}

// Opens a screen two days later, in a zone where that midnight was on March 1 too.
fn read_abroad(reader: Str, address: Str) -> BrowserTab {
  wait(48h)
  tab = open_blank_tab()
  tab.set_time_zone("America/New_York")
  tab.visit(address)
  sign_in_by_form(tab, reader, "a-password")
  tab
}

test "the day that an owner agreed is Jakarta's, and so is the time in their history"
    with test_tabs {
  play(() => {
    Study { sari, pluit, .. } = study_after_midnight()
    _ = recruit(sari, "Ani", pluit, :shallow)
    tab = read_abroad("sari", "/visits")
    expect tab.texts(css(".waiting article p")) == ["Ani since Mar 2"]
    tab.click("Ani")
    expect tab.texts(css(".history small"))[0].starts_with("Sari · Mar 2, 2027, 12:00")
  })
}

test "the day of the last visit is Jakarta's" with test_tabs {
  play(() => {
    Study { sari, pluit, .. } = study_after_midnight()
    answer(sari, list_owner(sari, "Ani", pluit, :shallow), :not_home)
    expect read_abroad("sari", "/visits").texts(css(".last-visit")) == ["Mar 2: Nobody home."]
  })
}

test "the day that a pair was confirmed is Jakarta's, in the table and in the sheet"
    with test_tabs {
  play(() => {
    Study { lead, sari, pluit, .. } = study_after_midnight()
    (ani, hotel) = (recruit(sari, "Ani", pluit, :shallow), recruit(sari, "Hotel", pluit, :deep))
    lead.send(confirming(lead, ani, hotel))
    _ = invited("Rini", :researcher)
    tab = read_abroad("rini", "/pairs")
    expect tab.texts(css("tbody td")) == ["Pluit", "Well W-001", "Well W-002", "Mar 2, 2027"]
    tab.click("Download all")
    expect tab.downloads()[0].text().lines()[1..]
      == ["Pluit,North Jakarta,W-001,,W-002,,2027-03-02"]
  })
}
