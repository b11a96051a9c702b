import calls { Seen }
import test_tabs { BrowserTab, css }
import server/scenarios { TestClient }
import ../share/terms { Depth }
import ./main { play }
import ./owners { Details }
import ./people { invited }
import ./scenes {
  Study, Typing, add_place, answer, card_of, confirming, fill_in_owner, history_of, list_owner,
  pairs_of, recruit, start_study,
}

with scenarios

fn marks_at(tab: BrowserTab, address: Str) -> List<Text> {
  tab.visit(address)
  tab.texts(css(".twins"))
}

test "a well that may be listed twice is marked for the lead alone, and can't be paired"
    with test_tabs {
  set_time_limit(120s)
  play(() => {
    Study { lead, sari, budi, pluit } = start_study()
    hotel = list_owner(sari, "Hotel", pluit, :deep, address: "Jl. Pluit Raya 12")
    form = budi.open_tab("/owners/new?neighborhood={pluit}")
    fill_in_owner(form, Typing { owner: "PT Bahari", depth: :deep, address: "jl pluit raya, 12" })
    expect form.count(css(".namesakes")) == 0
    form.click("Add to the book")
    expect form.address() == "/owners/W-002"
    ani = list_owner(sari, "Ani", pluit, :shallow, address: "Jl. Pluit Raya 12")
    for code in [hotel, ani] { answer(sari, code, :agreed) }
    answer(budi, "W-002", :refused)

    tab = lead.open_tab("/pairs")
    tab.click("Confirm pair: Ani and Hotel")
    expect pairs_of(lead).is_empty()
    expect tab.screen().contains("W-001 may be listed twice, as W-002.")

    mark = "May be listed twice: W-002"
    screens: List<Text> = ["/pairs", "/neighborhoods/{pluit}", "/owners/W-003", "/owners/W-001"]
    for screen in screens {
      expect marks_at(tab, screen).size == if screen == "/owners/W-001" { 2 } else { 1 }
      expect tab.texts(css(".suggested div:has(.deep) .twins")) == [mark]
    }

    expect tab.texts(css("hgroup .twins")) == [mark]
    expect marks_at(tab, "/owners/W-002") == ["May be listed twice: W-001"]
    for other in [sari, budi, invited("Rini", :researcher).0] {
      for screen in screens + ["/owners/W-002", "/owners"] {
        expect not other.open_tab(screen).screen().contains("listed twice")
      }
    }

    tab.click("Edit")
    tab.type("Address", "Jl. Pluit Raya 12, rear well")
    tab.click("Save")
    for screen in screens + ["/owners/W-002"] { expect marks_at(tab, screen).is_empty() }
    tab.visit("/pairs")
    tab.click("Confirm pair: Ani and Hotel")
    expect pairs_of(lead) == ["Ani + Hotel"]
  })
}

test "a pair stays when one of its wells is listed again, and a withdrawal still ends it"
    with test_tabs {
  play(() => {
    Study { lead, sari, budi, pluit } = start_study()
    (hotel, ani) = (recruit(sari, "Hotel", pluit, :deep), recruit(sari, "Ani", pluit, :shallow))
    lead.send(confirming(lead, ani, hotel))
    for place in [pluit, add_place(lead, "Ancol", 2)] {
      _ = list_owner(budi, "PT Bahari", place, :deep, address: "Jl. Hotel 1")
    }

    (tab, mark) = (lead.open_tab("/"), "May be listed twice: W-003")
    expect marks_at(tab, "/owners/W-001") == [mark, mark]
    expect marks_at(tab, "/owners/W-004").is_empty()
    expect marks_at(tab, "/neighborhoods/{pluit}") == [mark]
    expect marks_at(tab, "/pairs") == [mark]
    expect tab.texts(css("tbody td"))[2].contains(mark)
    tab.click("Download all")
    expect tab.downloads()[0].text().lines()[1..]
      == ["Pluit,North Jakarta,W-002,,W-001,,2027-03-01"]

    answer(sari, hotel, :withdrew)
    expect pairs_of(lead).is_empty() and card_of(sari, ani).standing is :waiting
  })
}

type Spelling = Int where 0 <= it < 3

// Each row is one address, in three spellings.
const spellings: [[Str; 3]; 2] = [
  ["Jl. Pluit Raya 12", "jl pluit raya, 12", "JL.PLUIT\u{a0}RAYA\u{200b} \u{ff11}2."],
  ["Jl. Pluit Raya 1-2", "jl pluit raya 1 - 2", "Jl, Pluit, Raya, 1-2"],
]

// An entry besides the two that the lead tries to pair.
data Extra { is_in_ancol: Bool, depth: Depth, is_next_door: Bool, spelling: Spelling, said: Said }

type Said = nothing_yet | yes | no | yes_and_then_no

fn Extra.is_same_well(self, other: Extra) -> Bool {
  (@is_in_ancol, @depth, @is_next_door) == (other.is_in_ancol, other.depth, other.is_next_door)
}

fn list_extra(study: Study, ancol: Str, extra: Extra) -> Text {
  address = spellings[Int(extra.is_next_door)][extra.spelling]
  place = if extra.is_in_ancol { ancol } else { study.pluit[..] }
  code = list_owner(study.budi, "Someone", place, extra.depth, address: address)
  if extra.said is :yes | :yes_and_then_no { answer(study.budi, code, :agreed) }
  if extra.said is :yes_and_then_no { answer(study.budi, code, :withdrew) }
  if extra.said is :no { answer(study.budi, code, :refused) }
  code
}

test "only the lead is shown twins, and a confirmation is refused for just those of its wells" (
  extras: [Extra; 4],
) {
  set_time_limit(5m)
  play(() => {
    study = start_study()
    ancol = add_place(study.lead, "Ancol", 0)
    chosen = Depth.all.map(depth => Extra {
      is_in_ancol: false,
      depth,
      is_next_door: false,
      spelling: 0,
      said: :yes,
    })

    book = chosen + extras
    codes = book.map(it => list_extra(study, ancol, it))
    asking = [Server.twins.list(), Server.twins.in_place(study.pluit), Server.twins.near(codes[0])]
    for i, code in codes {
      same = List.filled_by(book.size, j => j).filter(j => book[j].is_same_well(book[i]))
      for n, call in asking {
        is_shown = same.size > 1 and (n == 0 or not book[i].is_in_ancol)
        shown = study.lead.send(call).filter(it => it.codes.has(code)).flat_map(it => copy it.codes)
        expect shown == if is_shown { same.map(j => copy codes[j]) } else { [] }
      }
    }

    expect asking.all(call => study.budi.send(call).is_empty())
    reply = study.lead.post_call(confirming(study.lead, codes[0], codes[1]))
    is_twin = extras.map(extra => chosen.any(it => it.is_same_well(extra)))
    expect reply.status() == if is_twin.has(true) { 400 } else { 200 }
    expect codes[2..].map(code => reply.contains(code)) == is_twin
  })
}

test "the lead removes the extra entry, and the pair can then be confirmed" {
  play(() => {
    Study { lead, sari, budi, pluit } = start_study()
    (ani, hotel) = (recruit(sari, "Ani", pluit, :shallow), recruit(sari, "Hotel", pluit, :deep))
    from_old_screen = confirming(lead, ani, hotel)
    extra = list_owner(budi, "PT Bahari", pluit, :deep, address: "Jl. Hotel 1")
    expect lead.send(from_old_screen) fails e and e.message.contains(extra)
    lead.send(Server.owners.remove(Seen.of(card_of(lead, extra).well)))
    lead.send(from_old_screen)
  })
}

test "a twin's refusal goes with it, and the other entry needs no new yes" {
  play(() => {
    Study { lead, sari, budi, pluit } = start_study()
    (ani, hotel) = (recruit(sari, "Ani", pluit, :shallow), recruit(sari, "Hotel", pluit, :deep))
    extra = list_owner(budi, "Hotel", pluit, :deep)
    answer(budi, extra, :refused)
    expect lead.send(confirming(lead, ani, hotel)) fails e
      and e.message.starts_with("W-002 may be listed twice, as W-003.")
    lead.send(Server.owners.remove(Seen.of(card_of(lead, extra).well)))
    lead.send(confirming(lead, ani, hotel))
    expect history_of(lead, hotel) == ["Paired with W-001", "Agreed", "Listed"]
  })
}
