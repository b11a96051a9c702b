// A study that's under way, for tests of the figures and for taking pictures of the screens.
import time
import server/scenarios { TestClient }
import ../share/terms { Depth, Meters, Outcome }
import ./neighborhoods { Plan }
import ./owners { Details }
import ./scenes { Study, add_place, answer, confirming, start_study, visiting }
import ./visits { Visit }

data Owner { name: Text, depth: Depth, meters: Meters, outcomes: List<Outcome> }

fn Owner.new(name: Str, depth: Depth, meters: Meters, outcomes: List<Outcome>) -> Owner {
  Owner { name, depth, meters, outcomes }
}

fn list_all(worker: TestClient, place: Str, street: Str, listed: [Owner]) -> List<Text> {
  listed.map(owner => {
    code = worker.send(Server.owners.add(Details {
      owner: owner.name,
      neighborhood_id: place,
      depth: owner.depth,
      meters: owner.meters,
      address: "{street} No. {owner.meters}, RT 04/RW 07",
      phone: if owner.depth is :deep { "021-555-0{owner.meters}" } else { "" },
    }))

    for outcome in owner.outcomes { answer(worker, code, outcome) }
    code
  })
}

pub fn sample_study() -> Study {
  study = start_study()
  Study { lead, sari, budi, pluit } = study

  // Pluit needs 2 pairs. It has 1, and two shallow wells are waiting.
  in_pluit = list_all(sari, pluit, "Jl. Pluit Karang Ayu", [
    Owner("Ibu Siti Aminah", :shallow, 12, [:agreed]),
    Owner("Hotel Bahari Indah", :deep, 150, [:thinking, :agreed]),
    Owner("Pak Joko Susilo", :shallow, 18, [:agreed]),
    Owner("Masjid Nurul Bahri", :shallow, 24, [:agreed]),
    Owner("Pabrik Es Sumber Dingin", :deep, 180, []),
    Owner("Apartemen Teluk Mutiara", :deep, 210, [:not_home]),
    Owner("Ibu Mei Lan", :shallow, 9, []),
  ])
  lead.send(confirming(lead, in_pluit[0], in_pluit[1]))
  sari.send(visiting(sari, in_pluit[4], Visit {
    outcome: :thinking,
    return_on: time.Date.parse("2027-03-01"),
    note: "The manager wants to see the university's letter.",
  }))

  // Penjaringan needs 4. It has none, and 1 is ready to confirm.
  _ = list_all(sari, add_place(lead, "Penjaringan", 4), "Jl. Muara Baru", [
    Owner("Pak Haji Mansur", :shallow, 15, [:agreed]),
    Owner("PT Mina Samudra Cold Storage", :deep, 165, [:agreed]),
    Owner("Ibu Nurhayati", :shallow, 11, [:refused]),
    Owner("Rusun Muara Asri", :deep, 120, []),
  ])

  // Ancol needs 1, and has a spare as well.
  in_ancol = list_all(budi, add_place(lead, "Ancol", 1), "Jl. Lodan Raya", [
    Owner("Pak Wayan Sudarma", :shallow, 14, [:agreed]),
    Owner("Wisma Lodan", :deep, 140, [:agreed]),
    Owner("Ibu Dewi Lestari", :shallow, 16, [:agreed]),
    Owner("Binatu Bersih Jaya", :deep, 110, [:agreed]),
  ])
  for i in [0, 2] { lead.send(confirming(lead, in_ancol[i], in_ancol[i + 1])) }

  // Kapuk needs 3. It has none, and a deep well is waiting.
  kapuk = lead.send(Server.neighborhoods.add(Plan { name: "Kapuk", city: :west, pairs_needed: 3 }))
  _ = list_all(budi, kapuk, "Jl. Kapuk Raya", [
    Owner("CV Tekstil Makmur", :deep, 130, [:agreed]),
    Owner("Pak Agus Salim", :shallow, 20, [:agreed, :withdrew]),
  ])

  study
}
