import server/scenarios { TestClient, anonymous }
import ./account { joined, signed_in }
import ./main { play }
import ./studies { leaves }

pub fn desk_of(client: TestClient, id: Str) -> Desk {
  :desk(shown) = client.send(Server.study_page.open(id)).content else panic("they have no desk")
  shown
}

pub fn sheet_of(client: TestClient, id: Str) -> Sheet {
  :sheet(shown) = client.send(Server.study_page.open(id)).content else panic("they have no sheet")
  shown
}

pub fn results_of(client: TestClient, id: Str) -> Results {
  :results(shown) = client.send(Server.study_page.open(id)).content else panic("it's still open")
  shown
}

test "to a stranger, and even to an admin, a study doesn't exist" with scenarios {
  play(() => {
    id = joined("hal").send(Server.studies.create(leaves()))
    for outsider in [joined("mal"), signed_in("admin")] {
      expect outsider.send(Server.study_page.open(id)) fails e and e.kind is :not_found
    }

    expect anonymous().send(Server.study_page.open(id)) fails e and e.kind is :signed_out
  })
}
