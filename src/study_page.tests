import server/scenarios { anonymous }
import ./account { joined, signed_in }
import ./lab { leaves }
import ./main { play }
import ./studies

test "to a stranger, and even to an admin, a study doesn't exist" with scenarios {
  play(() => {
    id = joined("hal").send(Server.studies.create(leaves()))
    for outsider in [joined("mal"), signed_in("admin")] {
      expect outsider.send(Server.study_page.open(id)) fails e and e.kind is :not_found
    }

    expect anonymous().send(Server.study_page.open(id)) fails e and e.kind is :signed_out
  })
}
