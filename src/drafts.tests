import server/scenarios { anonymous }
import ./account { joined }
import ./main { play }
import ./people { new_host }

test "only a host can start a draft" with scenarios {
  play(() => {
    creating = Server.drafts.create(:parcels)
    expect not new_host("hal").send(creating).is_empty()
    expect joined("ann").send(creating) fails e and e.message.starts_with("Only hosts")
    expect anonymous().send(creating) fails e and e.kind is :signed_out
  })
}
