import test_tabs
import server/scenarios
import ./account { joined, signed_in }
import ./main { play }

test "a new hotel has no desks, and only a planner may look" with scenarios, test_tabs {
  play(() => {
    expect signed_in("admin").open_tab("/desks").is_visible("No desks yet")
    expect joined("ann").send(Server.desks.list()) fails e and e.kind is :forbidden
  })
}
