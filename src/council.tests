import test_tabs { css, open_tab }
import server/scenarios
import ./account { signed_in }
import ./main { play }
import ./people { invited }

with scenarios

test "the council is the members, without administrators or those who have left" with test_tabs {
  play(() => {
    (_, (_, bo_id), (_, cy_id)) = (invited("ann"), invited("bo"), invited("cy"))
    admin = signed_in("admin")
    admin.send(Server.people.set_disabled(bo_id, true))
    admin.send(Server.people.set_role(cy_id, :admin))
    expect open_tab("/council").texts(css(".member")) == ["ann"]

    admin.send(Server.people.set_disabled(bo_id, false))
    admin.send(Server.people.set_role(cy_id, :member))
    expect open_tab("/council").texts(css(".member")) == ["ann", "bo", "cy"]
  })
}
