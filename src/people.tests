import test_tabs { css }
import server/scenarios { TestClient, anonymous, checkpoint }
import ../share/job { Job }
import ./account { mailed_code, signed_in }
import ./main { play }
import ./people
import ./reset

// Returns someone whom the admin has invited, and their account's id.
pub fn invited(name: Str, jobs: List<Job> = []) -> (TestClient, Text) {
  (admin, since) = (signed_in("admin"), checkpoint())
  admin.send(Server.people.invite(name, "{name.lower_ascii()}@example.com", jobs))
  anonymous().send(Server.reset.set_password(mailed_code(name, since), "a-password"))
  (signed_in(name), id_of(admin, name))
}

fn id_of(staff: TestClient, name: Str) -> Text {
  everyone = staff.send(Server.people.list())
  copy (everyone.first_where(it => it.email == "{name.lower_ascii()}@example.com")
    else panic("not listed")).id
}

test "an admin invites someone, changes their jobs, and disables them" with scenarios, test_tabs {
  play(() => {
    (office, since) = (signed_in("admin").open_tab("/"), checkpoint())
    office.click("Set up your team")
    office.click("Invite someone")
    office.type("Their name", "ann")
    office.type("Their email", "ann@example.com")
    office.click("Invite as buyer")
    office.click("Invite as clerk")
    office.click("Invite")
    anonymous().send(Server.reset.set_password(mailed_code("ann", since), "a-password"))

    ann = signed_in("ann")
    expect ann.send(Server.account.profile()).jobs == [:buyer, :clerk]
    office.click("ann: Buyer")
    office.click("ann: Warehouse")
    expect ann.send(Server.account.profile()).jobs == [:warehouse, :clerk]

    office.click("Manage ann")
    office.click("Make an admin")
    expect ann.send(Server.people.list()).size == 2
    office.click("Manage ann")
    office.click("Remove as admin")
    expect ann.send(Server.people.list()) fails e and e.kind is :forbidden
    office.click("Manage ann")
    office.click("Disable account")
    expect ann.send(Server.account.profile()) fails e and e.kind is :signed_out
    expect office.texts(css("td .badge")) == ["Active", "Admin", "Disabled"]
  })
}

test "only an admin can invite someone, give out a job or change an account" with scenarios {
  play(() => {
    ((ann, ann_id), (_, bo_id)) = (invited("ann", [:clerk]), invited("bo"))
    for call in [
      Server.people.invite("cy", "cy@example.com", [:buyer]),
      Server.people.set_job(ann_id, :buyer, true),
      Server.people.set_role(ann_id, :admin),
      Server.people.set_disabled(bo_id, true),
    ] {
      expect ann.send(call) fails e and e.kind is :forbidden
    }
  })
}

test "an admin can disable another, even the first, but not themselves" with scenarios {
  play(() => {
    ((ann, ann_id), first) = (invited("ann"), signed_in("admin"))
    first.send(Server.people.set_role(ann_id, :admin))
    ann.send(Server.people.set_disabled(id_of(ann, "admin"), true))
    expect first.send(Server.people.list()) fails e and e.kind is :signed_out
    expect ann.send(Server.people.set_disabled(ann_id, true)) fails e and e.kind is :forbidden
  })
}
