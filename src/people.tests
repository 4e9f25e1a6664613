import test_tabs { css, open_tab }
import server/scenarios { TestClient, anonymous, checkpoint }
import ./account { email_of, joined, mailed_code, sign_in_by_form, signed_in }
import ./drafts
import ./main { play }
import ./people
import ./reset
import ./roles { Role }

// Returns someone whom the admin has invited, and their account's id.
pub fn invited(name: Str, role: Role = :tester) -> (TestClient, Text) {
  (admin, since) = (signed_in("admin"), checkpoint())
  admin.send(Server.people.invite(name, email_of(name), role))
  anonymous().send(Server.reset.set_password(mailed_code(name, since), "a-password"))
  (signed_in(name), id_of(admin, name))
}

pub fn new_host(name: Str) -> TestClient { invited(name, :host).0 }

pub fn id_of(staff: TestClient, name: Str) -> Text {
  everyone = staff.send(Server.people.list())
  copy (everyone.first_where(it => it.email.lower_ascii() == email_of(name))
    else panic("not listed")).id
}

test "an admin invites someone as a host, demotes them, and disables them"
    with scenarios, test_tabs {
  play(() => {
    (office, since) = (signed_in("admin").open_tab("/account"), checkpoint())
    office.click("People")
    office.type("Their name", "Ann")
    office.type("Their email", "ann@example.com")
    office.type("Their role", "host")
    office.click("Invite")
    anonymous().send(Server.reset.set_password(mailed_code("Ann", since), "a-password"))

    ann = signed_in("Ann")
    expect ann.send(Server.account.me()).may_host
    office.click("Make ann@example.com tester")
    expect ann.send(Server.drafts.create(:blank)) fails e and e.kind is :forbidden
    office.click("Disable ann@example.com")
    expect ann.send(Server.account.me()) fails e and e.kind is :signed_out
  })
}

test "someone who is disabled is told so, and signs in once they're enabled"
    with scenarios, test_tabs {
  play(() => {
    (_, office) = (joined("Ann"), signed_in("admin").open_tab("/people"))
    office.click("Disable ann@example.com")
    tab = open_tab("/", browser: "visitor")
    sign_in_by_form(tab, "Ann", "a-password")
    expect tab.is_visible("That account has been disabled.")
    office.click("Enable ann@example.com")
    sign_in_by_form(tab, "Ann", "a-password")
    expect tab.is_visible("Sign out")
  })
}

test "only someone who hasn't accepted their invitation can be deleted" with scenarios, test_tabs {
  play(() => {
    (_, _, admin) = (joined("Ann"), invited("Bo"), signed_in("admin"))
    admin.send(Server.people.invite("Di", "di@example.com", :tester))
    office = admin.open_tab("/people")
    expect office.count(css("li button", text: "Delete")) == 1
    office.click("Delete di@example.com")
    expect office.count(css(".list li")) == 3 and not office.screen().contains("di@example.com")
  })
}

test "a host can't list people, invite them, give a role or disable a rival" with scenarios {
  play(() => {
    ((hal, hal_id), (_, bo_id)) = (invited("Hal", :host), invited("Bo"))
    inviting = Server.people.invite("Cy", "cy@example.com", :tester)
    expect hal.send(inviting) fails e and e.kind is :forbidden
    expect hal.send(Server.people.list()) fails e and e.kind is :forbidden
    expect hal.send(Server.people.set_role(hal_id, :admin)) fails e and e.kind is :forbidden
    expect hal.send(Server.people.set_disabled(bo_id, true)) fails e and e.kind is :forbidden
  })
}

test "an admin can disable another, even the first, but not themselves" with scenarios {
  play(() => {
    ((ann, ann_id), first) = (invited("Ann", :admin), signed_in("admin"))
    ann.send(Server.people.set_disabled(id_of(ann, "admin"), true))
    expect first.send(Server.people.list()) fails e and e.kind is :signed_out
    expect ann.send(Server.people.set_disabled(ann_id, true)) fails e and e.kind is :forbidden
  })
}
