// No two accounts get names that read the same.
import calls
import test_tabs { open_tab }
import server/scenarios { checkpoint, start }
import ./account { joined, mailed_code, signed_in, try_joining }
import ./main { play }
import ./people { id_of }
import ./state { State }
import ./steps { rename }

const taken = "That name is taken."

test "nobody joins, is invited or is renamed under a name like another's" with scenarios {
  play(() => {
    (ann, bo, admin) = (joined("Ann"), joined("Bo"), signed_in("admin"))
    rename(ann, "Ann Lee")
    if each(false, true) {
      admin.send(Server.people.set_disabled(id_of(admin, "Ann"), true))
    }

    name = each("Ann Lee", "ann  LEE", "Ann\u{a0}Lee", " A\u{200b}nn Lee", "admin")
    expect rename(bo, name) fails e and e.message == taken
    expect try_joining(name, "cy@example.com") == taken
    expect admin.send(Server.people.invite(name, "di@example.com", :tester)) fails e
      and e.message == taken
    expect admin.send(Server.people.list()).map(it => copy it.name) == ["Admin", "Ann Lee", "Bo"]
  })
}

test "a character that isn't drawn doesn't make a new name" with scenarios {
  play(() => {
    (bo, admin) = (joined("Bo"), signed_in("admin"))
    _ = joined("Hue")
    rename(joined("Ann"), "Ann Lee")
    name = each("Hue\u{fffc}", "Hue\u{fff9}", "Hue\u{2800}", "Ann\u{2800}Lee")
    expect rename(bo, name) fails e and e.message == taken
    expect try_joining(name, "cy@example.com") == taken
    expect admin.send(Server.people.invite(name, "di@example.com", :tester)) fails e
      and e.message == taken
    rename(bo, "Hugh")
  })
}

test "someone can respell their own name, and it's free once they leave it" with scenarios {
  play(() => {
    (ann, bo) = (joined("Ann"), joined("Bo"))
    for name in ["Ann Lee", "ANN LEE", "ANN LEE", "Annie"] { rename(ann, name) }
    rename(bo, "Ann Lee")
  })
}

test "the longest names are told apart by their last character" with scenarios {
  play(() => {
    // This note is three characters of four bytes once it's normalized.
    (ann, bo, most) = (joined("Ann"), joined("Bo"), "\u{1d160}".repeat(99))
    rename(ann, "{most}a")
    rename(bo, "{most}b")
    expect rename(bo, "{most}A") fails e and e.message == taken
  })
}

test "an invitation can be sent again, and holds its name until it's withdrawn" with scenarios {
  play(() => {
    (admin, bo) = (signed_in("admin"), joined("Bo"))
    var links = Set<Text>()
    for _ in 0..2 {
      since = checkpoint()
      admin.send(Server.people.invite("Di", "di@example.com", :tester))
      expect links.add(mailed_code("Di", since))
    }

    expect rename(bo, "Di") fails e and e.message == taken
    admin.send(Server.people.withdraw(id_of(admin, "Di")))
    rename(bo, "Di")
  })
}

test "a joiner hears that a name is taken only with the right code, and picks another"
    with scenarios, test_tabs {
  play(() => {
    (tab, since) = (open_tab("/"), checkpoint())
    tab.click("Create an account")
    tab.type("Email", "cy@example.com")
    tab.type("Name", "Admin")
    tab.type("Password", "a-password")
    tab.click("Join")
    expect not tab.is_visible(taken)
    tab.type("Code", "a-wrong-one")
    tab.click("Join")
    expect tab.screen().contains("That code is wrong") and not tab.is_visible(taken)
    tab.type("Code", mailed_code("Cy", since))
    tab.click("Join")
    expect tab.is_visible(taken)
    tab.type("Name", "Cy")
    tab.click("Join")
    expect tab.is_visible("Sign out")
  })
}

test "the forms for renaming and inviting say that a name is taken" with scenarios, test_tabs {
  play(() => {
    (_, tab) = (joined("Ann"), signed_in("admin").open_tab("/account"))
    tab.type("The name that others see", "ANN")
    tab.click("Change name")
    expect tab.is_visible(taken)
    tab.visit("/people")
    tab.type("Their name", "ANN")
    tab.type("Their email", "di@example.com")
    tab.click("Invite")
    expect tab.is_visible(taken)
  })
}

test "accounts that already shared a name keep it, but can't respell it or get it back" {
  var db = State {}
  db.names.put("first", "Ann")
  db.names.put("second", "ann")
  account.set_name(edit db, "second", "ann")
  expect account.set_name(edit db, "second", "Ann") fails e
    and e.public_message() == "name: {taken}"
  account.set_name(edit db, "second", "Annie")
  expect account.set_name(edit db, "second", "ann") fails e
    and e.public_message() == "name: {taken}"
}

test "an admin who is added at start-up gets the first free name" with scenarios {
  play(() => {
    rename(joined("Ann"), "ADMIN\u{a0}3")
    signed_in("admin").send(Server.people.set_joining(each(:open, :by_invitation)))
    for name in ["second", "third"] { start(["ADMIN_EMAIL={name}@example.com"]) }
    rename(signed_in("admin"), "Grace")
    start(["ADMIN_EMAIL=fourth@example.com"])
    expect signed_in("admin").send(Server.people.list()).map(it => copy it.name)
      == ["Grace", "ADMIN\u{a0}3", "Admin 2", "Admin 4", "Admin"]
  })
}
