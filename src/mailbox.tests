import test_tabs { open_tab }
import server/scenarios { anonymous }
import ./account { join_by_form, joined, signed_in, try_joining }
import ./main { play }
import ./people { id_of, invited }

const taken = "That mailbox already has an account."

test "a tag runs from the first + up to the @, and dots still count" {
  expect mailbox_of(each("ann@a.com", "ANN+two@A.com", "ann+@a.com", "ann+1+2@a.com"))
    == "ann@a.com"
  expect mailbox_of("É.mile+x@a.com") == "é.mile@a.com"
}

test "a tag doesn't give a second account, unless an admin invites it" with scenarios {
  play(() => {
    (_, admin) = (joined("Ann"), signed_in("admin"))
    expect try_joining("Annie", "ANN+two@example.com") == taken
    admin.send(Server.people.set_disabled(id_of(admin, "Ann"), true))
    expect try_joining("Annie", "ANN+two@example.com") == taken
    expect admin.send(Server.people.list()).size == 2

    expect try_joining("Anna", "anna@example.com") == "joined"
    expect try_joining("Annie", "ann+two@example.org") == "joined"
    expect invited("ann+two").0.send(Server.account.me()).name == "ann+two"
  })
}

test "an address with a tag holds its mailbox too" with scenarios {
  play(() => {
    _ = joined("bo+x")
    expect try_joining("Bo", each("bo@example.com", "bo+y@example.com")) == taken
  })
}

test "an invitation holds its mailbox until it's withdrawn" with scenarios {
  play(() => {
    admin = signed_in("admin")
    admin.send(Server.people.invite("Di", "Di+work@Example.com", :tester))
    expect try_joining("Diana", "di@example.com") == taken
    admin.send(Server.people.withdraw(admin.send(Server.people.list())[1].id))
    expect try_joining("Diana", "di@example.com") == "joined"
  })
}

test "a joiner hears that a mailbox is taken only with the right code" with scenarios, test_tabs {
  play(() => {
    (_, tab) = (joined("Ann"), open_tab("/"))
    guessing = Server.account.join("Annie", "ann+two@example.com", "a-password", "a-wrong-one")
    expect anonymous().send(guessing) fails e and e.message.starts_with("That code is wrong")
    join_by_form(tab, "ann+two")
    expect tab.is_visible(taken)
  })
}
