import test_tabs { open_tab }
import server/scenarios { anonymous, checkpoint, kill, start, wait }
import ../account { ask_to_join, join_by_form, joined, mailed_code, sign_in_by_form, signed_in }
import ../main { play }
import ../people { new_host }
import ../reset

const advice = "You need an invitation to join. Ask an admin for one."

test "an admin chooses who may join, and visitors are told" with scenarios, test_tabs {
  play(() => {
    office = signed_in("admin").open_tab("/people")
    expect office.attribute("Anyone can join", "aria-pressed") == "true"
    office.click("Invitation only")
    expect office.attribute("Invitation only", "aria-pressed") == "true"
    expect office.attribute("Anyone can join", "aria-pressed") == "false"

    tab = open_tab("/", browser: "visitor")
    expect tab.is_visible(advice) and not tab.is_visible("Create an account")
    office.click("Anyone can join")
    tab.reload()
    expect not tab.is_visible(advice)
    join_by_form(tab, "Cy")
    expect tab.is_visible("Sign out")
  })
}

test "an earlier code is refused until an admin lets anyone join again" with scenarios {
  play(() => {
    (admin, hal, code) = (signed_in("admin"), new_host("Hal"), ask_to_join("Cy", "cy@example.com"))
    with_code = Server.account.join("Cy", "cy@example.com", "a-password", code)
    admin.send(Server.people.set_joining(:by_invitation))
    expect anonymous().send(with_code) fails e and e.message == advice
    kill()
    start([])
    expect hal.send(Server.people.set_joining(:open)) fails e and e.kind is :forbidden
    expect anonymous().send(with_code) fails e and e.message == advice
    expect admin.send(Server.people.list()).map(it => copy it.name) == ["Admin", "Hal"]

    admin.send(Server.people.set_joining(:open))
    anonymous().send(with_code)
    expect signed_in("Cy").send(Server.account.me()).name == "Cy"
  })
}

test "a form that was already open is refused, and no code is mailed" with scenarios, test_tabs {
  play(() => {
    (tab, since) = (open_tab("/"), checkpoint())
    tab.click("Create an account")
    tab.type("Email", "cy@example.com")
    tab.type("Name", "Cy")
    tab.type("Password", "a-password")
    signed_in("admin").send(Server.people.set_joining(:by_invitation))
    tab.click("Join")
    wait(1m)
    expect tab.is_visible(advice) and since.outgoing_calls("MAIL").is_empty()
    tab.click("Back")
    expect tab.is_visible("Sign in")
  })
}

test "by invitation only, people are still invited, sign in and reset passwords"
    with scenarios, test_tabs {
  play(() => {
    tab = joined("Ann").open_tab("/")
    signed_in("admin").send(Server.people.set_joining(:by_invitation))
    expect new_host("Hal").send(Server.account.me()).may_host

    // The reset ends the session in her tab, which then asks her to sign in again.
    since = checkpoint()
    anonymous().send(Server.reset.send_link("ann@example.com"))
    anonymous().send(Server.reset.set_password(mailed_code("Ann", since), "another-password"))
    wait(2m)
    expect tab.is_visible("Your session has ended.")
    expect tab.is_visible(advice)
    sign_in_by_form(tab, "Ann", "another-password")
    expect tab.is_visible("This week") and not tab.is_visible("Your session has ended.")
  })
}
