// "Playing a round" in README.md, step by step. test/readme.py tries the command that starts it.
import test_tabs { css, open_tab }
import server/scenarios { wait }
import ../account { join_by_form, sign_in_by_form }
import ../main { play }
import ./reading { rows, stats }

test "a newcomer plays a round to its results, as README.md says" with scenarios, test_tabs {
  play(() => {
    admin = open_tab("/")
    sign_in_by_form(admin, "admin", "a-password")
    admin.click("Hosting")
    admin.click("Start From scratch")
    expect admin.count(css(".alert.warning")) == 2
    admin.click("Open the round")
    admin.click("Open it")

    ann = open_tab("/", browser: "private")
    join_by_form(ann, "Ann")
    ann.click("Play round 1")
    ann.type("Score", "9")
    ann.click(css(".choices label", text: "Fail"))
    ann.click("Send this case")
    expect ann.is_visible("Caught! It exposed 2 copies, and you have 2 new bugs.")

    admin.click("Close the round")
    admin.click("Close it")
    wait(5s)
    expect stats(ann)[0] == "Won by | Ann | with 20 points"
    expect rows(ann, ".suite") == ["1 | 10 | Pass | #2"]
    ann.click("Bugs")
    expect ann.texts(css(".survivor h3"))
      == ["Rule 1 has Score “11 or more” instead of “10 or more”"]
    expect ann.count(css(".survivor .map")) == 1
  })
}
