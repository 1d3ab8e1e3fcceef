import test_tabs { css }
import server/scenarios { anonymous }
import ./account { joined, signed_in }
import ./main { play }

with scenarios

test "a writer or a visitor can't start a story" {
  play(() => {
    starting = Server.moderation.start("The Key", 4)
    expect joined("ann").send(starting) fails e and e.kind is :forbidden
    expect anonymous().send(starting) fails e and e.kind is :signed_out
  })
}

test "a moderator starts a story, once its title and length make sense" with test_tabs {
  play(() => {
    tab = signed_in("admin").open_tab("/")
    tab.click("Start a story")
    tab.type("Title", " ")
    tab.type("Passages", "41")
    tab.click("Start")
    expect tab.is_visible("Enter a title of up to 80 characters.")
    expect tab.is_visible("Choose from 2 to 40 passages.")

    tab.type("Title", "The Key")
    tab.type("Passages", "6")
    tab.click("Start")
    expect tab.texts(css(".story-card h3")) == ["The Key"]
  })
}
