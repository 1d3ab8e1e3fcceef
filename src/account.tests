import test_tabs { css, open_tab }
import server/scenarios { anonymous, checkpoint }
import ./main { play }
import ./helpers/accounts { joined, mailed_code, post_join, sign_in_by_form, signed_in }

test "signing in takes the right password, which its owner can change" with scenarios, test_tabs {
  play(() => {
    (_, tab) = (joined("ann"), open_tab("/"))
    sign_in_by_form(tab, "ann", "a-wrong-one")
    expect tab.is_visible("Those details don't match an account.")
    sign_in_by_form(tab, "ann", "a-password")
    tab.visit("/account")
    tab.type("Current password", "a-password")
    tab.type("New password", "another-password")
    tab.click("Change password")
    expect tab.is_visible("Your password has been changed.")
  })
}

test "nobody joins without the code that was mailed to their address" with scenarios {
  play(() => {
    since = checkpoint()
    _ = post_join("ann", none)
    code = if anyone_may_join { mailed_code("ann", since) } else { "" }
    refusal = if anyone_may_join { "That code is wrong" } else { "You need an invitation" }
    expect post_join("bo", code).contains(refusal)
    expect anonymous().send(Server.account.sign_in("bo@example.com", "a-password")) fails _
  })
}

type Naming = joining | inviting | renaming

test "a pen name has to show and be one line, wherever it's given" with scenarios, test_tabs {
  play(() => {
    (tab, field, button) = match each(Naming.joining, :inviting, :renaming) {
      :joining => {
        visitor = open_tab("/")
        visitor.click("Create an account")
        visitor.type("Email", "ann@example.com")
        visitor.type("Password", "a-password")
        (visitor, "Name", "Join")
      }
      :inviting => {
        office = signed_in("admin").open_tab("/people")
        office.type("Their email", "ann@example.com")
        (office, "Their name", "Invite")
      }
      :renaming => (joined("ann").open_tab("/account"), "Pen name", "Change name")
    }

    for (name, problem) in [
      ("\u{AD}", "A name needs at least one character that shows."),
      ("a\tb", "A name can't have tabs, line breaks or other control characters."),
    ] {
      tab.type(field, name)
      tab.click(button)
      expect tab.texts(css("label + .field-error, fieldset[name=pen_name] > .field-error"))
        == [problem]
      expect tab.is_focused(field) and tab.value(field) == name
    }
  })
}

test "a pen name has 1 to 100 characters, and can't be all spaces" with scenarios, test_tabs {
  play(() => {
    ann = joined("Ann")
    tab = ann.open_tab("/account")
    for name in ["a".repeat(101), " ".repeat(3)] {
      tab.type("Pen name", name)
      tab.click("Change name")
      expect tab.texts(css(".field-error")) == ["Enter a name of up to 100 characters."]
      expect ann.send(Server.account.my_name()) == "Ann"
    }

    tab.type("Pen name", "a".repeat(100))
    tab.click("Change name")
    expect tab.is_visible("Your pen name has been changed.")
    expect ann.send(Server.account.my_name()) == "a".repeat(100)
  })
}
