import test_tabs { css, open_tab }
import server/scenarios { anonymous, checkpoint }
import ./helpers/accounts { invited, sign_in_by_form, signed_in }
import ./main { play }
import ./people

test "signing in takes the right password, which its owner can change" with scenarios, test_tabs {
  play(() => {
    (_, tab) = (invited("ann"), open_tab("/"))
    sign_in_by_form(tab, "ann", "a-wrong-one")
    expect tab.is_visible("Those details don't match an account.")
    sign_in_by_form(tab, "ann", "a-password")
    tab.visit("/account")
    tab.type("Current password", "a-password")
    tab.type("New password", "another-password")
    tab.click("Change password")
    expect tab.is_visible("Your password has been changed.")
  })
}

test "a visitor can only sign in, and a request to join is refused" with scenarios, test_tabs {
  play(() => {
    since = checkpoint()
    expect open_tab("/").texts(css("button, a")) == ["Sign in", "Forgot your password?"]
    codes: List<Text?> = [none, "", "k7qm-2x9d-ht4b"]
    for code in codes {
      reply = anonymous().post_call(Server.account.join("bo", "bo@example.com", "a-password", code))
      expect reply.status() == 403 and reply.contains("You need an invitation to join.")
    }

    expect anonymous().send(Server.account.sign_in("bo@example.com", "a-password")) fails _
    scenarios.wait(20s)  // Any mail would have gone by then.
    expect since.outgoing_calls("MAIL").is_empty()
    expect signed_in("admin").send(Server.people.list()).map(it => copy it.name) == ["Manager"]
  })
}

test "the first manager gives herself a name" with scenarios, test_tabs {
  play(() => {
    tab = signed_in("admin").open_tab("/account")
    tab.type("Your name", "Meg Urry")
    tab.click("Change name")
    expect signed_in("admin").send(Server.account.me()).name == "Meg Urry"
  })
}
