// Follows README.md's example, press by press, in one browser.
import test_tabs { BrowserTab, css, open_tab, role }
import server/scenarios { checkpoint }
import ../share/examples { cat, dog, horse, seeing }
import ./account { mailed_code, sign_in_by_form }
import ./main { play }
import ./screens { open_all, reject, type_frame, type_word }

with scenarios, test_tabs

// Returns the address of their link.
fn invite(tab: BrowserTab, name: Str, their_role: Str) -> Text {
  since = checkpoint()
  tab.type("Their name", name)
  tab.type("Their email", "{name.lower_ascii()}@example.com")
  tab.type("Their role", their_role)
  tab.click("Invite")
  "/reset#{mailed_code(name, since)}"
}

fn accept(tab: BrowserTab, name: Str, link: Str) {
  tab.visit(link)
  tab.type("Password", "a-long-password")
  tab.click("Set password")
  tab.click("Sign in with it")
  sign_in_by_form(tab, name, "a-long-password")
}

test "README.md's example runs as shown" {
  set_time_limit(120s)
  play(() => {
    tab = open_tab("/")
    tab.click("Class sign-in")
    sign_in_by_form(tab, "admin", "a-password")
    tab.click(role(:link, "People"))
    anns_link = invite(tab, "Ann", "apprentice: writes patterns")
    ednas_link = invite(tab, "Edna", "elder: approves and rejects")

    accept(tab, "ann", anns_link)
    tab.click("New pattern")
    type_frame(tab, "Animals", seeing().frame)
    for i, word in [dog, cat, horse] { type_word(tab, 1, i + 1, word) }
    tab.click("Send to the elder")

    accept(tab, "edna", ednas_link)
    tab.click(css(".pattern-card"))
    tab.click("Class only: I see a cat.")
    reject(tab, "I see a horse.")
    _ = open_all(tab)

    tab.click("Sign out")
    expect tab.texts(css(".sentence-card .spelled p"))
      == ["ᎩᏟ ᏥᎪᏩᏘᎭ.", "gitli tsigowatiha.", "I see a dog."]

    tab.click("Class sign-in")
    sign_in_by_form(tab, "ann", "a-long-password")
    tab.click(role(:link, "Browse"))
    expect tab.texts(css(".sentence-card :is(.english, .standing)")).sorted()
      == ["Class only", "I see a cat.", "I see a dog."]
  })
}
