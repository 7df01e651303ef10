// What a coordinator can read of people on a phone, where she goes by their addresses.
import test_tabs { BrowserTab, css }
import server/scenarios { anonymous, checkpoint }
import ./account { code_sent_to, signed_in }
import ./main { play }

with scenarios, test_tabs

fn join_as(name: Str, email: Str) {
  since = checkpoint()
  _ = anonymous().post_call(Server.account.join(name, email, "a-password", none))
  anonymous().send(Server.account.join(name, email, "a-password", code_sent_to(email, since)))
}

fn people_at(width: Int) -> BrowserTab {
  tab = signed_in("admin").open_tab("/people")
  tab.resize(width, 800)
  tab
}

test "on a phone, two newcomers with one name are told apart by their whole addresses" {
  set_time_limit(120s)
  play(() => {
    emails: List<Text> = [
      "mary.walkingstick@example.com",
      "mary.walkingstick@example.net",
      "{"m".repeat(59)}@walkingstick.example",
    ]

    for email in emails { join_as("Mary Walkingstick", email) }
    tab = people_at(390)
    expect tab.texts(css(".list small")).sorted() == emails and emails[2].size == 80
    expect not tab.overflows_horizontally(css("html, .list, .list *"))
  })
}
