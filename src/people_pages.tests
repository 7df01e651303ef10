// A coordinator goes by people's names and addresses, so the screens have to show them whole.
import test_tabs { BrowserTab, css }
import server/scenarios { anonymous, checkpoint }
import ../share/examples { seeing }
import ./account { code_sent_to, signed_in }
import ./main { play }
import ./patterns
import ./people { invited }

with scenarios, test_tabs

fn join_as(name: Str, email: Str) {
  since = checkpoint()
  _ = anonymous().post_call(Server.account.join(name, email, "a-password", none))
  anonymous().send(Server.account.join(name, email, "a-password", code_sent_to(email, since)))
}

fn people_at(width: Int) -> BrowserTab {
  tab = signed_in("admin").open_tab("/people")
  tab.resize(width, 800)
  tab
}

test "on a phone, two newcomers with one name are told apart by their whole addresses" {
  set_time_limit(120s)
  play(() => {
    emails: List<Text> = [
      "mary.walkingstick@example.com",
      "mary.walkingstick@example.net",
      "{"m".repeat(59)}@walkingstick.example",
    ]

    for email in emails { join_as("Mary Walkingstick", email) }
    tab = people_at(390)
    expect tab.texts(css(".list small")).sorted() == emails and emails[2].size == 80
    expect not tab.overflows_horizontally(css("html, .list, .list *"))
  })
}

// Nothing in a list is shortened, and nothing of it is beyond the window's edge.
fn shows_lists_whole(tab: BrowserTab, width: Int) -> Bool {
  boxes = tab.bounding_boxes(css(".list :is(div, small, button)"))
  not boxes.is_empty()
    and boxes.all(box => 0 <= box.x and box.x + box.width <= F64(width))
    and not tab.overflows_horizontally(css("main, .list, .list *"))
}

test "no list cuts off a name or an address, however long it is and however narrow the screen" {
  set_time_limit(120s)
  play(() => {
    longest_address = "{"w".repeat(64)}@{"{"w".repeat(60)}.".repeat(3)}org"
    join_as("W".repeat(100), longest_address)
    join_as("Mary Walkingstick ".repeat(5), "mary@example.com")
    _ = invited("W".repeat(60), :apprentice).0.send(Server.patterns.add(seeing()))
    for width in [320, 390, 800, 1280] {
      tab = people_at(width)
      expect shows_lists_whole(tab, width)
      tab.visit("/patterns")
      tab.click("Rename a topic")
      tab.type("Topic", "Animals")
      tab.type("New name", "Pets")
      tab.click("Continue")
      expect shows_lists_whole(tab, width)
      tab.close()
    }
  })
}
