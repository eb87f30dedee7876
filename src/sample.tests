import test_tabs { css }
import server/scenarios { kill, start, wait }
import ./account { signed_in }
import ./cast
import ./main
import ./months

with scenarios

test "the head loads the sample school, and its people can sign in" with test_tabs {
  main.play(() => {
    tab = signed_in("admin").open_tab("/school")
    tab.type("A password for the sample people", "a-password")
    tab.click("Load the sample school")
    wait(1m)
    expect tab.is_visible("Larch Hill Elementary (a sample)") and tab.count(css(".entry")) == 8
    expect tab.texts(css(".stamp")) == ["7 h still owed", "7 h still owed"]
    expect signed_in("dana").open_tab("/").is_visible("You have 2 offers to answer")
  })
}

test "the sample has two days owed whenever it's loaded, even if the server restarts" {
  main.play(() => {
    wait(each(0h, 10h, 106h, 130h))
    head = signed_in("admin")
    head.send(Server.sample.load("America/New_York", "a-password"))
    kill()
    start([])
    wait(1m)
    statements = head.send(Server.months.statements(none)).statements
    expect statements.map(it => (it.totals.owed, it.totals.overlap))
      == [(420, 0), (420, 210), (0, 0), (0, 0)]
  })
}

test "the sample can't be loaded into a real book, or by the office" {
  main.play(() => {
    all = cast.open_school()
    loading = Server.sample.load("UTC", "a-password")
    expect all.olga.send(loading) fails e and e.kind is :forbidden
    expect all.hal.send(loading) fails e and e.message == "Someone has already opened the book."
  })
}
