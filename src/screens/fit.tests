// Whatever people enter, the figures beside it stay in sight.
import test_tabs { css }
import server/scenarios { TestClient, anonymous, checkpoint }
import ../../share/closing { ClosingLine }
import ../../share/finding { Finding }
import ../../share/subtotals { Subtotal }
import ../corrections
import ../editions
import ../helpers/accounts { invited, mailed_code, signed_in }
import ../helpers/office {
  close_january, get_accepted, hand_in, january, mistake, reissue_january, revenue, short_payroll,
  usual_closing,
}
import ../helpers/statement { rename }
import ../main { play }
import ../months
import ../people
import ../reset

with scenarios, test_tabs

const paper_width = 720

test "a printed edition has its figures on the paper, beside a long name with no spaces" {
  play(() => {
    cleo = signed_in("Cleo")
    var entered = usual_closing(january)
    entered.lines[revenue].name =
      "4000_Revenue_from_goods_and_services_delivered_to_affiliated_companies_abroad"
    _ = cleo.send(Server.months.record(entered))
    if each(false, true) { rename(cleo, revenue, entered.lines[revenue].name, word(80)) }
    get_accepted(invited("Bo"), cleo, mistake(revenue, 1_500))
    reissue_january(cleo)

    tab = cleo.open_tab("/months/2027-01/editions/2")
    tab.resize(paper_width, 1_000)
    tab.set_printing(true)
    figure = tab.bounding_box(css(".restated"))
    expect figure.x + figure.width <= F64(paper_width)
  })
}

test "the Drift heading is over the middle of its gauge" {
  play(() => {
    cleo = close_january()
    get_accepted(invited("Bo"), cleo, mistake(revenue, 100))
    tab = cleo.open_tab(each("/", "/months/2027-01"))
    tab.resize(each(1_000, 1_280), 800)
    heading = tab.bounding_box(css("th span", text: "Drift"))
    gauge = tab.bounding_box(css("tr[aria-rowindex='2'] .gauge"))
    expect (heading.x + heading.width / 2.0 - (gauge.x + gauge.width / 2.0)).abs() < 4.0
  })
}

fn word(size: Int) -> Text { "m".repeat(size) }

// Makes each kind of text one word, as long as it may be. Returns the controller.
fn enter_longest_words() -> TestClient {
  (cleo, since) = (signed_in("Cleo"), checkpoint())
  cleo.send(Server.people.invite(word(100), "dev@example.com", :controller))
  cleo.send(Server.people.invite("w{word(99)}", "bo@example.com", :bookkeeper))
  for name in ["dev", "bo"] {
    anonymous().send(Server.reset.set_password(mailed_code(name, since), "a-password"))
  }

  (dev, bo) = (signed_in("dev"), signed_in("bo"))
  var entered = usual_closing(january)
  entered.lines[revenue].name = word(80)
  entered.lines.push(ClosingLine { id: 2, name: "w{word(79)}", total: 30_000, tolerance: 0 })
  _ = dev.send(Server.months.record(entered))
  dev.send(
    Server.months.set_subtotals(
      january,
      [],
      [Subtotal { line: 2, added: [revenue], subtracted: [short_payroll] }],
    )
  )
  found = Finding { ..mistake(revenue, 1_500), reason: word(1_000), reference: word(60) }
  get_accepted(bo, dev, found)
  dev.send(Server.editions.reissue(dev.send(Server.editions.preview(january)).basis, word(1_000)))
  get_accepted(bo, dev, found)
  dev.send(Server.corrections.send_back(hand_in(bo, found), word(1_000)))
  _ = hand_in(bo, found)
  rename(dev, revenue, word(80), "n{word(79)}")
  dev
}

const addresses: [Str] = [
  "/", "/desk", "/people", "/record", "/corrections", "/corrections/3", "/months/2027-01",
  "/months/2027-01?tab=editions", "/months/2027-01?tab=history", "/months/2027-01/lines/0",
  "/months/2027-01/reissue", "/months/2027-01/editions/2", "/months/2027-01/lines/2",
  "/months/2027-01/subtotals",
]

test "the longest words push no screen or table past the edge of a phone, a tablet or a desktop" {
  set_time_limit(5m)
  play(() => {
    (tab, width) = (enter_longest_words().open_tab("/"), each(390, 820, 1_280))
    tab.resize(width, 800)
    too_wide = addresses.filter(address => {
      tab.visit(address)
      tab.overflows_horizontally(css("html, :has(> table)"))
    })

    expect too_wide == []
  })
}
