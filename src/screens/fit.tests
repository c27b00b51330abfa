// Whatever people enter, the figures beside it stay in sight.
import test_tabs { css }
import server/scenarios
import ../account { signed_in }
import ../main { play }
import ../months
import ../office { get_accepted, january, mistake, reissue_january, revenue, usual_closing }
import ../people { invited }

with scenarios, test_tabs

const paper_width = 720

test "a printed edition has its figures on the paper, beside a long name with no spaces" {
  play(() => {
    cleo = signed_in("Cleo")
    var entered = usual_closing(january)
    entered.lines[revenue].name =
      "4000_Revenue_from_goods_and_services_delivered_to_affiliated_companies_abroad"
    _ = cleo.send(Server.months.record(entered))
    get_accepted(invited("Bo"), cleo, mistake(revenue, 1_500))
    reissue_january(cleo)

    tab = cleo.open_tab("/months/2027-01/editions/2")
    tab.resize(paper_width, 1_000)
    tab.set_printing(true)
    figure = tab.bounding_box(css(".restated"))
    expect figure.x + figure.width <= F64(paper_width)
  })
}
