import calls { Edit }
import server/scenarios
import ./corrections
import ./helpers/accounts { invited }
import ./helpers/office {
  at_revision, close_january, hand_in, january, mistake, revenue, usual_closing,
}
import ./main { play }
import ./months
import ./records { CorrectionStep }

type MonthsBack = Int where 0 <= it <= 2

fn month_at(back: MonthsBack) -> YearMonth { january.plus_months(-back) else never }

fn steps_in(happenings: [Happening]) -> List<(YearMonth, CorrectionStep)> {
  happenings.filter_map(it => if it.deed is :correction(taken) { (it.month, taken) } else { none })
}

test "every history is oldest first, wherever a correction goes" (
  start: MonthsBack,
  stops: List<MonthsBack>,
) with scenarios {
  set_time_limit(5m)
  play(() => {
    (cleo, bo) = (close_january(), invited("Bo"))
    for back in 1..=2 {
      _ = cleo.send(Server.months.record(usual_closing(month_at(back))))
    }

    var finding = mistake(revenue, 1, month_at(start))
    number = hand_in(bo, finding).value.number
    var taken: List<(YearMonth, CorrectionStep)> = [
      (finding.month, CorrectionStep { number, step: :handed_in, finding }),
    ]
    for i, back in stops {
      was = replace(edit finding, mistake(revenue, finding.amount + 1, month_at(back)))
      _ = bo.send(Server.corrections.revise(at_revision(number, i + 1), Edit.of(was, finding)))
      if was.month != finding.month {
        taken.push((was.month, CorrectionStep { number, step: :moved, finding }))
      }

      taken.push((finding.month, CorrectionStep { number, step: :revised, finding }))
    }

    cleo.send(Server.corrections.accept(at_revision(number, stops.size + 1)))
    taken.push((finding.month, CorrectionStep { number, step: :accepted, finding }))

    expect steps_in(bo.send(Server.history.of_correction(number))) == taken
    for back in 0..=2 {
      month = month_at(back)
      expect steps_in(bo.send(Server.history.of_month(month))) == taken.filter(it => it.0 == month)
    }
  })
}
