// Figures that are typed, and not yet sent when the measures change.
import test_tabs { BrowserTab, css }
import server/scenarios { wait }
import ../share/measure { Definition, Ratio, counted_occupancy }
import ./main { play }
import ./scenes { League, league_on }

with scenarios, test_tabs

const pounds = Definition { name: "Revenue", unit: "£", precision: :whole, highest: 100_000 }
const euros = Definition { ..pounds, unit: "€" }

fn is_refused(tab: BrowserTab) -> Bool {
  tab.click("Send for approval")
  tab.count(css(".form-error, .field-error")) > 0
}

fn figures_in_review(league: League) -> List<Text> {
  sent = league.desk().hotels.first_where(it => it.name == "Abbey")?.submission else return []
  sent.measures.filter_map(it => it.definition.show(try sent.figures.get(it.id)))
}

type Return = back | link | reload | two_reloads

test "pounds aren't sent as euros at the first press, however their manager comes back" {
  play(() => {
    league = league_on([pounds])
    (tab, way) = (league.ann.client.open_tab("/figures"), each(Return.all))
    tab.type("Revenue", "5200")
    if way is :back | :link { tab.click("Table") }
    league.redefine(euros)
    wait(each(0s, 2s))
    match way {
      :back => tab.back()
      :link => tab.click("Figures")
      :reload => tab.reload()
      :two_reloads => for _ in 0..2 { tab.reload() }
    }

    wait(1s)
    expect is_refused(tab) and figures_in_review(league) == []
    expect tab.has_text(css(".form-error"), "changed") and tab.value("Revenue") == "5200"
    expect not is_refused(tab) and figures_in_review(league) == ["€5,200"]
  })
}

test "after a reload, counts are refused once for a new formula or direction, and not for a range" {
  play(() => {
    shown = Definition { ..counted_occupancy, highest: 1000 }
    per_thousand = shown.ratio.map(it => Ratio { ..it, multiplier: :thousand })
    league = league_on([shown])
    tab = league.ann.client.open_tab("/figures")
    tab.type("Occupancy: room nights sold", "2,400")
    tab.type("Occupancy: room nights available", "3,000")
    (edited, means_the_same, figure) = each(
      (Definition { ..shown, ratio: per_thousand }, false, "800.0%"),
      (Definition { ..shown, precision: :whole }, false, "80%"),
      (Definition { ..shown, better: :lower }, false, "80.0%"),
      (Definition { ..shown, highest: 2000 }, true, "80.0%"),
      (shown, true, "80.0%"),
    )
    league.redefine(edited)
    tab.reload()
    if not means_the_same { expect is_refused(tab) and figures_in_review(league) == [] }
    expect not is_refused(tab) and figures_in_review(league) == [figure]
  })
}
