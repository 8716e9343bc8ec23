// Every screen, with a league of a realistic size.
import random
import test_tabs { BoundingBox, BrowserTab, css }
import time { YearMonth }
import server/scenarios { wait }
import ../share/measure { Amount, Definition, Figure, Ratio }
import ../share/suggestions
import ./main { play }
import ./measures
import ./review
import ./scenes { Answer, League, Posting, february, january, new_league, open_league }

const region: List<Posting> = [
  Posting { manager: "Priya", hotel: "Quayside Lodge", town: "Newcastle" },
  Posting { manager: "Tom", hotel: "Airport Express", town: "Manchester" },
  Posting { manager: "Marta", hotel: "Minster Gate", town: "York" },
  Posting { manager: "Olu", hotel: "Station Inn", town: "Leeds" },
  Posting { manager: "Grace", hotel: "Harbour View", town: "Hull" },
  Posting { manager: "Dan", hotel: "Ring Road Rooms", town: "Sheffield" },
  Posting { manager: "Aisha", hotel: "Albert Dock Budget", town: "Liverpool" },
  Posting { manager: "Ewan", hotel: "Castle Street", town: "Carlisle" },
]

// Eight hotels and five measures. Six months have closed, and February has reports in every state.
pub fn busy_league() -> League {
  league = new_league(measures: suggestions.all, postings: region)
  managers = league.managers
  var rng = random.new(7)
  for month in (YearMonth { year: 2026, month: 8 }).through(january) {
    league.open(month)
    for manager in managers {
      manager.answer(likely_answers(edit rng))
      league.director.send(league.approving(manager))
    }

    league.close()
  }

  league.open(february)
  for manager in managers[..7] { manager.answer(likely_answers(edit rng)) }
  for manager in managers[3..7] { league.director.send(league.approving(manager)) }
  reason = "Please count the complaints that came by phone too."
  league.director.send(Server.review.send_back(league.submission(league.ann), reason))
  league
}

// For the suggested measures. One in 25 is left blank.
fn likely_answers(edit rng: random.Rng) -> List<Answer> {
  var answers: List<Answer> = [
    :counted(2100 + rng.below(600), 3100),
    :typed(Figure.of(Amount.units(800 + 10 * rng.below(10)))),
    :counted(8 + rng.below(30), 900 + rng.below(200)),
    :typed(Figure.of(Amount.units(100 * (20 + rng.below(25))))),
    :typed(Figure.of(Amount.units(100 * (20 + rng.below(14))))),
  ]
  for edit answer in answers {
    if rng.below(25) == 0 { answer = :typed(none) }
  }

  answers
}

test "no table cuts off a cell, and no screen is wider than a phone" with scenarios, test_tabs {
  set_time_limit(3m)
  play(() => {
    league = busy_league()
    tab = league.director.open_tab("/")
    tab.resize(1280, 800)
    for address in ["/review", "/table", "/season?year=2026"] {
      tab.visit(address)
      for column in 1..=7 {
        expect not tab.overflows_horizontally(css("tbody tr:nth-of-type(2) td:nth-child({column})"))
      }
    }

    tab.resize(390, 800)
    for path in [
      "review",
      "table",
      "season",
      "hotel/{league.ann.hotel_id}",
      "measures",
      "hotels",
      "people",
      "account",
    ] {
      tab.visit("/{path}")
      expect not tab.overflows_horizontally(css("html"))
    }
  })
}

test "the table says that there are more measures just when they don't fit"
    with scenarios, test_tabs {
  play(() => {
    tab = closed_on_five_measures().ann.client.open_tab("/table")
    hint = css(".more-measures")
    tab.resize(390, 800)
    expect scenarios.becomes_true(
      5s,
      () => tab.texts(hint) == ["Scroll sideways to see all 5 measures"],
    )
    tab.resize(1280, 800)
    expect scenarios.becomes_true(5s, () => tab.count(hint) == 0)
  })
}

test "on a phone, the what-if result is in sight while any slider is moved"
    with scenarios, test_tabs {
  play(() => {
    tab = closed_on_five_measures().ann.client.open_tab("/")
    (width, height) = each((390, 800), (390, 450), (844, 390))
    tab.resize(width, height)
    for definition in suggestions.all + suggestions.all.reversed() {
      tab.press_in(definition.name, "arrowright")
      (result, slider) = (tab.bounding_box(css(".outcome")), tab.bounding_box(definition.name))
      bars = tab.bounding_boxes(css(".shell > header, .shell > header nav"))
      expect result.y >= 0.0 and result.y + result.height <= slider.y
      expect slider.y + slider.height <= F64(height) and not bars.any(it => it.overlaps(result))
    }
  })
}

test "the largest counts and their longest names fit on a phone, and work there"
    with scenarios, test_tabs {
  play(() => {
    ratio = Ratio { top: "W".repeat(60), bottom: "M".repeat(60), multiplier: :thousand }
    league = open_league(measures: [
      Definition { name: "Rate", precision: :hundredths, highest: 1_000_000_000, ratio },
    ])
    league.enter_counts(league.ann, 999_999_990, 1000)
    league.enter_counts(league.bo, 1_000_000_000, 1_000_000_000)
    league.enter_counts(league.cy, 999_999_995, 1000)
    (desk, tab) = (league.director.open_tab("/review"), league.ann.client.open_tab("/figures"))
    for width in [1280, 390] {
      desk.resize(width, 800)
      expect not desk.overflows_horizontally(css("html, tbody td"))
    }

    desk.visit("/measures")
    tab.resize(390, 800)
    expect not desk.overflows_horizontally(css("html"))
      and not tab.overflows_horizontally(css("html"))
    expect tab.texts(css("output")) == ["999,999,990.00"]

    league.close()
    tab.visit("/")
    expect tab.has_text(css(".chance"), "6 more, 999,999,996 instead of 999,999,990")
    expect not tab.overflows_horizontally(css("html, .advice, .margins"))
    tab.press_in("Rate", "end")
    expect tab.texts(css(".slider strong, .outcome strong")) == ["1,000,000,000.00", "1st"]
  })
}

fn closed_on_five_measures() -> League {
  league = open_league(measures: suggestions.all)
  league.enter_counts(league.ann, 2401, 3000, figures: [8])
  league.close()
  league
}

test "a director can read all of a long figure, and of a note with a link in it"
    with scenarios, test_tabs {
  play(() => {
    league = open_league()
    for name in ["Gas", "Electricity"] {
      _ = league.director.send(Server.measures.add(Definition {
        name,
        unit: "kWh a month",
        highest: 1_000_000,
      }))
    }

    note = "See https://example.com/reports/2027/february/meter_readings.pdf first"
    _ = league.ann.client.send(league.ann.sending([80, 8, 2, 123_456.7], note: note))
    tab = league.director.open_tab("/review")
    tab.resize(1280, 800)
    expect [1, 5].filter(
      column => tab.overflows_horizontally(css("tbody tr:has(button) td:nth-child({column})"))
    ) == []
  })
}

test "no table cuts off the longest that it can be given" with scenarios, test_tabs {
  set_time_limit(3m)
  play(() => {
    (names, words) = (["A", "B", "C"].map(it => it + "W".repeat(59)), "W".repeat(500))
    league = new_league(
      measures: names.map(name => Definition {
        name,
        unit: "W".repeat(12),
        precision: :hundredths,
        lowest: -1_000_000_000,
      }),
      postings: names.map(name => Posting { manager: name, hotel: name, town: name }),
    )
    league.open(january)
    league.enter(league.ann, [-1_000_000_000])
    league.close()
    league.open(february)
    _ = league.ann.client.send(league.ann.sending([-1_000_000_000], note: words))
    league.director.send(Server.review.send_back(league.submission(league.ann), words))

    tab = league.director.open_tab("/")

    // On a phone, an icon's button is meant to reach out of its cell into the margin.
    cells = css("tbody td:not(:has(button.icon))")
    var cut_off = List<Text>()
    for width in [1280, 390] {
      tab.resize(width, 800)
      for path in ["review", "table", "season", "hotels", "people"] {
        tab.visit("/{path}")
        if tab.overflows_horizontally(cells) { cut_off.push("{path} at {width}") }
      }
    }

    expect cut_off == []
  })
}

// ## A hotel's name beside its buttons

fn numbered_measures(count: Int) -> List<Definition> {
  List.filled_by(count, i => Definition { name: "Measure {i + 1}" })
}

fn is_within(inner: BoundingBox, outer: BoundingBox) -> Bool {
  // Layout is in fractions of a pixel.
  inner.x > outer.x - 1.0
    and inner.y > outer.y - 1.0
    and inner.x + inner.width < outer.x + outer.width + 1.0
    and inner.y + inner.height < outer.y + outer.height + 1.0
}

// The box that a table scrolls sideways in.
fn frame_of(tab: BrowserTab) -> BoundingBox { tab.bounding_box(css("div:has(> table)")) }

test "a director who scrolls to Bridge's Approve can still read its name"
    with scenarios, test_tabs {
  play(() => {
    (count, width) = each((7, 1280), (5, 820))
    league = open_league(measures: numbered_measures(count))
    league.bo.send([80])
    desk = league.director.open_tab("/review")
    desk.resize(width, 800)
    desk.scroll_by(css("td strong", text: "Bridge"), 2000.0, 0.0)
    wait(1s)
    expect is_within(desk.bounding_box("Approve Bridge"), frame_of(desk))
    expect is_within(desk.bounding_box(css("td strong", text: "Bridge")), frame_of(desk))
  })
}

test "wherever the review's table is scrolled to, a hotel's name is level with its buttons"
    with scenarios, test_tabs {
  set_time_limit(3m)
  play(() => {
    league = open_league(measures: numbered_measures(each(1, 4, 12)))
    _ = league.bo.client.send(league.bo.sending([80], note: "A long story. ".repeat(35)))
    desk = league.director.open_tab("/review")
    name = css("td strong", text: "Bridge")

    // Below these widths, each hotel has a card.
    for width in [769, 1024, 1920] {
      desk.resize(width, 800)
      for distance in [-3000.0, 150.0, 3000.0] {
        desk.scroll_by(name, distance, 0.0)
        wait(1s)
        shown = desk.bounding_box(name)
        expect is_within(shown, frame_of(desk))
        for button in ["Approve Bridge", "Send back Bridge"].map(it => desk.bounding_box(it)) {
          expect shown.y < button.y + button.height and button.y < shown.y + shown.height
          if distance == 3000.0 {
            expect is_within(button, frame_of(desk)) and not button.overlaps(shown)
          }
        }
      }
    }
  })
}

// ## Headings, and the pinned column

fn is_pinned_at_the_edge(tab: BrowserTab) -> Bool {
  tab.bounding_boxes(css("tr > :first-child")).all(it => it.x < frame_of(tab).x + 0.5)
}

test "on a phone, a sorted heading is whole, and nothing shows to the left of the places"
    with scenarios, test_tabs {
  play(() => {
    tab = closed_on_five_measures().ann.client.open_tab("/table")
    tab.resize(390, 800)
    for definition in suggestions.all + suggestions.all.reversed() {
      tab.click(css("th button", text: definition.name))
      wait(1s)
      heading = tab.bounding_box(css("th span", text: definition.name))
      pinned = tab.bounding_box(css("th:first-child"))
      expect is_within(heading, frame_of(tab)) and not heading.overlaps(pinned)
      expect heading.y + heading.height <= pinned.y + pinned.height
      expect is_pinned_at_the_edge(tab)
    }
  })
}

test "every table holds its headings, and its pinned column covers what scrolls under it"
    with scenarios, test_tabs {
  set_time_limit(3m)
  play(() => {
    longest = Definition { name: "Complaints by phone or in writing for each hundred new stays" }
    league = open_league(measures: suggestions.all + [longest])
    league.enter_counts(league.ann, 2401, 3000)
    league.close()
    league.open(january)
    tab = league.director.open_tab("/")
    for width in [320, 390, 820, 1280] {
      tab.resize(width, 800)
      for path in ["table", "season", "review", "hotels", "people"] {
        tab.visit("/{path}")

        // A table that has turned into cards has no headings.
        if tab.is_visible("Sort by") { continue }
        row = tab.bounding_box(css("thead tr"))
        headings = tab.bounding_boxes(css("th button span"))
        expect not headings.is_empty() and headings.all(it => is_within(it, row))
        if tab.count(css(".pin-first")) > 0 {
          tab.scroll_by(css("th:first-child"), 3000.0, 0.0)
          wait(1s)
          expect is_pinned_at_the_edge(tab)
        }
      }
    }
  })
}
