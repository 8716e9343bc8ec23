// Several people at once, a poor network, and a server that stops.
import tasks
import test_tabs { css }
import server/scenarios { kill, start, wait }
import ../share/measure { Definition }
import ../share/suggestions { occupancy }
import ./main { play }
import ./people { Job, invited }
import ./review
import ./scenes { february, league_with_history, march, open_league }
import ./tables

with scenarios

test "of a correction and a close at the same moment, exactly one succeeds" {
  play(() => {
    league = open_league()
    league.enter(league.ann, [80, 8, 2])
    (correction, close) = (league.ann.sending([99, 8, 2]), league.closing())
    replies = simulate(only: [], () => tasks.map_index(2, i => {
      if i == 0 {
        league.ann.client.post_call(correction)
      } else {
        league.director.post_call(close)
      }
    }))

    expect replies.count(it => it.status() == 200) == 1

    published = league.bo.client.send(Server.tables.of_month(none))
    if replies[0].status() == 200 {
      expect published is none and league.ann.report().status == :waiting
    } else {
      expect published is some(table) and table.standings[0].scores[0].figure == 80
    }
  })
}

test "of two directors who decide at once, only one decision stands" {
  play(() => {
    league = open_league()
    league.ann.send([80, 8, 2])
    (deputy, _) = invited("di", job: Job { role: :director })
    seen = league.submission(league.ann)
    replies = simulate(only: [], () => tasks.map_index(2, i => {
      if i == 0 {
        league.director.post_call(Server.review.approve(seen))
      } else {
        deputy.post_call(Server.review.send_back(seen, "No"))
      }
    }))

    expect replies.count(it => it.status() == 200) == 1
    expect (league.ann.report().status == :approved) == (replies[0].status() == 200)
  })
}

test "of counts and a new formula at the same moment, exactly one succeeds" {
  play(() => {
    league = open_league(measures: [occupancy])
    sending = league.ann.answering([:counted(1601, 2000)])
    editing = league.redefining(Definition { ..occupancy, precision: :hundredths })
    replies = simulate(only: [], () => tasks.map_index(2, i => {
      if i == 0 { league.ann.client.post_call(sending) } else { league.director.post_call(editing) }
    }))

    expect replies.map(it => it.status() == 200)
      == [league.ann.report().status is not none, league.desk().measures[0].definition != occupancy]
    expect replies.count(it => it.status() == 200) == 1 and replies.all(it => it.status() < 500)
  })
}

test "a month closes once, even if the server crashes or its disk fails" {
  set_time_limit(3m)
  play(() => {
    league = open_league()
    league.enter(league.ann, [80, 8, 2])
    close = league.closing()
    same_call = league.director.with_header("idempotency-key", "close-february")
    _ = simulate(() => same_call.post_call(close))
    same_call.send(close)
    table = league.bo.client.send(Server.tables.of_month(none)) else panic("it didn't close")
    expect table.closed_months == [february] and table.standings[0].scores[0].figure == 80
  })
}

test "a restart keeps the tables and the open month" {
  play(() => {
    league = league_with_history()
    league.open(march)
    league.ann.send([80, none, 2])
    (desk, table) = (league.desk(), league.director.send(Server.tables.of_month(none)))
    kill()
    start([])
    expect league.desk() == desk and league.director.send(Server.tables.of_month(none)) == table
  })
}

test "figures arrive, with no error, whatever the network does" with test_tabs {
  play(() => {
    ann = open_league().ann
    tab = ann.client.open_tab("/figures")
    tab.type("Occupancy", "80")
    tab.set_network(each(:lost_request(1), :lost_reply(1), :repeat(5s)))
    tab.click("Send for approval")
    wait(45s)
    expect tab.is_visible("In review") and tab.count(css(".form-error")) == 0
    expect ann.report().sheet.entries[0].typed == "80"
  })
}

test "two managers of one hotel don't overwrite each other unawares" with test_tabs {
  play(() => {
    ann = open_league().ann
    (deputy, _) = invited("di", job: Job { hotel_id: ann.hotel_id })
    tab = deputy.open_tab("/figures")
    tab.type("Occupancy", "70")
    ann.send([80, 8, 2])
    tab.click("Send for approval")
    expect tab.has_text(css("form"), "This changed to “80” while you were editing")
    tab.click("Keep mine")
    tab.click("Send for approval")
    expect ann.report().sheet.entries.map(it => it.typed) == ["70", "8", "2"]
  })
}
