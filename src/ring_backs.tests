import calls { Seen }
import tasks
import test_tabs { BrowserTab, css }
import server/scenarios { becomes_true, wait }
import ./helpers {
  Cast, august, august_at, click_all, evening, friday, in_week, outline, set_clock,
}
import ./holds
import ./invitations
import ./reviews
import ./state { Review }

with scenarios, test_tabs

test "setting, changing and clearing a ring-back time each write a line" {
  in_week(office => {
    Cast { a, .. } = office.add_cast()
    for at in [friday, friday, august_at(12, 9)] {
      expect office.put_off(a, at) is none and office.card(a).ring_back == at
    }

    for seen in [some(august_at(12, 9)), none] {
      office.pat.send(Server.ring_backs.clear(a, Seen.of(seen)))
    }

    expect office.card(a).ring_back is none
    expect office.history(a) == [
      "Cleared their ring-back time",
      "Changed their ring-back time to Thu 12 Aug, 09:00",
      "Set their ring-back time to Fri 13 Aug, 10:00",
      "Took them on",
    ]
  })
}

test "a ring-back time is after now, within 30 days, and before the critic's last chance" {
  in_week(office => {
    Cast { b, c, .. } = office.add_cast()
    (noon, too_late) = (august_at(10, 12), each(evening(11), evening(11) + 60 * 24h))
    expect office.put_off(b, too_late)
      == "The last chance for B is Wed 11 Aug, 19:30. Choose a time before that."
    expect office.put_off(c, noon) == "Choose a time that's still to come."
    expect office.put_off(c, noon + 30 * 24h + 1m) == "Choose a time within 30 days."
    for id in [b, c] {
      expect office.history(id) == ["Took them on"] and office.card(id).ring_back is none
    }

    expect office.put_off(b, evening(11) - 1m) is none
    expect office.put_off(c, noon + 30 * 24h) is none
  })
}

test "an assistant can't set or clear the ring-back time of a critic whom they don't hold" {
  in_week(office => {
    Cast { a, d, .. } = office.add_cast()
    for id in [a, d] {
      expect office.bo.send(Server.ring_backs.set(id, Seen.of(none), evening(10))) fails e
        and e.kind is :forbidden
      office.pat.send(Server.ring_backs.set(id, Seen.of(none), evening(10)))
      expect office.bo.send(Server.ring_backs.clear(id, Seen.of(some(evening(10))))) fails f
        and f.kind is :forbidden
    }
  })
}

test "a booking or a no clears a ring-back time just when it has come" {
  in_week(office => {
    Cast { lear, a, .. } = office.add_cast()
    expect office.put_off(a, friday) is none
    has_come = each(false, true)
    set_clock(if has_come { friday } else { friday - 1m })
    if each(false, true) { office.hamlet.book(a, 13) } else { lear.decline(a) }
    expect (office.card(a).ring_back is none) == has_come

    // One line each for taking them, putting them off, and the booking or the no.
    expect office.history(a).size == 3
  })
}

test "nothing else that's recorded clears one that has come" {
  in_week(office => {
    Cast { a, .. } = office.add_cast()
    office.hamlet.book(a, 11)
    expect office.put_off(a, friday) is none
    set_clock(friday)
    review = Review { published: august(12) }
    (booked, reviewed) = (
      office.hamlet.seen(a, :booked(evening(11))),
      office.hamlet.seen(a, :reviewed(evening(11), review)),
    )
    office.ann.send(Server.reviews.record(booked, evening(11), review))
    office.ann.send(Server.reviews.remove(reviewed))
    office.ann.send(Server.invitations.record_miss(booked))
    office.set_dates(a, [14])
    office.ann.send(Server.holds.let_go(a))
    expect office.card(a).ring_back == friday
  })
}

test "of two people who set a time at once, one is told that it has changed" {
  in_week(office => {
    Cast { a, .. } = office.add_cast()
    times = [friday, evening(11)]
    racers = [
      office.ann.new_call(Server.ring_backs.set(a, Seen.of(none), times[0])),
      office.pat.new_call(Server.ring_backs.set(a, Seen.of(none), times[1])),
    ]
    simulate(only: [], () => {
      statuses = tasks.map_index(2, i => racers[i].send().status())
      expect statuses.sorted() == [200, 400] and office.history(a).size == 2
      expect office.card(a).ring_back == times[statuses.find(200) else never]
    })
  })
}

// ## The form

fn choose(tab: BrowserTab, day: Str, of_day: Str) {
  tab.type("Day", day)
  tab.type("Time", of_day)
}

test "the form shows what waiting costs, and saving it puts the critic under Later" {
  in_week(office => {
    Cast { a, .. } = office.add_cast()
    tab = office.ann.open_tab("/calls")
    tab.click("Ring-back time for A")
    expect tab.texts(css(".costs strong")) == ["Lear", "Hamlet"]
    expect tab.texts(css(".costs .figure")) == ["5", "–", "3", "–"]
    choose(tab, "2027-08-13", "10:00")
    expect tab.texts(css(".costs .figure")) == ["5", "2", "3", "0"]
    expect office.history(a) == ["Took them on"]

    tab.click("Save")
    expect office.card(a).ring_back == friday and office.history(a).size == 2
    expect outline(tab) == ["To invite", "B", "Ask for dates", "C", "Later", "A"]
  })
}

test "the form keeps a time that's refused, and says why" {
  in_week(office => {
    _ = office.add_cast()
    tab = office.ann.open_tab("/calls")
    tab.click("Ring-back time for B")
    choose(tab, "2027-08-10", "11:00")
    expect tab.texts(css(".costs .figure")) == ["5", "–", "3", "–"]
    choose(tab, "2027-08-11", "19:30")
    tab.click("Save")
    expect tab.is_visible("The last chance for B is Wed 11 Aug, 19:30. Choose a time before that.")
    tab.type("Time", "19:29")
    expect tab.texts(css(".costs .figure")) == ["5", "0", "3", "3"]
    tab.click("Save")
    expect tab.texts(css(".ring-back")) == ["Ring back Wed 11 Aug, 19:29"]
  })
}

test "a time is set, changed and cleared on the critic's own screen" {
  in_week(office => {
    Cast { c, .. } = office.add_cast()
    (tab, bos_tab) = (office.ann.open_tab("/critics/{c}"), office.bo.open_tab("/critics/{c}"))
    expect bos_tab.is_visible("No time is set") and not bos_tab.is_visible("Set a time")
    tab.click("Set a time")
    expect tab.is_visible("They have no invitations that would lose by waiting.")
    choose(tab, "2027-09-09", "12:00")
    tab.click("Save")
    expect becomes_true(3s, () => bos_tab.is_visible("Thu 9 Sep, 12:00"))

    tab.click("Change the time")
    expect tab.value("Day") == "2027-09-09" and tab.value("Time") == "12:00"
    tab.type("Time", "09:00")
    tab.click("Save")
    expect tab.is_visible("Thu 9 Sep, 09:00")
    click_all(tab, ["Change the time", "Clear"])
    expect tab.is_visible("No time is set") and office.history(c).size == 4
  })
}

test "a form that's open doesn't save over a colleague's time without saying so" {
  in_week(office => {
    Cast { a, .. } = office.add_cast()
    tab = office.pat.open_tab("/calls/{office.ann_id}")
    tab.click("Ring-back time for A")
    choose(tab, "2027-08-11", "19:30")
    expect office.put_off(a, friday) is none
    expect becomes_true(3s, () => tab.is_visible("It's set for Fri 13 Aug, 10:00."))
    wait(1s)
    tab.click("Save")
    expect office.card(a).ring_back == friday
    tab.click("Save")
    expect office.card(a).ring_back == evening(11)
  })
}
