// Which heading a critic goes under, and in what order. call_sheet.tests has the screen.
import calls { Seen }
import server/scenarios { kill, start }
import ./call_sheet
import ./critics
import ./helpers { Cast, august_at, evening, friday, in_week, set_clock }
import ./invitations
import ./ring_backs
import ./performances
import ./holds
import ./people

with scenarios

test "each critic is on their holder's sheet, or else on Not taken, with their invitations" {
  in_week(office => {
    Cast { a, b, c, d, .. } = office.add_cast()
    expect office.sheet() == ["to_invite B", "to_invite A", "ask_for_dates C"]
    expect office.invitations(b)
      == ["Lear 5 until Wed 11 Aug, 14:00", "Hamlet 3 until Wed 11 Aug, 19:30"]
    expect office.invitations(a)
      == ["Lear 5 until Sat 14 Aug, 14:00", "Hamlet 3 until Thu 12 Aug, 19:30"]
    expect office.invitations(c).is_empty()
    expect office.sheet(:untaken) == ["to_invite D"]
    expect office.invitations(d) == ["Lear 2 until Thu 12 Aug, 14:00"]

    expect office.bo.send(Server.call_sheet.rows(:mine)).is_empty()
    for whose in [call_sheet.Whose.colleague(office.ann_id), :untaken] {
      for_pat = office.pat.send(Server.call_sheet.rows(whose))
      expect for_pat.all(row => row.card.contact is not none)
      for_bo = office.bo.send(Server.call_sheet.rows(whose))
      expect for_bo.all(row => row.card.contact is none)
      expect for_bo.map(row => (row.card.id, row.heading, row.agenda))
        == for_pat.map(row => (row.card.id, row.heading, row.agenda))
    }
  })
}

test "an overdue review is listed only while it would sell something" {
  in_week(office => {
    Cast { lear, b, .. } = office.add_cast()
    office.hamlet.book(b, 11)
    lear.decline(b)
    set_clock(august_at(11, 21))
    expect office.sheet() == ["to_invite A", "ask_for_dates C"]

    set_clock(august_at(12, 12))
    expect office.sheet() == ["to_invite A", "review_overdue B", "ask_for_dates C"]
    expect office.row(b).agenda.overdue.map(it => (it.title, it.left)) == [("Hamlet", 2)]

    set_clock(august_at(14, 12))
    expect office.sheet() == ["to_invite A", "ask_for_dates C"] and office.sheet(:untaken) == []
  })
}

test "the longest overdue comes first, which needn't be whoever came first" {
  in_week(office => {
    Cast { lear, .. } = office.add_cast()
    for (name, day, delay) in [("Eve", 10, 2), ("Gil", 11, 0), ("fay", 10, 1)] {
      id = office.add_critic(name, [day], delay)
      lear.decline(id)
      office.hamlet.book(id, day)
    }

    set_clock(august_at(13, 12))
    expect office.sheet(:untaken)
      == ["review_overdue fay", "review_overdue Gil", "review_overdue Eve"]
  })
}

test "those to tell come first, from the earliest cancellation, even if they're worth nothing" {
  in_week(office => {
    Cast { a, b, .. } = office.add_cast()
    eve = office.anns_critic("Eve", [14], 9)
    for (critic_id, day) in [(a, 13), (b, 11), (eve, 14)] {
      office.hamlet.book(critic_id, day)
      office.hamlet.cancel(day)
    }

    expect office.sheet() == ["to_tell B", "to_tell A", "to_tell Eve", "ask_for_dates C"]
    office.add_canceled_show("Faust", a, 11)
    expect office.sheet() == ["to_tell A", "to_tell B", "to_tell Eve", "ask_for_dates C"]
    expect office.row(a).agenda.cancellations.map(it => it.title) == ["Faust", "Hamlet"]
    expect office.invitations(a)
      == ["Lear 5 until Sat 14 Aug, 14:00", "Hamlet 1 until Tue 10 Aug, 19:30"]
  })
}

test "a critic is only asked for dates while a show that wants them has a performance to come" {
  in_week(office => {
    Cast { lear, c, .. } = office.add_cast()
    lear.decline(c)
    set_clock(evening(14) - 1m)
    expect office.sheet() == ["ask_for_dates C"]
    if each(false, true) { office.hamlet.cancel(14) } else { set_clock(evening(14)) }
    expect office.sheet() == []
  })
}

// ## Ring-back times

test "a critic who is put off waits under Later, and comes back when their time does" {
  in_week(office => {
    Cast { lear, a, .. } = office.add_cast()
    expect lear.ring_first() == ["B", "A", "D"]
    expect office.put_off(a, friday) is none
    expect office.sheet() == ["to_invite B", "ask_for_dates C", "later A"]
    expect lear.call_list() == ["B 5", "A 5", "D 2", "C 0"] and lear.ring_first() == ["B", "D"]

    set_clock(friday - 1m)
    expect office.sheet() == ["ask_for_dates C", "later A"] and lear.ring_first() == []
    set_clock(friday)
    expect office.sheet() == ["ring_back_now A", "ask_for_dates C"] and lear.ring_first() == ["A"]
    expect office.invitations(a) == ["Lear 2 until Sat 14 Aug, 14:00"]

    office.ann.send(Server.invitations.book(lear.seen(a), august_at(13, 14)))
    expect office.card(a).ring_back is none
    expect office.sheet() == ["ask_for_dates C"] and office.sheet(:untaken) == []
  })
}

test "Ring these first still names three, when one of the best is put off" {
  in_week(office => {
    Cast { lear, a, .. } = office.add_cast()
    _ = office.add_critic("Eve", [15], 0)
    expect office.put_off(a, friday) is none and lear.ring_first() == ["B", "D", "Eve"]
  })
}

test "Later and Ring back now have the earliest time first" {
  in_week(office => {
    Cast { a, b, c, .. } = office.add_cast()
    last_day = august_at(10, 12) + 30 * 24h
    expect office.put_off(b, evening(11) - 1m) is none and office.put_off(c, last_day) is none
    expect office.sheet() == ["to_invite A", "later B", "later C"]
    office.ann.send(Server.ring_backs.clear(c, Seen.of(some(last_day))))
    expect office.sheet() == ["to_invite A", "ask_for_dates C", "later B"]

    expect office.put_off(a, friday) is none and office.put_off(c, evening(10)) is none
    expect office.sheet() == ["later C", "later B", "later A"]
    set_clock(friday)
    expect office.sheet() == ["ring_back_now C", "ring_back_now B", "ring_back_now A"]
  })
}

test "a critic comes out from Later while their last chance would pass first" {
  in_week(office => {
    Cast { lear, a, .. } = office.add_cast()

    // In the second, the last chance is at the very time that they were put off until.
    at = each(friday, evening(12))
    expect office.put_off(a, at) is none
    lear.cancel(16)
    expect office.sheet() == ["to_invite B", "ask_for_dates C", "later A"]
    expect not office.row(a).cannot_wait

    lear.cancel(15)
    expect office.sheet() == ["to_invite B", "to_invite A", "ask_for_dates C"]
    expect office.row(a).cannot_wait and office.row(a).agenda.last_chance() == evening(12)
    expect lear.ring_first() == ["B", "A"]

    office.pat.send(Server.performances.reinstate(Seen.of(lear.listing(15))))
    expect office.sheet() == ["to_invite B", "ask_for_dates C", "later A"]
    expect office.card(a).ring_back == at
  })
}

test "a ring-back time follows its critic from sheet to sheet, and doesn't stop their deletion" {
  in_week(office => {
    Cast { a, .. } = office.add_cast()
    expect office.put_off(a, friday) is none
    holding = Seen.of(holds.Holding { critic_id: a, holder_id: office.ann_id })
    office.pat.send(Server.holds.hand_over(holding, office.bo_id))
    expect office.sheet(:colleague(office.bo_id)) == ["later A"]
      and office.card(a).ring_back == friday
    expect office.sheet() == ["to_invite B", "ask_for_dates C"]
    expect office.sheet(:untaken) == ["to_invite D"]

    office.pat.send(Server.people.set_disabled(office.bo_id, true))
    expect office.sheet(:untaken) == ["to_invite D", "later A"]
    kill()
    start([])
    expect office.sheet(:untaken) == ["to_invite D", "later A"]
      and office.card(a).ring_back == friday
    expect office.sheet(:colleague(office.bo_id)) == []

    office.pat.send(Server.critics.delete(a, Seen.of("A")))
    expect office.sheet(:untaken) == ["to_invite D"]
  })
}
