// Which heading a critic goes under, and in what order. call_sheet.tests has the screen.
import server/scenarios
import ./call_sheet
import ./helpers { Festival, Office, august_at, evening, in_festival, move_to }

with scenarios

test "each critic is on their holder's sheet, or else on Not taken, with their invitations" {
  in_festival(festival => {
    Festival { office, ann_id, a, b, c, d, .. } = festival
    expect office.sheet() == ["to_invite B", "to_invite A", "ask_for_dates C"]
    expect office.invitations(b)
      == ["Lear 5 until Wed 11 Aug, 14:00", "Hamlet 3 until Wed 11 Aug, 19:30"]
    expect office.invitations(a)
      == ["Lear 5 until Sat 14 Aug, 14:00", "Hamlet 3 until Thu 12 Aug, 19:30"]
    expect office.invitations(c).is_empty()
    expect office.sheet(:untaken) == ["to_invite D"]
    expect office.invitations(d) == ["Lear 2 until Thu 12 Aug, 14:00"]

    expect office.bo.send(Server.call_sheet.rows(:mine)).is_empty()
    for whose in [call_sheet.Whose.colleague(ann_id), :untaken] {
      for_pat = office.pat.send(Server.call_sheet.rows(whose))
      expect for_pat.all(row => row.card.contact is not none)
      for_bo = office.bo.send(Server.call_sheet.rows(whose))
      expect for_bo.all(row => row.card.contact is none)
      expect for_bo.map(row => (row.card.id, row.heading, row.agenda))
        == for_pat.map(row => (row.card.id, row.heading, row.agenda))
    }
  })
}

test "an overdue review is listed only while it would sell something" {
  in_festival(festival => {
    Festival { office, lear, b, .. } = festival
    office.book(b, 11)
    lear.decline(b)
    move_to(august_at(11, 21))
    expect office.sheet() == ["to_invite A", "ask_for_dates C"]

    move_to(august_at(12, 12))
    expect office.sheet() == ["to_invite A", "review_overdue B", "ask_for_dates C"]
    expect office.row(b).agenda.overdue.map(it => (it.title, it.left)) == [("Hamlet", 2)]

    move_to(august_at(14, 12))
    expect office.sheet() == ["to_invite A", "ask_for_dates C"] and office.sheet(:untaken) == []
  })
}

test "the longest overdue comes first, which needn't be whoever came first" {
  in_festival(festival => {
    Festival { office, lear, .. } = festival
    for (name, day, delay) in [("Eve", 10, 2), ("Gil", 11, 0), ("fay", 10, 1)] {
      id = office.add_critic(name, [day], delay)
      lear.decline(id)
      office.book(id, day)
    }

    move_to(august_at(13, 12))
    expect office.sheet(:untaken)
      == ["review_overdue fay", "review_overdue Gil", "review_overdue Eve"]
  })
}

test "those to tell come first, from the earliest cancellation, even if they're worth nothing" {
  in_festival(festival => {
    Festival { office, a, b, .. } = festival
    eve = office.anns_critic("Eve", [14], 9)
    for (critic_id, day) in [(a, 13), (b, 11), (eve, 14)] {
      office.book(critic_id, day)
      office.cancel(day)
    }

    expect office.sheet() == ["to_tell B", "to_tell A", "to_tell Eve", "ask_for_dates C"]
    _ = office.add_canceled_show("Faust", a, 11)
    expect office.sheet() == ["to_tell A", "to_tell B", "to_tell Eve", "ask_for_dates C"]
    expect office.row(a).agenda.cancellations.map(it => it.title) == ["Faust", "Hamlet"]
    expect office.invitations(a)
      == ["Lear 5 until Sat 14 Aug, 14:00", "Hamlet 1 until Tue 10 Aug, 19:30"]
  })
}

test "a critic is only asked for dates while a show that wants them has a performance to come" {
  in_festival(festival => {
    Festival { office, lear, c, .. } = festival
    lear.decline(c)
    move_to(evening(14) - 1m)
    expect office.sheet() == ["ask_for_dates C"]
    if each(false, true) { office.cancel(14) } else { move_to(evening(14)) }
    expect office.sheet() == []
  })
}
