import calls { Seen }
import tasks
import server/scenarios
import ./helpers { Festival, august, august_at, evening, in_festival, move_to }
import ./holds
import ./invitations
import ./reviews
import ./state { Review }

with scenarios

const friday = august_at(13, 10)

test "setting, changing and clearing a ring-back time each write a line" {
  in_festival(festival => {
    Festival { office, a, .. } = festival
    for at in [friday, friday, august_at(12, 9)] {
      expect office.put_off(a, at) is none and office.card(a).ring_back == at
    }

    for seen in [some(august_at(12, 9)), none] {
      office.pat.send(Server.ring_backs.clear(a, Seen.of(seen)))
    }

    expect office.card(a).ring_back is none
    expect office.history(a) == [
      "Cleared their ring-back time",
      "Changed their ring-back time to Thu 12 Aug, 09:00",
      "Set their ring-back time to Fri 13 Aug, 10:00",
      "Took them on",
    ]
  })
}

test "a ring-back time is after now, within 30 days, and before the critic's last chance" {
  in_festival(festival => {
    Festival { office, b, c, .. } = festival
    (noon, too_late) = (august_at(10, 12), each(evening(11), evening(11) + 60 * 24h))
    expect office.put_off(b, too_late)
      == "The last chance for B is Wed 11 Aug, 19:30. Choose a time before that."
    expect office.put_off(c, noon) == "Choose a time that's still to come."
    expect office.put_off(c, noon + 30 * 24h + 1m) == "Choose a time within 30 days."
    for id in [b, c] {
      expect office.history(id) == ["Took them on"] and office.card(id).ring_back is none
    }

    expect office.put_off(b, evening(11) - 1m) is none
    expect office.put_off(c, noon + 30 * 24h) is none
  })
}

test "an assistant can't set or clear the ring-back time of a critic whom they don't hold" {
  in_festival(festival => {
    Festival { office, a, d, .. } = festival
    for id in [a, d] {
      expect office.bo.send(Server.ring_backs.set(id, Seen.of(none), evening(10))) fails e
        and e.kind is :forbidden
      office.pat.send(Server.ring_backs.set(id, Seen.of(none), evening(10)))
      expect office.bo.send(Server.ring_backs.clear(id, Seen.of(some(evening(10))))) fails f
        and f.kind is :forbidden
    }
  })
}

test "a booking or a no clears a ring-back time just when it has come" {
  in_festival(festival => {
    Festival { office, lear, a, .. } = festival
    expect office.put_off(a, friday) is none
    has_come = each(false, true)
    move_to(if has_come { friday } else { friday - 1m })
    if each(false, true) { office.book(a, 13) } else { lear.decline(a) }
    expect (office.card(a).ring_back is none) == has_come
  })
}

test "nothing else that's recorded clears one that has come" {
  in_festival(festival => {
    Festival { office, a, .. } = festival
    office.book(a, 11)
    expect office.put_off(a, friday) is none
    move_to(friday)
    review = Review { published: august(12) }
    (booked, reviewed) =
      (office.seen(a, :booked(evening(11))), office.seen(a, :reviewed(evening(11), review)))
    office.ann.send(Server.reviews.record(booked, evening(11), review))
    office.ann.send(Server.reviews.remove(reviewed))
    office.ann.send(Server.invitations.record_miss(booked))
    office.set_dates(a, [14])
    office.ann.send(Server.holds.let_go(a))
    expect office.card(a).ring_back == friday
  })
}

test "of two people who set a time at once, one is told that it has changed" {
  in_festival(festival => {
    Festival { office, a, .. } = festival
    times = [friday, evening(11)]
    racers = [
      office.ann.new_call(Server.ring_backs.set(a, Seen.of(none), times[0])),
      office.pat.new_call(Server.ring_backs.set(a, Seen.of(none), times[1])),
    ]
    simulate(only: [], () => {
      statuses = tasks.map_index(2, i => racers[i].send().status())
      expect statuses.sorted() == [200, 400] and office.history(a).size == 2
      expect office.card(a).ring_back == times[statuses.find(200) else never]
    })
  })
}
