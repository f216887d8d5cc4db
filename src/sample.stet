// A made-up show and its critics, for a publicist who wants to try the app before entering their
// own.
import calls
import time { Date, TimeOfDay }
import server/backend { Staff, Tx }
import ../share/edinburgh
import ./critics { CriticDetails }
import ./performances
import ./state {
  Contact, CriticName, DaysToPublish, FreeDays, Label, Performance, Show, ShowDetails, State,
}

// Every day here is counted from the one on which the sample is loaded.
data SampleCritic {
  name: CriticName,
  outlet: Label,
  days_to_publish: DaysToPublish,
  free: List<Int>,
}

fn SampleCritic.new(
  name: CriticName,
  outlet: Label,
  days_to_publish: DaysToPublish,
  free: List<Int>,
) -> SampleCritic {
  SampleCritic { name, outlet, days_to_publish, free }
}

const sample_critics: List<SampleCritic> = [
  SampleCritic("Morag Sinclair", "The Lothian Post", 1, [1, 2, 5, 9, 12]),
  SampleCritic("Tobias Okafor", "Stage Door", 2, [0, 3, 4, 10, 16]),
  SampleCritic("Priya Raman", "Festival Daily", 0, [4, 5, 6, 14, 15, 19]),
  SampleCritic("Callum Reid", "The Northern Review", 4, [2, 3, 8]),
  SampleCritic("Hana Novak", "Footlights Podcast", 7, [1, 6, 11, 13]),
  SampleCritic("Isobel Grant", "The Sunday Courier", 5, [8, 9, 10, 17]),
  SampleCritic("Femi Adeyemi", "Five Stars or Bust", 1, [12, 13, 18]),
  SampleCritic("Ruth Calloway", "Theatre Monthly", 21, [2, 5, 9]),
  SampleCritic("Dougal Frith", "Radio Reekie", 2, [-2, 7]),
]

const day_off = 7

export mutation load(_: Staff, edit db: State, edit tx: Tx) -> Text {
  if db.shows.size() > 0 or db.critics.size() > 0 {
    fail calls.invalid("The sample can only be loaded before any shows or critics are entered.")
  }

  today = edinburgh.day_of(tx.now)
  for number, critic in sample_critics {
    _ = critics.add_new(edit db, edit tx, critic.details(number, today))
  }

  show_id = tx.new_id()
  details = ShowDetails { title: "The Last Tram to Leith", venue: "Cowgate Vaults", minutes: 65 }
  db.shows.insert(show_id, Show { details })
  for offset in -3..20 {
    invariant performances.keeps_performances(old db, db)

    if offset == day_off { continue }
    day = after(today, offset)
    starts = edinburgh.moment_at(day, TimeOfDay.of(19, 40, 0) else panic("that's a time"))
    db.performances.insert((show_id, starts), Performance(starts))
  }

  show_id
}

// These phone numbers are ones that Ofcom keeps for fiction.
fn SampleCritic.details(self, number: Int, today: Date) -> CriticDetails {
  phone = Label.of("07700 900{100 + number}") else panic("that's short enough")
  email = Label.of("{@name.cut(' ').0.lower_ascii()}@example.com") else panic("that's short enough")
  CriticDetails {
    name: @name,
    outlet: @outlet,
    days_to_publish: @days_to_publish,
    free_days: FreeDays.of(@free.map(offset => after(today, offset))) else panic("there are few"),
    contact: Contact { phone, email },
  }
}

fn after(today: Date, days: Int) -> Date {
  today.plus_days(days) else panic("today is long before the year 9999")
}
