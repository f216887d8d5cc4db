// What the scenes share. They're set in August 2027, when Edinburgh is an hour ahead of UTC.
import calls { Edit, Seen }
import time { Date, TimeOfDay }
import server/scenarios { TestClient, move_clock }
import ./account { signed_in }
import ../share/edinburgh
import ./call_list
import ./call_sheet { SheetRow, Whose }
import ./critics { Card, CriticDetails }
import ./history
import ./holds
import ./invitations { Standing }
import ./main { play }
import ./people { invited }
import ./performances { Listing }
import ./ring_backs
import ./shows
import ./state { Contact, FreeDays, RunningTime, ShowDetails, Stage, Title }

// ## Times

pub fn august(day: Int) -> Date { Date.of(2027, 8, day) else panic("August has 31 days") }
pub fn clock(hour: Int, minute: Int) -> TimeOfDay { TimeOfDay.of(hour, minute, 0) else never }

// A time on Edinburgh's clock. This doesn't use share/edinburgh.stet, so that the tests check that.
pub fn august_at(day: Int, hour: Int, minute: Int = 0) -> Moment {
  ahead_of_utc = 1h
  august(day).at(clock(hour, minute)) - ahead_of_utc
}

// When Hamlet starts.
pub fn evening(day: Int) -> Moment { august_at(day, 19, 30) }

// The usual time to ring a critic back.
pub const friday = august_at(13, 10)

pub fn set_clock(moment: Moment) { move_clock(moment - Clock.now()) }

// ## The office

// Pat is the publicist, and Ann and Bo are assistants.
pub data Office {
  pat: TestClient,
  ann: TestClient,
  bo: TestClient,
  ann_id: Text,
  bo_id: Text,
  hamlet: TestShow,
}

pub fn in_office(scene: fn(Office)) { play(() => scene(open_office())) }

// Moves to 10:00 on Monday 9 August. Unless given other days, Hamlet plays each evening from Sunday
// 8 to Wednesday 18, but not on Monday 16, so it has nine performances left.
pub fn open_office(days: [Int] = [8, 9, 10, 11, 12, 13, 14, 15, 17, 18]) -> Office {
  set_clock(august_at(9, 10))
  (pat, (ann, ann_id), (bo, bo_id)) = (signed_in("admin"), invited("Ann"), invited("Bo"))
  details = ShowDetails { title: "Hamlet", venue: "The Caves" }
  Office { pat, ann, bo, ann_id, bo_id, hamlet: TestShow(pat, bo, details, days, clock(19, 30)) }
}

// Hamlet plays each evening from Tuesday 10 to Saturday 14. Ann holds Lyn, who can attend them all
// and publishes the next day, and who is booked for `booked`. Moves to noon on Wednesday 11, and
// gives the scene her id.
pub fn in_short_run(booked: Int?, scene: fn(Office, Text)) {
  play(() => {
    days = [10, 11, 12, 13, 14]
    office = open_office(days)
    lyn = office.anns_critic("Lyn", days, 1)
    if booked is some(day) { office.hamlet.book(lyn, day) }
    set_clock(august_at(11, 12))
    scene(office, lyn)
  })
}

// `a` to `d` are critics' ids.
pub data Festival { office: Office, lear: TestShow, a: Text, b: Text, c: Text, d: Text }

// It's noon on Tuesday 10 August. Hamlet plays at 19:30 until the 14th, and Lear at 14:00 until the
// 16th. Ann holds A, B and C, and nobody holds D.
pub fn in_festival(scene: fn(Festival)) {
  play(() => {
    office = open_office([10, 11, 12, 13, 14])
    festival = Festival {
      office,
      lear: office.add_show("Lear", [10, 11, 12, 13, 14, 15, 16], clock(14, 0)),
      a: office.anns_critic("A", [10, 11, 12, 13, 14], 1),
      b: office.anns_critic("B", [11], 0),
      c: office.anns_critic("C", [], 0),
      d: office.add_critic("D", [12], 2),
    }

    set_clock(august_at(10, 12))
    scene(festival)
  })
}

// It's noon on Tuesday 10 August, and there are no critics. Hamlet plays at 19:30 until the 14th.
// Lear has no performances yet.
pub fn before_lear(scene: fn(Office, TestShow)) {
  play(() => {
    office = open_office([10, 11, 12, 13, 14])
    lear = office.add_show("Lear", [], clock(14, 0))
    set_clock(august_at(10, 12))
    scene(office, lear)
  })
}

// ## Shows

// A show that plays at one time of day, so its helpers name a performance by its day in August.
pub data TestShow { id: Text, start_time: TimeOfDay, publicist: TestClient, assistant: TestClient }

fn TestShow.new(
  publicist: TestClient,
  assistant: TestClient,
  details: ShowDetails,
  days: [Int],
  start_time: TimeOfDay,
) -> TestShow {
  id = publicist.send(Server.shows.add(details))
  if not days.is_empty() {
    _ = publicist.send(Server.performances.add(id, days.map(august), start_time))
  }

  TestShow { id, start_time, publicist, assistant }
}

pub fn Office.add_show(
  self,
  title: Title,
  days: [Int],
  start_time: TimeOfDay,
  minutes: RunningTime = 60,
) -> TestShow {
  TestShow(@pat, @bo, ShowDetails { title, venue: "", minutes }, days, start_time)
}

// Adds a show with one performance, at noon on this day. That's canceled with the critic booked.
pub fn Office.add_canceled_show(self, title: Title, critic_id: Str, day: Int) {
  show = @add_show(title, [day], clock(12, 0))
  show.book(critic_id, day)
  show.cancel(day)
}

pub fn TestShow.starts(self, day: Int) -> Moment {
  august_at(day, @start_time.hour, @start_time.minute)
}

pub fn TestShow.listing(self, day: Int) -> Listing {
  listings = @publicist.send(Server.performances.calendar(@id)).listings
  copy (listings.first_where(listing => listing.day == august(day)) else panic("not listed"))
}

// What a screen that showed this stage would send.
pub fn TestShow.seen(self, critic_id: Str, stage: Stage = :open) -> Seen<Standing> {
  Seen.of(Standing { critic_id, show_id: @id, stage })
}

pub fn TestShow.book(self, critic_id: Str, day: Int) {
  @publicist.send(Server.invitations.book(@seen(critic_id), @starts(day)))
}

pub fn TestShow.decline(self, critic_id: Str) {
  @publicist.send(Server.invitations.decline(@seen(critic_id)))
}

pub fn TestShow.cancel(self, day: Int) {
  @publicist.send(Server.performances.cancel(Seen.of(@listing(day))))
}

// Each critic on the call list, as "Lyn 4".
pub fn TestShow.call_list(self) -> List<Text> {
  calls = @publicist.send(Server.call_list.for_show(@id)).calls
  calls.map(call => "{call.card.name} {call.outlook.value}")
}

// The names under "Ring these first".
pub fn TestShow.ring_first(self) -> List<Text> {
  show = @assistant.send(Server.shows.one(@id))
  expect @assistant.send(Server.shows.list()).has(show)
  show.next_calls.map(call => call.name)
}

// ## Critics

pub fn critic_details(name: Str, free_days: [Int], days_to_publish: Int = 2) -> CriticDetails {
  CriticDetails {
    name,
    outlet: "The Stage",
    days_to_publish,
    free_days: free_days.map(august),
    contact: Contact { phone: "07700 900123", email: "critic@example.com" },
  }
}

// Returns the new critic's id. `free_days` are in August.
pub fn Office.add_critic(self, name: Str, free_days: [Int], days_to_publish: Int = 2) -> Text {
  @pat.send(Server.critics.add(critic_details(name, free_days, days_to_publish)))
}

pub fn Office.card(self, critic_id: Str) -> Card { @pat.send(Server.critics.one(critic_id)) }

// Adds a critic, whom Ann takes.
pub fn Office.anns_critic(self, name: Str, free_days: [Int], days_to_publish: Int = 2) -> Text {
  id = @add_critic(name, free_days, days_to_publish)
  @ann.send(Server.holds.take_on(id))
  id
}

// Where a critic has got to with each show, from the newest.
pub fn Office.stages(self, critic_id: Str) -> List<Stage> {
  @pat.send(Server.call_list.for_critic(critic_id)).map(prospect => prospect.stage)
}

// The newest line comes first.
pub fn Office.history(self, critic_id: Str) -> List<Text> {
  @pat.send(Server.history.of_critic(critic_id, none)).lines.map(line => line.text)
}

pub fn Office.set_dates(self, critic_id: Str, days: [Int]) {
  change = Edit.of(@card(critic_id).free_days, FreeDays.of(days.map(august)) else never)
  _ = @pat.send(Server.critics.set_dates(critic_id, change))
}

// Ann sets the critic's ring-back time. Returns the refusal, if there is one.
pub fn Office.put_off(self, critic_id: Str, at: Moment) -> Text? {
  seen = Seen.of(@card(critic_id).ring_back)
  @ann.send(Server.ring_backs.set(critic_id, seen, at)) catch e { return e.message }
  none
}

// ## The sheet of calls

// Each row of a sheet as Ann sees it, as "to_invite B".
pub fn Office.sheet(self, whose: Whose = :mine) -> List<Text> {
  @ann.send(Server.call_sheet.rows(whose)).map(row => "{heading_name(row)} {row.card.name}")
}

pub fn heading_name(row: SheetRow) -> Text { row.heading?.name else "none" }

// A critic's row, on the sheet of whoever holds them.
pub fn Office.row(self, critic_id: Str) -> SheetRow {
  whose: Whose = if @card(critic_id).holder is some(holder) {
    :colleague(holder.id)
  } else {
    :untaken
  }

  rows = @pat.send(Server.call_sheet.rows(whose))
  copy (rows.first_where(row => row.card.id == critic_id) else panic("not listed"))
}

// Each as "Lear 5 until Wed 11 Aug, 14:00".
pub fn Office.invitations(self, critic_id: Str) -> List<Text> {
  @row(critic_id).agenda.invitations.map(it => {
    "{it.title} {it.value} until {edinburgh.moment_text(it.until)}"
  })
}
