// What the scenes share. They're set in August 2027, when Edinburgh is an hour ahead of UTC.
import calls { Edit, Seen }
import test_tabs { BrowserTab, css }
import time { Date, TimeOfDay }
import server/scenarios { TestClient, move_clock }
import ./account { signed_in }
import ../share/edinburgh
import ./call_list
import ./call_sheet { SheetRow, Whose }
import ./critics { Card, CriticDetails }
import ./history
import ./holds
import ./invitations { Standing }
import ./main { play }
import ./people { invited }
import ./performances { Listing }
import ./prospects
import ./ring_backs
import ./shows
import ./state { Contact, FreeDays, RunningTime, ShowDetails, Stage, Title }

// ## Times

pub fn august(day: Int) -> Date { Date.of(2027, 8, day) else panic("August has 31 days") }
pub fn clock(hour: Int, minute: Int) -> TimeOfDay { TimeOfDay.of(hour, minute, 0) else never }

// A time on Edinburgh's clock. This doesn't use share/edinburgh.stet, so that the tests check that.
pub fn august_at(day: Int, hour: Int, minute: Int = 0) -> Moment {
  ahead_of_utc = 1h
  august(day).at(clock(hour, minute)) - ahead_of_utc
}

// When Hamlet starts.
pub fn evening(day: Int) -> Moment { august_at(day, 19, 30) }

// The usual time to ring a critic back.
pub const friday = august_at(13, 10)

pub fn set_clock(moment: Moment) { move_clock(moment - Clock.now()) }

// ## The office

// Pat is the publicist, and Ann and Bo are assistants.
pub data Office {
  pat: TestClient,
  ann: TestClient,
  bo: TestClient,
  ann_id: Text,
  bo_id: Text,
  hamlet: TestShow,
}

// A scene starts from one of these two offices, and neither has any critics yet.

// It's 10:00 on Monday 9 August. Hamlet plays each evening from Sunday 8 to Wednesday 18, but not
// on Monday 16, so it has nine performances left.
pub fn in_office(scene: fn(Office)) { play(() => scene(open_office())) }

// It's noon on Tuesday 10 August, and Hamlet plays each evening until Saturday 14.
pub fn in_week(scene: fn(Office)) {
  play(() => scene(open_office(now: august_at(10, 12), days: [10, 11, 12, 13, 14])))
}

pub fn open_office(
  now: Moment = august_at(9, 10),
  days: [Int] = [8, 9, 10, 11, 12, 13, 14, 15, 17, 18],
) -> Office {
  set_clock(now)
  (pat, (ann, ann_id), (bo, bo_id)) = (signed_in("admin"), invited("Ann"), invited("Bo"))
  details = ShowDetails { title: "Hamlet", venue: "The Caves" }
  Office { pat, ann, bo, ann_id, bo_id, hamlet: TestShow(pat, bo, details, days, clock(19, 30)) }
}

// ## Shows

// A show that plays at one time of day, so its helpers name a performance by its day in August.
pub data TestShow { id: Text, start_time: TimeOfDay, publicist: TestClient, assistant: TestClient }

fn TestShow.new(
  publicist: TestClient,
  assistant: TestClient,
  details: ShowDetails,
  days: [Int],
  start_time: TimeOfDay,
) -> TestShow {
  id = publicist.send(Server.shows.add(details))
  if not days.is_empty() {
    _ = publicist.send(Server.performances.add(id, days.map(august), start_time))
  }

  TestShow { id, start_time, publicist, assistant }
}

pub fn Office.add_show(
  self,
  title: Title,
  days: [Int],
  start_time: TimeOfDay,
  minutes: RunningTime = 60,
) -> TestShow {
  TestShow(@pat, @bo, ShowDetails { title, venue: "", minutes }, days, start_time)
}

// Unless given other days, Lear plays at 14:00 from Tuesday 10 to Monday 16.
pub fn Office.add_lear(self, days: [Int] = [10, 11, 12, 13, 14, 15, 16]) -> TestShow {
  @add_show("Lear", days, clock(14, 0))
}

// Adds a show with one performance, at noon on this day. That's canceled with the critic booked.
pub fn Office.add_canceled_show(self, title: Title, critic_id: Str, day: Int) {
  show = @add_show(title, [day], clock(12, 0))
  show.book(critic_id, day)
  show.cancel(day)
}

pub fn TestShow.starts(self, day: Int) -> Moment {
  august_at(day, @start_time.hour, @start_time.minute)
}

pub fn TestShow.listing(self, day: Int) -> Listing {
  listings = @publicist.send(Server.performances.calendar(@id)).listings
  copy (listings.first_where(listing => listing.day == august(day)) else panic("not listed"))
}

// What a screen that showed this stage would send.
pub fn TestShow.seen(self, critic_id: Str, stage: Stage = :open) -> Seen<Standing> {
  Seen.of(Standing { critic_id, show_id: @id, stage })
}

pub fn TestShow.book(self, critic_id: Str, day: Int) {
  @publicist.send(Server.invitations.book(@seen(critic_id), @starts(day)))
}

pub fn TestShow.decline(self, critic_id: Str) {
  @publicist.send(Server.invitations.decline(@seen(critic_id)))
}

pub fn TestShow.cancel(self, day: Int) {
  @publicist.send(Server.performances.cancel(Seen.of(@listing(day))))
}

// Each critic on the call list, as "Lyn 4".
pub fn TestShow.call_list(self) -> List<Text> {
  calls = @publicist.send(Server.call_list.for_show(@id)).calls
  calls.map(call => "{call.card.name} {call.outlook.value()}")
}

// The names under "Ring these first".
pub fn TestShow.ring_first(self) -> List<Text> {
  show = @assistant.send(Server.shows.one(@id))
  expect @assistant.send(Server.shows.list()).has(show)
  show.next_calls.map(call => call.name)
}

// ## Critics

const usual_contact = Contact { phone: "07700 900123", email: "critic@example.com" }

// `free_days` are in August.
pub fn critic_details(
  name: Str,
  free_days: [Int],
  days_to_publish: Int = 2,
  outlet: Str = "The Stage",
  contact: Contact = usual_contact,
) -> CriticDetails {
  CriticDetails { name, outlet, days_to_publish, free_days: free_days.map(august), contact }
}

// Returns the new critic's id.
pub fn Office.add_critic(
  self,
  name: Str,
  free_days: [Int],
  days_to_publish: Int = 2,
  outlet: Str = "The Stage",
  contact: Contact = usual_contact,
) -> Text {
  details = critic_details(name, free_days, days_to_publish, outlet, contact)
  @pat.send(Server.critics.add(details))
}

pub fn Office.card(self, critic_id: Str) -> Card { @pat.send(Server.critics.one(critic_id)) }

// Adds a critic, whom Ann takes.
pub fn Office.anns_critic(self, name: Str, free_days: [Int], days_to_publish: Int = 2) -> Text {
  id = @add_critic(name, free_days, days_to_publish)
  @ann.send(Server.holds.take_on(id))
  id
}

// For `in_week`. Ann holds Lyn, who can attend all of Hamlet and publishes the next day. Books her
// for `booked`, and then moves to noon on Wednesday 11.
pub fn Office.add_lyn(self, booked: Int?) -> Text {
  lyn = @anns_critic("Lyn", [10, 11, 12, 13, 14], 1)
  if booked is some(day) { @hamlet.book(lyn, day) }
  set_clock(august_at(11, 12))
  lyn
}

// `a` to `d` are critics' ids.
pub data Cast { lear: TestShow, a: Text, b: Text, c: Text, d: Text }

// For `in_week`. Adds Lear and four critics. Ann holds A, B and C, and nobody holds D.
pub fn Office.add_cast(self) -> Cast {
  Cast {
    lear: @add_lear(),
    a: @anns_critic("A", [10, 11, 12, 13, 14], 1),
    b: @anns_critic("B", [11], 0),
    c: @anns_critic("C", [], 0),
    d: @add_critic("D", [12], 2),
  }
}

// Where a critic has got to with each show, from the newest.
pub fn Office.stages(self, critic_id: Str) -> List<Stage> {
  @pat.send(Server.prospects.for_critic(critic_id)).map(prospect => prospect.stage)
}

// The newest line comes first.
pub fn Office.history(self, critic_id: Str) -> List<Text> {
  @pat.send(Server.history.of_critic(critic_id, none)).lines.map(line => line.text)
}

pub fn Office.set_dates(self, critic_id: Str, days: [Int]) {
  change = Edit.of(@card(critic_id).free_days, FreeDays.of(days.map(august)) else never)
  _ = @pat.send(Server.critics.set_dates(critic_id, change))
}

// Ann sets the critic's ring-back time. Returns the refusal, if there is one.
pub fn Office.put_off(self, critic_id: Str, at: Moment) -> Text? {
  seen = Seen.of(@card(critic_id).ring_back)
  @ann.send(Server.ring_backs.set(critic_id, seen, at)) catch e { return e.message }
  none
}

// ## The sheet of calls

// Each row of a sheet as Ann sees it, as "to_invite B".
pub fn Office.sheet(self, whose: Whose = :mine) -> List<Text> {
  @ann.send(Server.call_sheet.rows(whose)).map(row => "{heading_name(row)} {row.card.name}")
}

pub fn heading_name(row: SheetRow) -> Text { row.heading?.name else "none" }

// A critic's row, on the sheet of whoever holds them.
pub fn Office.row(self, critic_id: Str) -> SheetRow {
  whose: Whose = if @card(critic_id).holder is some(holder) {
    :colleague(holder.id)
  } else {
    :untaken
  }

  rows = @pat.send(Server.call_sheet.rows(whose))
  copy (rows.first_where(row => row.card.id == critic_id) else panic("not listed"))
}

// Each as "Lear 5 until Wed 11 Aug, 14:00".
pub fn Office.invitations(self, critic_id: Str) -> List<Text> {
  @row(critic_id).agenda.invitations.map(it => {
    "{it.title} {it.value} until {edinburgh.moment_text(it.chase_until)}"
  })
}

// ## Using a page

pub fn click_all(tab: BrowserTab, labels: [Str]) {
  for label in labels { tab.click(label) }
}

// The headings of a call list, a sheet or a search, and the names under them.
pub fn outline(tab: BrowserTab) -> List<Text> { tab.texts(css(":is(.calls, .sheet) :is(h2, h3)")) }

// The invitations on a sheet or in a search, as "Lear 5".
pub fn invitations_on(tab: BrowserTab, among: Str = ".invitation") -> List<Text> {
  (titles, values) = (tab.texts(css("{among} a")), tab.texts(css("{among} strong")))
  List.filled_by(titles.size, i => "{titles[i]} {values[i].cut(' ').0}")
}

// What a critic's own screen says of each show, from the newest.
pub fn summaries(tab: BrowserTab) -> List<Text> { tab.texts(css(".prospects small")) }

// The words of the dialog that's open.
pub fn question(tab: BrowserTab) -> List<Text> { tab.texts(css("dialog :is(h2, p)")) }
