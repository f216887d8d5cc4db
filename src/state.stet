// What the server saves. rules.stet has the rules that every change to it follows.
part rules
part rules/bookings, rules/cancellations, rules/history, rules/holds, rules/names
part rules/plans, rules/reviews, rules/ring_backs, rules/valid_rows

import time { Date }
import server/members
import server/private_rows { Private }
import server/saved_state
import server/store
import ../share/edinburgh
import ./roles { Role }
import ./spelling

// A form shows the message that follows each `where`.
pub type UserName = Text
  where not it.is_blank() and it.char_count() <= 100, "Enter a name of up to 100 characters."

// A rule keeps this unique, as one does for critics.
pub data NameIndexes { spelling: store.Index<Text> }

pub NameIndexes is store.Indexes<Text, UserName> {
  fn add_keys(edit self, _id: Text, name: UserName) { @spelling.add(spelling.identity_key(name)) }
}

pub type Title = Text
  where not it.is_blank() and it.char_count() <= 100, "Enter a title of up to 100 characters."

pub type Label = Text where it.char_count() <= 100, "Keep this to 100 characters."
pub type RunningTime = Int where 1 <= it <= 600, "Enter a number of minutes from 1 to 600."

pub data ShowDetails { title: Title, venue: Label, minutes: RunningTime = 60 }
pub data Show { details: ShowDetails }

pub fn Show.length(self) -> Duration {
  // The rules and the mutations both call this, so only this claim would notice a mistake in it.
  claim result.ms() == @details.minutes * 60_000

  1m * @details.minutes
}

// `day` is the date in Edinburgh when it starts.
pub data Performance { starts: Moment, day: Date, is_canceled: Bool = false }

pub fn Performance.new(starts: Moment) -> Performance {
  Performance { starts, day: edinburgh.day_of(starts) }
}

pub type CriticName = UserName
pub type DaysToPublish = Int where 0 <= it <= 60, "Enter a number of days from 0 to 60."
pub type FreeDays = List<Date> where it.size <= 1_000, "Choose up to 1,000 dates."

pub data Critic {
  name: CriticName,
  outlet: Label,
  days_to_publish: DaysToPublish,
  free_days: FreeDays,
}

// Two entries are the same critic if these match, however they were typed.
pub fn Critic.identity(self) -> (Text, Text) {
  (spelling.identity_key(@name), spelling.identity_key(@outlet))
}

// A rule keeps this unique, and not the index, so that the server still starts on entries that an
// earlier release told apart.
pub data CriticIndexes { identity: store.Index<(Text, Text)> }

pub CriticIndexes is store.Indexes<Text, Critic> {
  fn add_keys(edit self, _id: Text, critic: Critic) { @identity.add(critic.identity()) }
}

pub data Contact { phone: Label = "", email: Label = "" }
pub data SavedContact { details: Contact }

pub data Hold { holder_id: Text }

pub data RingBack { at: Moment }

pub type Stars = Int where 1 <= it <= 5, "Give from 1 to 5 stars."
pub type Quote = Text where it.char_count() <= 500, "Keep the quote to 500 characters."

pub type Link = Text
  where it.is_empty()
      or (it.size <= 1_000 and (it.starts_with("https://") or it.starts_with("http://"))),
    "Enter an address that starts with https://."

pub data Review { published: Date, stars: Stars? = none, quote: Quote = "", link: Link = "" }

// Where a critic has got to with a show. Each Moment is the start of one of its performances.
pub type Stage =
  | open
  | declined
  | booked(Moment)
  | bumped(Moment)  // Their performance was canceled, and they may not know yet.
  | missed(Moment)
  | reviewed(Moment, Review)

pub table Stage.is_on_call_list(self) -> Bool {
  :open or :bumped(_) or :missed(_)          => true
  :declined or :booked(_) or :reviewed(_, _) => false
}

// The performance that they have a seat for, or had one for and reviewed.
pub fn Stage.seat(self) -> Moment? {
  if self is :booked(starts) | :reviewed(starts, _) { starts } else { none }
}

// The rules and the index of seats both call `seat`, so only this would notice a mistake in it.
pub proof fn only_bookings_and_reviews_have_seats(stage: Stage) {
  claim match stage {
    :booked(starts) | :reviewed(starts, _) => stage.seat() == starts
    :open | :declined | :bumped(_) | :missed(_) => stage.seat() is none
  }
}

// A row of State.stages. `was_booked` says of a review that it took the place of a booking for the
// same performance.
pub data SavedStage { stage: Stage, was_booked: Bool = false }

// The performance that they're booked for, or were booked for and have reviewed.
pub fn SavedStage.booked_for(self) -> Moment? {
  // The rules and the mutations both call this, so only this claim would notice a mistake in it.
  claim if @stage is :booked(_) or @was_booked { result == @stage.seat() } else { result is none }

  match @stage {
    :booked(starts) => starts
    :reviewed(starts, _) if @was_booked => starts
    else => none
  }
}

pub data StageIndexes { seat: store.Index<(Text, Moment)> }

pub StageIndexes is store.Indexes<(Text, Text), SavedStage> {
  fn add_keys(edit self, key: (Text, Text), saved: SavedStage) {
    if saved.stage.seat() is some(starts) { @seat.add((key.1, starts)) }
  }
}

// A line in a critic's history. It's a note if someone typed it, and otherwise the app wrote it.
pub data Entry { at: Moment, author_id: Text, text: Text, is_note: Bool = false }

pub type State {
  // By user id. Show these to others, and not email addresses.
  pub names: store.Table<Text, UserName, store.InMemory, NameIndexes> = store.Table(),
  pub shows: store.Table<Text, Show> = store.Table(),  // by id

  // By show id and start, so a show's are in order, and it never has two at once.
  pub performances: store.Table<(Text, Moment), Performance> = store.Table(),
  pub critics: store.Table<Text, Critic, store.InMemory, CriticIndexes> = store.Table(),  // by id

  // By critic id, which is also each row's owner. Only access.contact can look inside.
  pub contacts: store.Table<Text, Private<SavedContact>> = store.Table(),

  // By critic id, so there's no way to save two holders for one critic.
  pub holds: store.Table<Text, Hold> = store.Table(),

  // By critic id, so there's one time for all the shows, whoever holds them.
  pub ring_backs: store.Table<Text, RingBack> = store.Table(),

  // By critic id and show id, so a critic can't be booked twice for one show. No row means `open`.
  pub stages: store.Table<(Text, Text), SavedStage, store.InMemory, StageIndexes> = store.Table(),
  pub history: store.Table<(Text, Text), Entry> = store.Table(),  // by critic id and id
}

// The data folder has the stages under their first name.
pub State is store.Tables { stages as "invitations" }

pub fn State.holder_of(self, critic_id: Str) -> Text? {
  // The rules and the mutations both call this, so only this claim would notice a mistake in it.
  claim result == @holds.row(critic_id)?.holder_id

  @holds.get(critic_id)?.holder_id
}

pub fn State.ring_back_of(self, critic_id: Str) -> Moment? {
  claim result == @ring_backs.row(critic_id)?.at

  @ring_backs.get(critic_id)?.at
}

// How many people have a name that reads the same as this one.
pub fn State.people_called(self, name: Str) -> Int {
  @names.count_by(it => it.spelling, spelling.identity_key(name))
}

// All of a show's saved performances, from the earliest.
pub spec fn State.saved_run(self, show_id: Str) -> List<Performance> {
  @performances.entries().filter(((key, _)) => key.0 == show_id).map(((_, saved)) => saved)
}

pub fn State.stage_of(self, critic_id: Str, show_id: Str) -> Stage {
  claim result == (@stages.row((critic_id, show_id))?.stage else Stage.open)

  @stages.get((critic_id, show_id))?.stage else :open
}

pub fn State.seats_at(self, show_id: Str, starts: Moment) -> Int {
  claim if result <= 0 {
    every critic_id: Text { @stage_of(critic_id, show_id).seat() != starts }
  }

  @stages.count_by(it => it.seat, (show_id, starts))
}

// Each of a critic's bookings, as its show's id and its start.
pub fn State.bookings_of(self, critic_id: Str) -> List<(Text, Moment)> {
  // The rules and the mutations both call this too.
  claim every booking in result { @stage_of(critic_id, booking.0) == Stage.booked(booking.1) }
  claim every show_id: Text {
    if @stage_of(critic_id, show_id) is :booked(starts) { result.has((show_id, starts)) }
  }

  @stages.all().under(critic_id).to_list().filter_map(((key, saved)) => {
    if saved.stage is :booked(starts) { some((copy key.1, starts)) } else { none }
  })
}

// The ids of the critics who are still to be told of a cancellation in a show.
pub fn State.critics_to_tell(self, show_id: Str) -> List<Text> {
  // The rules and the mutations both call this too.
  claim every critic_id: Text {
    result.has(critic_id)
      == (@critics.row(critic_id) is not none and @stage_of(critic_id, show_id) is :bumped(_))
  }

  @critics.all().keys().filter(critic_id => @stage_of(critic_id, show_id) is :bumped(_))
}

pub const database = saved_state.Database<State>.new()

// Users sign in with an email address that they've shown is theirs. Their session is in a cookie.
pub const store_options: saved_state.Options = saved_state.Options {
  members: members.Options {
    token_transport: :cookie,
    names: :confirmed_emails,
    top_role: Role.publicist.rank(),  // so that a publicist who leaves can be removed by another
  },
}
