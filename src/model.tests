// Runs the real server beside a plain model of NOTES.md. After each random step, the two have to
// agree on whether it was allowed, and on every call list, sheet and search, and a refusal has to
// leave the critic as they were. The model shares no code with the server.
import calls { Edit, Seen }
import random
import time { TimeOfDay }
import server/scenarios { TestClient }
import ./call_list
import ./call_sheet { SheetRow, Whose }
import ./critics
import ./helpers {
  Office, TestShow, august, august_at, clock, evening, heading_name, in_office, set_clock,
}
import ./holds
import ./invitations
import ./performances
import ./prospects
import ./reviews
import ./ring_backs
import ./shows
import ./state { FreeDays, Review, Stage, Title }

with scenarios

type Person = pat | ann | bo

table Writer | delay: Int {
  abe        | 0
  lyn        | 5
}

// They play on the same days and last an hour, so they always overlap.
table Play | title: Title | offset: Duration | start_time: TimeOfDay {
  hamlet   | "Hamlet"     | 0m               | clock(19, 30)
  lear     | "Lear"       | 30m              | clock(20, 0)
}

const run_days = [8, 9, 10, 11, 12, 13, 14, 15, 17, 18]

type Action =
  | take_on
  | let_go
  | toggle_date
  | book
  | decline
  | reopen
  | miss
  | review
  | remove_review
  | cancel
  | reinstate
  | delete_performance
  | delete_show
  | delete_critic
  | clear_dates
  | put_off
  | clear_ring_back

// An action ignores the parts that it doesn't need. Whatever is deleted is entered again at once.
data Step { action: Action, person: Person, writer: Writer, play: Play, day: Int }

type Progress = open | declined | booked(Int) | bumped(Int) | missed(Int) | reviewed(Int, Bool)

// It's always morning, so a performance has started if its day is before today.
data Model {
  today: Int = 9,
  canceled: Set<(Play, Int)> = Set(),
  free: Set<(Writer, Int)> = Set(),
  holders: Map<Writer, Person> = Map(),
  progress: Map<(Writer, Play), Progress> = Map(),
  ring_backs: Map<Writer, Moment> = Map(),
}

fn Model.at(self, writer: Writer, play: Play) -> Progress {
  @progress.get((writer, play)) else :open
}

fn Model.is_elsewhere(self, writer: Writer, play: Play, day: Int) -> Bool {
  Play.all.any(other => other != play and @at(writer, other) == Progress.booked(day))
}

fn Model.can_attend(self, writer: Writer, play: Play, day: Int) -> Bool {
  day >= @today
    and not @canceled.has((play, day))
    and @free.has((writer, day))
    and not @is_elsewhere(writer, play, day)
}

// Returns whether the step is allowed. If it isn't, nothing changes.
fn Model.apply(edit self, step: Step) -> Bool {
  Step { action, person, writer, play, day } = step
  holder = copy @holders.get(writer)
  match action {
    :take_on if holder is none or holder == person => @holders[writer] = person
    :let_go if holder == person => _ = @holders.swap_remove(writer)
    :take_on | :let_go => return false
    :cancel => return person is :pat and @cancel(play, day)
    :reinstate if person is :pat => _ = @canceled.swap_remove((play, day))
    :delete_performance if person is :pat => return @delete_performance(play, day)
    :delete_show if person is :pat => return @delete_show(play)
    :delete_critic if person is :pat => return @delete_critic(writer)
    :reinstate | :delete_performance | :delete_show | :delete_critic => return false
    _ if person is not :pat and holder != person => return false
    :toggle_date if not @free.has((writer, day)) => _ = @free.add((writer, day))
    :toggle_date => {
      if day >= @today and Play.all.any(it => @at(writer, it) == Progress.booked(day)) {
        return false
      }

      _ = @free.swap_remove((writer, day))
    }
    :clear_dates => {
      if Play.all.any(it => @at(writer, it) is :booked(seat) and seat >= @today) { return false }
      for each_day in 1..=31 { _ = @free.swap_remove((writer, each_day)) }
    }
    :put_off if day < @today or @is_too_late(writer, starts(play, day)) => return false
    :put_off => @ring_backs[writer] = starts(play, day)
    :clear_ring_back => _ = @ring_backs.swap_remove(writer)
    else => {
      @progress[(writer, play)] = @next(step) else return false
      if action is :book | :decline and @is_due(writer) { _ = @ring_backs.swap_remove(writer) }
    }
  }

  true
}

fn Model.cancel(edit self, play: Play, day: Int) -> Bool {
  if Writer.all.any(it => @at(it, play) is :reviewed(seen, _) and seen == day) { return false }
  _ = @canceled.add((play, day))
  for writer in Writer.all {
    if @at(writer, play) == Progress.booked(day) { @progress[(writer, play)] = :bumped(day) }
  }

  true
}

fn Model.delete_performance(edit self, play: Play, day: Int) -> Bool {
  if Writer.all.any(it => @at(it, play) is :booked(seat) | :reviewed(seat, _) and seat == day) {
    return false
  }

  _ = @canceled.swap_remove((play, day))
  true
}

fn Progress.may_be_forgotten(self) -> Bool { self is :open | :declined | :missed(_) }

fn Model.delete_show(edit self, play: Play) -> Bool {
  if not Writer.all.all(it => @at(it, play).may_be_forgotten()) { return false }
  for writer in Writer.all { @progress[(writer, play)] = :open }
  for day in run_days { _ = @canceled.swap_remove((play, day)) }
  true
}

fn Model.delete_critic(edit self, writer: Writer) -> Bool {
  if not Play.all.all(it => @at(writer, it).may_be_forgotten()) { return false }
  for play in Play.all { @progress[(writer, play)] = :open }
  for day in run_days { _ = @free.add((writer, day)) }
  _ = @holders.swap_remove(writer)
  _ = @ring_backs.swap_remove(writer)
  true
}

// Returns where a step takes its critic, or none if it's refused.
fn Model.next(self, step: Step) -> Progress? {
  Step { action, writer, play, day, .. } = step
  current = @at(writer, play)
  match (action, current) {
    (:remove_review, :reviewed(seen, true)) if not @is_elsewhere(writer, play, seen) =>
      :booked(seen)
    (:remove_review, :reviewed(_, _)) => :open
    (_, :reviewed(_, _)) => none
    (:book, :booked(earlier)) if earlier < @today => none
    (:book, _) if @can_attend(writer, play, day) => :booked(day)
    (:decline, :open | :bumped(_) | :missed(_)) => :declined
    (:reopen, _) => :open
    (:miss, :booked(seen)) if seen < @today => :missed(seen)
    (:review, :bumped(_)) => none
    (:review, :booked(seat)) if seat != day => none
    (:review, _) if day < @today and not @canceled.has((play, day)) =>
      :reviewed(day, current == Progress.booked(day))
    else => none
  }
}

// A row of a call list. `visits` are the performances that the critic can attend.
data Row { name: Text, value: Int, chase_until: Moment?, advice: Text, visits: List<Moment> }

fn starts(play: Play, day: Int) -> Moment { evening(day) + play.offset }

fn Model.left(self, writer: Writer, play: Play, seen: Int) -> Int {
  run_days.count(day => day > seen + writer.delay and not @canceled.has((play, day)))
}

fn Model.call_list(self, play: Play) -> List<Row> {
  to_book = Writer.all.filter(it => @at(it, play) is :open | :bumped(_) | :missed(_))
  is_running = run_days.any(day => day >= @today and not @canceled.has((play, day)))
  rows = to_book.map(writer => {
    days = run_days.filter(day => @can_attend(writer, play, day))
    value = days.first().map(day => @left(writer, play, day)) else 0
    is_to_ask = is_running and not @free.any(it => it.0 == writer)
    Row {
      name: writer.name,
      value,
      advice: if is_to_ask { "ask_for_dates" } else if value > 0 { "chase" } else { "give_up" },
      chase_until: days
        .last_where(day => @left(writer, play, day) > 0)
        .map(day => starts(play, day)),
      visits: days.map(day => starts(play, day)),
    }
  })

  rows.sorted_by(
    row => (-row.value, row.chase_until else Moment.epoch(), row.advice == "give_up", copy row.name)
  )
}

fn Model.stage(self, writer: Writer, play: Play) -> Stage {
  match @at(writer, play) {
    :open => :open
    :declined => :declined
    :booked(day) => :booked(starts(play, day))
    :bumped(day) => :bumped(starts(play, day))
    :missed(day) => :missed(starts(play, day))
    :reviewed(day, _) => :reviewed(starts(play, day), Review { published: august(day) })
  }
}

// ## The sheets

// Each of a critic's invitations, as its value, its "chase until" time and its title.
fn Model.invitations(self, writer: Writer) -> List<(Int, Moment, Text)> {
  var found = List<(Int, Moment, Text)>()
  for play in Play.all {
    for row in @call_list(play) {
      if row.name == writer.name and row.value > 0 {
        found.push((row.value, row.chase_until else never, Text(play.title)))
      }
    }
  }

  found.sorted_by(it => (-it.0, it.1))
}

fn Model.is_too_late(self, writer: Writer, at: Moment) -> Bool {
  invited = @invitations(writer)
  not invited.is_empty() and invited.all(it => it.1 <= at)
}

fn Model.is_due(self, writer: Writer) -> Bool {
  @ring_backs.get(writer) is some(at) and at < august_at(@today, 10)
}

// A row of a sheet.
data Entry {
  name: Text,
  heading: Text,
  ring_back: Moment?,
  cannot_wait: Bool,
  to_tell: List<Moment>,
  overdue: List<(Text, Int)>,
  invited: List<(Int, Moment, Text)>,
}

// Returns a critic's row with its place on the sheet, or none if they aren't listed.
fn Model.entry(self, writer: Writer) -> (Entry, (Int, Int, Int))? {
  var to_tell = List<Moment>(), late = List<(Int, Text, Int)>(), is_wanted = false
  for play in Play.all {
    going_ahead = run_days.filter(day => not @canceled.has((play, day)))
    left = going_ahead.count(day => day > @today)
    progress = @at(writer, play)
    if progress is :bumped(day) { to_tell.push(starts(play, day)) }
    if progress is :booked(day) and day + writer.delay < @today and left > 0 {
      late.push((day + writer.delay, Text(play.title), left))
    }

    if progress is :open | :bumped(_) | :missed(_) and going_ahead.any(day => day >= @today) {
      is_wanted = true
    }
  }

  to_tell.sort()
  late.sort()
  (invited, ring_back) = (@invitations(writer), copy @ring_backs.get(writer))
  cannot_wait = ring_back is some(at) and @is_too_late(writer, at)
  (heading, place) = if not to_tell.is_empty() {
    ("to_tell", (1, 0, to_tell[0].ms()))
  } else if ring_back is some(at) and @is_due(writer) {
    ("ring_back_now", (2, 0, at.ms()))
  } else if ring_back is some(at) and not cannot_wait {
    ("later", (6, 0, at.ms()))
  } else if not invited.is_empty() {
    ("to_invite", (3, -invited[0].0, invited[0].1.ms()))
  } else if not late.is_empty() {
    ("review_overdue", (4, 0, late[0].0))
  } else if is_wanted and not @free.any(it => it.0 == writer) {
    ("ask_for_dates", (5, 0, 0))
  } else {
    return none
  }

  overdue = late.map(it => (copy it.1, it.2))
  (Entry { name: writer.name, heading, ring_back, cannot_wait, to_tell, overdue, invited }, place)
}

fn Model.sheet(self, holder: Person?) -> List<Entry> {
  held = Writer.all.filter(writer => @holders.get(writer) == holder)
  held.filter_map(writer => @entry(writer)).sorted_by(it => (it.1, copy it.0.name)).map(it => it.0)
}

// Both critics have the same outlet and the same number.
fn Model.found(self, person: Person, is_by_number: Bool) -> List<Entry> {
  found = Writer.all.filter(it => not is_by_number or person is :pat or @holders.get(it) == person)
  found.map(writer => @entry(writer)?.0 else Entry {
    name: writer.name,
    heading: "none",
    ring_back: none,
    cannot_wait: false,
    to_tell: [],
    overdue: [],
    invited: [],
  })
}

fn Model.ring_first(self, play: Play) -> List<Text> {
  later = Writer.all.filter(it => @entry(it)?.0.heading == "later").map(it => Text(it.name))
  @call_list(play).filter(row => row.value > 0 and not later.has(row.name)).map(row => row.name)
}

// ## The server

// The lists are in the order of Play.all and Writer.all.
data Served { office: Office, shows: List<TestShow>, critic_ids: List<Text> }

// Returns whether the server took the step.
fn Served.apply(self, model: Model, step: Step) -> Bool {
  Step { action, person, writer, play, day } = step
  client = [copy @office.pat, copy @office.ann, copy @office.bo][Int(person)]
  (critic_id, show) = (@critic_ids[Int(writer)], @shows[Int(play)])
  seen = show.seen(critic_id, model.stage(writer, play))
  ring_back = Seen.of(copy model.ring_backs.get(writer))
  reply = match action {
    :take_on => client.post_call(Server.holds.take_on(critic_id))
    :let_go => client.post_call(Server.holds.let_go(critic_id))
    :book => client.post_call(Server.invitations.book(seen, starts(play, day)))
    :decline => client.post_call(Server.invitations.decline(seen))
    :reopen => client.post_call(Server.invitations.reopen(seen))
    :miss => client.post_call(Server.invitations.record_miss(seen))
    :review => client.post_call(Server.reviews.record(seen, starts(play, day), Review {
      published: august(day),
    }))
    :remove_review => client.post_call(Server.reviews.remove(seen))
    :cancel => client.post_call(Server.performances.cancel(Seen.of(show.listing(day))))
    :reinstate => client.post_call(Server.performances.reinstate(Seen.of(show.listing(day))))
    :delete_performance => client.post_call(Server.performances.delete(Seen.of(show.listing(day))))
    :delete_show => client.post_call(Server.shows.delete(show.id, Seen.of(play.title)))
    :delete_critic => client.post_call(Server.critics.delete(critic_id, Seen.of(writer.name)))
    :put_off => client.post_call(Server.ring_backs.set(critic_id, ring_back, starts(play, day)))
    :clear_ring_back => client.post_call(Server.ring_backs.clear(critic_id, ring_back))
    :clear_dates => client.post_call(
      Server.critics.set_dates(critic_id, Edit.of(@office.card(critic_id).free_days, []))
    )
    :toggle_date => {
      dates = @office.card(critic_id).free_days
      toggled = if dates.has(august(day)) {
        dates.filter(it => it != august(day))
      } else {
        dates + [august(day)]
      }

      client.post_call(
        Server.critics.set_dates(critic_id, Edit.of(dates, FreeDays.of(toggled) else never))
      )
    }
  }

  // A refusal has to come from the mutation, and not from a broken rule.
  expect reply.status() < 500
  reply.status() == 200
}

fn Served.enter_again(edit self, step: Step) {
  Step { action, writer, play, day, .. } = step
  match action {
    :delete_performance => _ = @office.pat.send(
      Server.performances.add(@shows[Int(play)].id, [august(day)], play.start_time)
    )
    :delete_show => @shows[Int(play)] = @office.add_show(play.title, run_days, play.start_time)
    :delete_critic =>
      @critic_ids[Int(writer)] = @office.add_critic(writer.name, run_days, writer.delay)
    else => {}
  }
}

// In the order of Play.all.
fn Served.stages(self, writer: Writer) -> List<Stage> {
  prospects = @office.bo.send(Server.prospects.for_critic(@critic_ids[Int(writer)]))
  prospects
    .sorted_by(it => @shows.find_where(show => show.id == it.show_id) else never)
    .map(it => it.stage)
}

// A critic's holder, dates, contact details and history.
fn Served.file_on(self, writer: Writer) -> (critics.Card, List<Text>) {
  id = @critic_ids[Int(writer)]
  (@office.card(id), @office.history(id))
}

fn Served.call_list(self, play: Play) -> List<Row> {
  @office.bo.send(Server.call_list.for_show(@shows[Int(play)].id)).calls.map(call => Row {
    name: call.card.name,
    value: call.outlook.value(),
    chase_until: call.outlook.chase_until(),
    advice: match call.outlook {
      :chase(_, _) => "chase"
      :ask_for_dates => "ask_for_dates"
      :give_up => "give_up"
    },
    visits: call.chances.map(chance => chance.starts),
  })
}

fn Served.sheet(self, holder: Person?) -> List<Entry> {
  (client, whose) = match holder {
    some(person) => ([copy @office.pat, copy @office.ann, copy @office.bo][Int(person)], Whose.mine)
    none => (copy @office.bo, Whose.untaken)
  }

  client.send(Server.call_sheet.rows(whose)).map(entry_of)
}

fn Served.found(self, person: Person, is_by_number: Bool) -> List<Entry> {
  client = [copy @office.pat, copy @office.ann, copy @office.bo][Int(person)]
  number = ["+44 7700 900", "447700900123", "0044 7700.900.123"][Int(person)]
  typed = if is_by_number { number } else { "stage" }
  client.send(Server.call_sheet.find(typed)).map(entry_of)
}

fn entry_of(row: SheetRow) -> Entry {
  Entry {
    name: row.card.name,
    heading: heading_name(row),
    ring_back: row.card.ring_back,
    cannot_wait: row.cannot_wait,
    to_tell: row.agenda.cancellations.map(it => it.starts),
    overdue: row.agenda.overdue.map(it => (copy it.title, it.left)),
    invited: row.agenda.invitations.map(it => (it.value, it.chase_until, copy it.title)),
  }
}

fn Served.ring_first(self, play: Play) -> List<Text> {
  @office.bo.send(Server.shows.one(@shows[Int(play)].id)).next_calls.map(call => call.name)
}

// Most steps are the publicist's, and name a day near today or the one that's booked. Half are
// what would come next for that critic. Otherwise nearly all would be refused.
fn random_step(edit rng: random.Rng, model: Model) -> Step {
  (writer, play) = (Writer.all[rng.below(2)], Play.all[rng.below(2)])
  nearby = model.today - 1 + rng.below(3)
  likely: Action = match model.at(writer, play) {
    :booked(_) => [Action.miss, :review, :cancel][rng.below(3)]
    :bumped(_) => [Action.delete_show, :delete_critic, :review, :book][rng.below(4)]
    :reviewed(_, _) => :remove_review
    else => [Action.book, :book, :book, :put_off][rng.below(4)]
  }

  Step {
    action: if rng.below(2) == 0 { likely } else { Action.all[rng.below(Action.all.size)] },
    person: if rng.below(2) == 0 { :pat } else { Person.all[rng.below(3)] },
    writer,
    play,
    day: if model.at(writer, play) is :booked(day) | :bumped(day) and rng.below(2) == 0 {
      day
    } else {
      nearby
    },
  }
}

test "the server agrees with a plain model, over five busy days" {
  set_time_limit(5m)
  seed = each(0..40)
  in_office(office => {
    in_order = [copy office.hamlet, office.add_show("Lear", run_days, Play.lear.start_time)]
    critic_ids = Writer.all.map(it => office.add_critic(it.name, run_days, it.delay))
    var served = Served { office, shows: in_order, critic_ids }
    var model = Model {}, rng = random.new(seed)
    for writer in Writer.all {
      for day in run_days { _ = model.free.add((writer, day)) }
    }

    for _ in 0..5 {
      for _ in 0..25 {
        step = random_step(edit rng, model)
        file = served.file_on(step.writer)
        was_taken = served.apply(model, step)
        expect was_taken == model.apply(step)
        if was_taken {
          served.enter_again(step)
        } else {
          expect served.file_on(step.writer) == file
        }

        for play in Play.all { expect served.call_list(play) == model.call_list(play) }
        for play in Play.all { expect served.ring_first(play) == model.ring_first(play) }
        for holder in [none, some(Person.pat), some(:ann), some(:bo)] {
          expect served.sheet(holder) == model.sheet(holder)
        }

        for is_by_number in [false, true] {
          expect served.found(step.person, is_by_number) == model.found(step.person, is_by_number)
        }

        expect served.stages(step.writer) == Play.all.map(play => model.stage(step.writer, play))
      }

      model.today += 1
      set_clock(august_at(model.today, 10))
    }
  })
}
