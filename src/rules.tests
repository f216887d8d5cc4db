// These tests break each rule on purpose. The mutations never do, so nothing else would notice if a
// rule were weakened or removed. Each heading is a file in rules/.
import ./helpers { august, august_at, evening }

const hamlet = Show { details: ShowDetails { title: "Hamlet", venue: "The Caves" } }

const noon = august_at(9, 12)

const lyn = Critic {
  name: "Lyn",
  outlet: "",
  days_to_publish: 2,
  free_days: [8, 9, 10, 11].map(august),
}

fn add_performance(edit db: State, day: Int, is_canceled: Bool = false) {
  starts = evening(day)
  db.performances.put(("hamlet", starts), Performance { starts, day: august(day), is_canceled })
}

fn set_stage(edit db: State, stage: Stage) {
  db.stages.put(("lyn", "hamlet"), SavedStage { stage })
}

fn line_by(author_id: Str) -> Entry { Entry { at: noon, author_id, text: "No answer" } }

// Ann holds Lyn, who is booked for the 10th. The 11th is canceled, and it's noon on the 9th.
fn sample_state() -> State {
  var sample = State {}
  sample.shows.insert("hamlet", hamlet)
  sample.critics.insert("lyn", lyn)
  for day in 8..=12 { add_performance(edit sample, day, is_canceled: day == 11) }
  set_stage(edit sample, :booked(evening(10)))
  sample.history.insert(("lyn", "1"), line_by("ann"))
  sample.holds.insert("lyn", Hold { holder_id: "ann" })
  sample
}

fn unbooked_state() -> State {
  var sample = sample_state()
  set_stage(edit sample, :open)
  sample
}

// Returns whether the rules let this person make this edit. Pat is the only publicist.
fn is_allowed(user_id: Str, make_edit: fn(edit State), now: Moment = noon) -> Bool {
  is_allowed_from(sample_state(), user_id, make_edit, now)
}

fn is_allowed_from(before: State, user_id: Str, make_edit: fn(edit State), now: Moment) -> Bool {
  broken_rule(before, user_id, make_edit, now) is none
}

// `leaver` is someone whose account the change disables.
fn broken_rule(
  before: State,
  user_id: Str,
  make_edit: fn(edit State),
  now: Moment = noon,
  leaver: Str = "",
) -> Text? {
  var after = copy before
  make_edit(edit after)

  (accounts, ids) = team(leaver)
  role = if user_id == "pat" { Role.publicist } else { Role.assistant }
  var tx = saved_state.fake_tx(ids.get(user_id) else never, now, role.rank())
  tx.members = accounts
  saved_state.run_rules(with_ids(before, ids), with_ids(after, ids), edit tx)
  tx.broken_rule.map(rule => Text(rule.text()))
}

// Returns everyone's account, and their ids by name.
fn team(leaver: Str) -> (members.Members, Map<Text, Text>) {
  var tx = saved_state.fake_tx("", noon), ids = Map<Text, Text>()
  for name in ["ann", "bo", "pat"] {
    id = members.add_account(edit tx, "{name}@example.com", members.no_password(), database).id
    if name == leaver {
      members.disable(edit tx, id, members.allowed_by_app(), database)
    }

    ids[name] = id
  }

  (tx.members, ids)
}

// An account's id can't be chosen, so the tests write names, and this puts the ids in their place.
fn with_ids(named: State, ids: Map<Text, Text>) -> State {
  var db = copy named
  db.names.clear()
  for (user, name) in named.names.all().to_list() { db.names.put(ids.get(user) else user, name) }
  for (critic_id, Hold { holder_id }) in named.holds.all().to_list() {
    db.holds.put(critic_id, Hold { holder_id: ids.get(holder_id) else holder_id })
  }

  for (key, entry) in named.history.all().to_list() {
    db.history.put(key, Entry { ..entry, author_id: ids.get(entry.author_id) else entry.author_id })
  }

  db
}

// ## Names

test "only a publicist sets someone else's name" {
  expect is_allowed(each("ann", "pat"), db => db.names.put("ann", "Ann"))
  expect not is_allowed("bo", db => db.names.put("ann", "Ann"))
}

test "nobody is given a name that someone else has, but two who share one can be told apart" {
  var before = sample_state()
  before.names.put("bo", "Bo")
  expect broken_rule(before, each("ann", "pat"), db => db.names.put("ann", each("Bo", " BO")))
    == "nobody is given a name that someone else has"
  expect broken_rule(before, "bo", db => db.names.put("bo", "BO")) is none

  before.names.put("ann", "Bo")
  expect broken_rule(before, "ann", db => db.names.put("ann", each("Bo", "Ann"))) is none
}

// ## Plans

test "only a publicist changes shows, performances and critics" {
  expect is_allowed("pat", db => db.shows.put("lear", hamlet))
  expect not is_allowed("ann", db => db.shows.put("lear", hamlet))
  expect not is_allowed("ann", db => db.shows.remove("hamlet"))
  expect is_allowed("pat", db => add_performance(edit db, 20))
  expect not is_allowed("ann", db => add_performance(edit db, 20))
  expect is_allowed("pat", db => db.critics.put("lyn", Critic { ..lyn, days_to_publish: 9 }))
  expect not is_allowed("ann", db => db.critics.put("lyn", Critic { ..lyn, days_to_publish: 9 }))
  expect not is_allowed("ann", db => db.contacts.put("lyn", Private("lyn", SavedContact {
    details: Contact {},
  })))
}

test "a critic isn't entered twice, but two such entries on file can be edited and told apart" {
  (twin, rule) = (Critic { ..lyn, name: "Lyn\u{200b}" }, "a critic isn't entered twice")
  var before = sample_state()
  expect broken_rule(before, "pat", db => db.critics.put("twin", twin)) == rule

  before.critics.put("twin", twin)
  expect broken_rule(before, "pat", db => db.critics.put("twin", lyn)) == rule
  edited = each(Critic { ..twin, days_to_publish: 9 }, Critic { ..twin, outlet: "The List" })
  expect broken_rule(before, "pat", db => db.critics.put("twin", edited)) is none
}

test "a critic's holder changes their dates, and no other assistant does" {
  busier = Critic { ..lyn, free_days: [august(10)] }
  expect is_allowed("ann", db => db.critics.put("lyn", busier))
  expect not is_allowed("bo", db => db.critics.put("lyn", busier))
}

// ## Holds

test "only a publicist takes a critic from someone, or hands one to someone" {
  bos_hold = Hold { holder_id: "bo" }
  expect is_allowed("pat", db => db.holds.put("lyn", bos_hold))
  expect not is_allowed(each("ann", "bo"), db => db.holds.put("lyn", bos_hold))
  expect is_allowed(each("ann", "pat"), db => db.holds.remove("lyn"))
  expect not is_allowed("bo", db => db.holds.remove("lyn"))
}

test "a critic isn't handed to someone who has left, or left with them" {
  (before, rule) = (sample_state(), "a critic's holder is still on the team")
  hold = Hold { holder_id: each("bo", "nobody") }
  expect broken_rule(before, "pat", db => db.holds.put("lyn", hold), leaver: "bo") == rule
  expect broken_rule(before, "pat", _ => {}, leaver: "ann") == rule
  expect broken_rule(before, "pat", db => db.holds.remove("lyn"), leaver: "ann") is none
}

test "only a critic's holder or a publicist records anything about them" {
  expect is_allowed(each("ann", "pat"), db => set_stage(edit db, :declined))
  expect not is_allowed("bo", db => set_stage(edit db, :declined))
}

// ## Ring-back times

fn put_off(edit db: State, at: Moment) { db.ring_backs.put("lyn", RingBack { at }) }

test "only a critic's holder or a publicist changes their ring-back time" {
  (user_id, is_fine) = each(("ann", true), ("pat", true), ("bo", false))
  var before = sample_state()
  expect is_allowed_from(before, user_id, db => put_off(edit db, evening(9)), noon) == is_fine
  put_off(edit before, evening(10))
  expect is_allowed_from(before, user_id, db => put_off(edit db, evening(9)), noon) == is_fine
  expect is_allowed_from(before, user_id, db => db.ring_backs.remove("lyn"), noon) == is_fine
}

test "a ring-back time is set for after now, and within 30 days" {
  (wait, is_fine) = each((0ms, false), (1ms, true), (30 * 24h, true), (30 * 24h + 1ms, false))
  expect is_allowed("ann", db => put_off(edit db, noon + wait)) == is_fine
}

test "a ring-back time stays when its critic's holder changes" {
  var before = sample_state()
  put_off(edit before, evening(9))
  expect is_allowed_from(before, "pat", db => db.holds.remove("lyn"), noon)
  expect not is_allowed_from(before, "pat", db => {
    db.holds.remove("lyn")
    db.ring_backs.remove("lyn")
  }, noon)
}

// ## Bookings

test "a critic isn't booked into a performance that's past, canceled, off their dates or unknown" {
  expect is_allowed("pat", db => set_stage(edit db, :booked(evening(9))))
  expect not is_allowed("pat", db => set_stage(edit db, :booked(evening(each(8, 11, 12, 13)))))
}

fn book_for_lear(edit db: State, starts: Moment) {
  db.shows.put("lear", hamlet)
  db.performances.put(("lear", starts), Performance { starts, day: edinburgh.day_of(starts) })
  db.stages.put(("lyn", "lear"), SavedStage { stage: :booked(starts) })
}

test "nobody is booked into two shows at once" {
  (gap, is_fine) = each((-1h, true), (-59m, false), (59m, false), (1h, true))
  starts = evening(10) + gap
  expect is_fine == is_allowed("pat", db => book_for_lear(edit db, starts))
}

test "a show isn't lengthened into a critic's booking that's to come" {
  (gap, minutes, now, is_fine) = each(
    (90m, 90, noon, true),
    (90m, 91, noon, false),
    (90m, 91, evening(10) + 89m, false),
    (90m, 91, evening(10) + 90m, true),
    (-1h, 600, noon, true),
    (59m, 61, noon, true),  // They overlapped already.
  )
  var before = sample_state()
  book_for_lear(edit before, evening(10) + gap)
  longer = Show { details: ShowDetails { ..hamlet.details, minutes } }
  expect is_allowed_from(before, "pat", db => db.shows.put("hamlet", longer), now) == is_fine
}

test "the date of a booking that's to come isn't taken off its critic's dates" {
  (user_id, away) = (each("ann", "pat"), Critic { ..lyn, free_days: [8, 9, 11].map(august) })
  expect not is_allowed(user_id, db => db.critics.put("lyn", away), now: evening(10) - 1ms)
  expect is_allowed(user_id, db => db.critics.put("lyn", away), now: evening(10))
  expect is_allowed(user_id, db => {
    db.critics.put("lyn", away)
    set_stage(edit db, :open)
  })
}

test "only a booking whose performance has started can be missed" {
  expect is_allowed("ann", db => set_stage(edit db, :missed(evening(10))), now: evening(10))
  expect not is_allowed("ann", db => set_stage(edit db, :missed(evening(each(8, 10)))))
}

test "a booking or a review isn't deleted with its critic or its show" {
  var before = sample_state()
  stage = each(
    Stage.declined,
    Stage.booked(evening(10)),
    Stage.reviewed(evening(8), Review { published: august(8) }),
  )
  set_stage(edit before, stage)
  expect is_allowed_from(before, "pat", db => db.stages.remove(("lyn", "hamlet")), noon)
    == (stage is :declined)
}

// ## Cancellations

test "canceling a performance puts its critics back on the call list" {
  stage = each(Stage.bumped(evening(10)), Stage.booked(evening(10)), Stage.declined)
  expect (stage is :bumped(_)) == is_allowed("pat", db => {
    add_performance(edit db, 10, is_canceled: true)
    set_stage(edit db, stage)
  })

  expect not is_allowed("pat", db => db.performances.remove(("hamlet", evening(10))))
}

// The rule about seats would refuse this too, so the test asks which rule did.
test "a cancellation that moves nobody breaks the rule about canceling itself" {
  expect broken_rule(sample_state(), "pat", db => add_performance(edit db, 10, is_canceled: true))
    == "canceling a performance puts its critics back on the call list"
}

test "a performance that has been reviewed isn't canceled, even by dropping the review" {
  var before = sample_state()
  set_review(edit before, 8, each(false, true))
  expect not is_allowed_from(before, "pat", db => {
    add_performance(edit db, 8, is_canceled: true)
    set_stage(edit db, :bumped(evening(8)))
  }, noon)
}

const reminder_rule =
  "a reminder of a cancellation stays until its critic knows, is booked again or says no"

test "a reminder of a cancellation stays until its critic knows, is booked again or says no" {
  var before = sample_state()
  set_stage(edit before, :bumped(evening(11)))
  answer = each(Stage.open, Stage.booked(evening(10)), Stage.declined)
  expect is_allowed_from(before, each("ann", "pat"), db => set_stage(edit db, answer), noon)
  expect not is_allowed_from(before, "bo", db => set_stage(edit db, answer), noon)

  expect broken_rule(before, "pat", db => set_review(edit db, 8, false)) == reminder_rule
  expect broken_rule(before, "pat", db => set_stage(edit db, :bumped(evening(9)))) == reminder_rule
  expect broken_rule(before, "pat", db => db.stages.remove(("lyn", "hamlet"))) == reminder_rule
}

test "a show isn't deleted from under a reminder, even if the reminder's row is left" {
  var before = sample_state()
  before.shows.put("lear", hamlet)
  stage = each(Stage.declined, Stage.bumped(evening(11)))
  before.stages.put(("lyn", "lear"), SavedStage { stage })
  expect is_allowed_from(before, "pat", db => db.shows.remove("lear"), noon) == (stage is :declined)
}

// ## Reviews

fn set_review(edit db: State, day: Int, was_booked: Bool) {
  stage = Stage.reviewed(evening(day), Review { published: august(day) })
  db.stages.put(("lyn", "hamlet"), SavedStage { stage, was_booked })
}

test "a review is dated between its performance and today" {
  (seen, published, is_fine) =
    each((8, 8, true), (8, 9, true), (8, 7, false), (8, 10, false), (9, 9, false))
  stage = Stage.reviewed(evening(seen), Review { published: august(published) })
  expect is_allowed_from(unbooked_state(), "ann", db => set_stage(edit db, stage), noon) == is_fine
}

test "a review doesn't cost its critic a booking, when it's recorded or edited" {
  var before = sample_state()
  if each(false, true) { set_review(edit before, 10, true) }
  (day, was_booked) = each((9, false), (10, false), (10, true))
  expect broken_rule(before, "ann", db => set_review(edit db, day, was_booked), now: evening(10))
    == if was_booked { none } else { some("a review doesn't cost its critic a booking") }
}

test "a review can't say that it took the place of a booking that was never made" {
  expect is_allowed("ann", db => set_review(edit db, 10, true), now: evening(10))
  expect not is_allowed_from(unbooked_state(), "ann", db => set_review(edit db, 8, true), noon)
}

test "removing a review only gives back a booking that they had, and that overlaps no other" {
  (was_booked, is_at_lear) = (each(false, true), each(false, true))
  var before = sample_state()
  set_review(edit before, 8, was_booked)
  if is_at_lear { book_for_lear(edit before, evening(8)) }
  expect is_allowed_from(before, "ann", db => set_stage(edit db, :booked(evening(8))), noon)
    == (was_booked and not is_at_lear)
}

// ## History

test "a history is only added to, by its critic's holder or a publicist, in their own name" {
  expect is_allowed("ann", db => db.history.put(("lyn", "2"), line_by("ann")))
  expect not is_allowed("bo", db => db.history.put(("lyn", "2"), line_by(each("ann", "bo"))))
  expect not is_allowed("pat", db => db.history.put(("lyn", "2"), line_by("ann")))
  expect not is_allowed("pat", db => db.history.put(("lyn", "1"), line_by("pat")))
  expect not is_allowed("pat", db => db.history.remove(("lyn", "1")))
}

// ## Valid rows

test "a performance is saved under its own start, with the day that it is in Edinburgh" {
  late = august_at(21, 0, 30)  // It's still the 20th in UTC.
  (starts, day, is_fine) = each((late, 21, true), (late, 20, false), (late + 1h, 21, false))
  performance = Performance { starts, day: august(day) }
  expect is_allowed("pat", db => db.performances.put(("hamlet", late), performance)) == is_fine
}

test "a hold is of a critic on file" {
  expect not is_allowed(each("ann", "pat"), db => db.holds.put("abe", Hold { holder_id: "ann" }))

  var before = sample_state()
  before.critics.put("abe", Critic { ..lyn, name: "Abe" })
  before.holds.put("abe", Hold { holder_id: "ann" })
  expect broken_rule(before, "pat", db => db.critics.remove("abe"))
    == "a hold is of a critic on file"
}

type AboutCritic = contact | ring_back | stage | history

test "nothing is kept about a critic who isn't on file" {
  kind = each(AboutCritic.contact, AboutCritic.ring_back, AboutCritic.stage, AboutCritic.history)
  var before = sample_state()
  rule = "nothing is kept about a critic who isn't on file"
  expect broken_rule(before, "pat", db => add_row_about_abe(edit db, kind)) == rule

  before.critics.put("abe", Critic { ..lyn, name: "Abe" })
  expect broken_rule(before, "pat", db => add_row_about_abe(edit db, kind)) is none
  add_row_about_abe(edit before, kind)
  expect broken_rule(before, "pat", db => db.critics.remove("abe")) == rule
}

fn add_row_about_abe(edit db: State, kind: AboutCritic) {
  match kind {
    :contact => db.contacts.put("abe", Private("abe", SavedContact { details: Contact {} }))
    :ring_back => db.ring_backs.put("abe", RingBack { at: evening(9) })
    :stage => db.stages.put(("abe", "hamlet"), SavedStage { stage: :declined })
    :history => db.history.put(("abe", "1"), line_by("pat"))
  }
}

test "a performance is of a show on file" {
  expect not is_allowed("pat", db => db.shows.remove("hamlet"))
  expect not is_allowed("pat", db => db.performances.put(("lear", noon), Performance(noon)))
}
