import ./helpers { august, august_at, evening }

fn on(day: Int, is_canceled: Bool = false) -> Performance {
  Performance { starts: evening(day), day: august(day), is_canceled }
}

fn run_of(performances: List<Performance>) -> Run { Run { performances, length: 1h } }

fn diary_of(free_days: [Int], days_to_publish: DaysToPublish) -> Diary {
  Diary { free_days: free_days.map(august), days_to_publish }
}

const week = run_of([on(10), on(11), on(12), on(13), on(14), on(15), on(16)])

test "a performance on the day of publication doesn't count" {
  expect week.value(diary_of([10], 2), evening(9)) == 4  // 13 to 16
  expect week.value(diary_of([10], 0), evening(9)) == 6
  expect week.value(diary_of([10], 6), evening(9)) == 0
}

test "a canceled performance is neither attended nor counted" {
  run = run_of([on(10, true), on(11), on(12), on(13, true), on(14), on(15, true)])

  // They come on the 11th, and sell the 14th.
  expect run.value(diary_of([10, 11], 1), evening(9)) == 1
  expect run.value(diary_of([10], 1), evening(9)) == 0
}

test "two performances on one day count as two, and the matinee is the earlier" {
  matinee = Performance { starts: august_at(11, 14), day: august(11) }
  run = run_of([on(10), on(11), matinee])
  expect run.value(diary_of([10], 0), evening(9)) == 2
  expect run.earliest(diary_of([11], 0), evening(9)) == matinee
}

test "a critic's value drops as the curtain goes up, and ends at their last call" {
  diary = diary_of([10, 13, 14], 2)
  expect week.value(diary, evening(10) - 1ms) == 4 and week.value(diary, evening(10)) == 1
  expect week.chase_until(diary, evening(9)) == evening(13)
  expect week.value(diary, evening(13)) == 0 and week.chase_until(diary, evening(13)) is none
}

test "a booking for another show is in the way only if it overlaps" {
  (offset, value) = each((-1h, 4), (-59m, 3), (59m, 3), (1h, 4))
  busy = Span { starts: evening(10) + offset, ends: evening(10) + offset + 1h }
  expect week.value(Diary { ..diary_of([10, 11], 2), busy: [busy] }, evening(9)) == value
}

test "with no performances or no dates, a critic is worth nothing" {
  expect run_of([]).value(diary_of([10], 0), evening(9)) == 0
  expect week.value(diary_of([], 0), evening(9)) == 0
}

type Day = Int where 1 <= it <= 12
type Delay = Int where 0 <= it <= 5

// The plain version turns the pages of a calendar, and shares nothing with the code.
test "matches a day-by-day count" (
  shows: List<(Day, Bool)>,
  free: List<Day>,
  delay: Delay,
  today: Day,
) {
  var seen: Int? = none, left = 0
  for day in today..=12 {
    playing = shows.count(show => show == (day, false))
    if seen is some(visit) and day > visit + delay { left += playing }
    if seen is none and playing > 0 and free.any(it => it == day) { seen = day }
  }

  run = run_of(shows.map(((day, is_canceled)) => on(day, is_canceled)))
  expect run.value(diary_of(free.map(day => Int(day)), delay), evening(today) - 1h) == left
}
