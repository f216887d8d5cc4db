// What to do about a critic who is on a show's call list. src/valuation.stet works it out.

pub type Outlook = chase(value: Int, chase_until: Moment) | ask_for_dates | give_up

pub fn Outlook.value(self) -> Int {
  if self is :chase(value, _) { value } else { 0 }
}

pub fn Outlook.chase_until(self) -> Moment? {
  if self is :chase(_, chase_until) { chase_until } else { none }
}
