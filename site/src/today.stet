// The date where the person is, which decides what's late.
import locale
import time

pub var today = locale.local_date(Clock.now())

// A desk is often left open overnight.
task follow_the_clock {
  loop {
    await sleep(5m)
    @today = locale.local_date(Clock.now())
  }
}

pub fn days_late(due_on: time.Date) -> Int {
  if @today is some(today) { max(0, time.days_between(due_on, today)) } else { 0 }
}

// Only something that's still outstanding can be late.
pub view DueDate(due_on: time.Date, is_outstanding: Bool) {
  <span class="two-lines">
    {locale.date(due_on)}
    if is_outstanding and days_late(due_on) > 0 {
      <small class="late">"{days_late(due_on).with_noun("day", "days")} late"</small>
    }
  </span>
}
