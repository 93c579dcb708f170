// The reader's own date, which is kept up while the page stays open.
import locale
import time
import ./rules/month { Month }

pub var date = look_up_date()
pub live month = Month.of(@date.year, @date.month)

fn look_up_date() -> time.Date { locale.local_date(Clock.now()) else time.date(Clock.now()) }

// One wait until midnight would run late, since a timer stops while the computer sleeps.
task keep_up {
  loop {
    await sleep(1m)
    @date = look_up_date()
  }
}
