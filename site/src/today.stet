// The reader's own date, as it was when the page was opened.
import locale
import time
import ./rules/month { Month }

pub var date = locale.local_date(Clock.now()) else time.date(Clock.now())
pub live month = Month.of(@date.year, @date.month)
