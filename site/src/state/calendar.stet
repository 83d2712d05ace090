// The date in the kitchen, by the device's clock.
import locale
import time { Date }

pub var date = read_clock()

fn read_clock() -> Date { locale.local_date(Clock.now()) else time.date(Clock.now()) }

// `date` can be a minute behind, so call this before recording anything.
pub fn catch_up() { @date = read_clock() }

// The page may stay open for weeks.
task follow_clock {
  loop {
    await sleep(1m)
    catch_up()
  }
}
