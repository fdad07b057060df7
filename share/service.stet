// A part that's in service, and when it's due. The page and the server both work that out here.
import ./fleet { Label }
import ./removal { RemovalDate }
import ./replay { Interval, max_hours }

pub type Meter = Int where 0 <= it <= 9_999_999, "Enter a whole number, from 0 to 9,999,999."

// What the machine's hour meter said on a day.
pub data Reading { day: RemovalDate, meter: Meter }

// The days from this reading to a later one, counting both.
pub fn Reading.days_through(self, later: Reading) -> Int {
  later.day.day_number() - @day.day_number() + 1
}

// `latest` is none until the meter is read again, so that a corrected fitting leaves no copy of the
// mistake behind.
pub data Service { position: Label = "", fitted: Reading, latest: Reading? = none }

pub fn Service.last_reading(self) -> Reading { @latest else @fitted }

pub fn Service.hours_run(self) -> Int {
  claim result == if @latest is some(latest) { latest.meter - @fitted.meter } else { 0 }

  @last_reading().meter - @fitted.meter
}

// Why a meter can't have read so.
pub type Flaw = before_fitting | below_fitting | too_long | too_fast(days: Int)

pub fn Service.flaw(self) -> Flaw? {
  // The rules and the mutations both call this, so it's said again from the start of each day.
  claim (result is none)
    == if @latest is some(latest) {
      @fitted.day <= latest.day
        and @fitted.meter <= latest.meter <= @fitted.meter + 300_000
        and (latest.meter - @fitted.meter) * 3_600_000
          <= latest.day.start_of_day().ms() - @fitted.day.start_of_day().ms() + 86_400_000
    }

  if @last_reading().day < @fitted.day { return :before_fitting }
  if @hours_run() < 0 { return :below_fitting }
  if @hours_run() > max_hours { return :too_long }
  days = @fitted.days_through(@last_reading())
  if @hours_run() > days * 24 { :too_fast(days) } else { none }
}

// What an engineer can do when the report that marks an entry doesn't fit its change.
pub const advice_if_marked = "If the meter has been read since that removal, correct this entry's fitting to when the next part went in. If the report is of another part, correct its day or position."

pub type Urgency = overdue | due_soon | not_due

pub fn urgency(hours_run: Int, interval: Interval) -> Urgency {
  claim (result is :overdue) == (hours_run > interval)
  claim (result is :due_soon) == (interval * 90 <= hours_run * 100 <= interval * 100)

  if hours_run > interval { return :overdue }
  if hours_run >= interval - interval / 10 { :due_soon } else { :not_due }
}

// How many parts an interval makes overdue, and by how many hours in all.
pub data Backlog { overdue: Int = 0, hours_over: Int = 0 }

pub fn backlog(services: [Service], interval: Interval) -> Backlog {
  claim result.overdue == services.count(service => service.hours_run() > interval)
  claim result.hours_over == services.sum(service => max(0, service.hours_run() - interval))

  var total = Backlog {}
  for service in services {
    if urgency(service.hours_run(), interval) is not :overdue { continue }
    total.overdue += 1
    total.hours_over += service.hours_run() - interval
  }

  total
}
