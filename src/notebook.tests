// One job as the generated seasons note it down, judged by the rules in NOTES.md. This calls none
// of the server's code. Heads and holds are written as in share/head.tests.
import time
import ../share/dates { day }
import ../share/head { Zone }
import ../share/status { Status }
import ./jobs { JobNumber }
import ./salon { Salon }

// `holds` is none until the client has come back. `age` is the number of days since the braiding,
// and `days_worn` is how many had passed when she came.
pub data Entry {
  id: Text,
  apprentice: Int,
  number: JobNumber,
  style: Text,
  age: Int,
  head: Text,
  holds: Text? = none,
  days_worn: Int = 0,
  is_fixed: Bool = false,
}

// Returns none if any of this braider's sections is unrated.
pub fn Entry.worst(self, braider: u8) -> u8? {
  holds = try @holds
  hers = Zone.all.filter(zone => @head[Int(zone)] == braider).map(zone => holds[Int(zone)])
  if hers.has('?') { none } else { hers.min() }
}

pub fn Entry.status(self) -> Status {
  if @holds is none {
    return if @age > 84 { :no_return } else { :waiting }
  }

  (some(hers), some(seniors)) = (@worst('a'), @worst('s')) else return :part_rated
  if hers < seniors { return :fell_short }
  if hers == '1' { return :too_worn }
  if @days_worn <= 6 { :too_soon } else { :held_as_well }
}

// Returns the holds with left and right exchanged, or none if that swap is to be refused.
fn Entry.swapped(self, is_over_a_day_old: Bool) -> Text? {
  holds = try @holds
  if is_over_a_day_old and @status() is :part_rated | :too_soon { return none }
  var swapped = ""
  for to, from in [1, 0, 4, 3, 2, 6, 5] {
    hold = holds[from..from + 1].replace("-", "?")
    if @head[to] == '-' and hold != "?" { return none }
    swapped.add(if @head[to] == '-' { "-" } else { hold })
  }

  if swapped == holds { none } else { swapped }
}

// Has Grace try a swap, which has to be accepted just if the notebook allows it.
pub fn Entry.swap(edit self, salon: Salon, is_over_a_day_old: Bool) -> Bool {
  call = salon.swapping(@id)
  swapped = @swapped(is_over_a_day_old) else {
    expect salon.grace.send(call) fails e and e.kind is :invalid
    return false
  }

  salon.grace.send(call)
  @holds = swapped
  true
}

// Returns the entries that count, oldest first.
pub fn counted(entries: [Entry]) -> List<Entry> {
  entries
    .filter(entry => entry.status() is :held_as_well | :fell_short)
    .sorted_by(entry => (-entry.age, entry.number))
}

pub fn days_ago(days: Int) -> time.Date {
  day("2027-03-01").plus_days(-days) else panic("that's a real day")
}
