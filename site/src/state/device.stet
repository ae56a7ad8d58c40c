// The device's clock, which a real evening goes by. Markup can't read a clock, so it's kept here.
import ../day { Minute }
import ../sheet { Sheet }

var time = Clock.now()

pub fn read_clock() { @time = Clock.now() }

// The minute of this evening that the clock showed when it was last read.
pub fn minute_of(own: Sheet) -> Minute { sheet.minutes_from(own.starts, @time) }
