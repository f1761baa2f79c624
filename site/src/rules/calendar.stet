// The colony's clock counts whole hours from the start of the season, which is the start of day 0.
pub const hours_per_day = 24
pub const flight_day = 140
pub const flight_hour = flight_day * hours_per_day

pub type Hour = Int where 0 <= it <= flight_hour

pub fn days(count: Int) -> Int { count * hours_per_day }

pub fn day_of(hour: Int) -> Int { hour.floor_div(hours_per_day) }
