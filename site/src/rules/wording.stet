// How doors and times are written for her.

// Monsters like to live on the odd side of the street.
pub fn house_number(door: Int) -> Int { 2 * door + 1 }

pub fn clock_time(seconds: Int) -> Text { "{seconds / 60}:{(seconds % 60).zero_pad(2)}" }
