// Counts of rolls, steps and the like go up here. That makes this the one place where play can
// panic, and at 60 counts a second it would take millions of years.

pub fn one_more(count: Int) -> Int { count + 1 }
