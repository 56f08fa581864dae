// The forms have `edition` as their key, so they drop what was typed whenever it goes up.
pub var edition = 0

pub fn reset() { @edition += 1 }
