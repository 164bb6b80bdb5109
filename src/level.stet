// How well the computer plays.

pub type Level = easy | normal | hard
