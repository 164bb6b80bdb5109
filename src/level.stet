// How well the computer plays.

pub type Level = easy | normal | hard

pub fn Level.tougher(self) -> Level? { Level.all.get(Int(self) + 1) }

pub fn Level.gentler(self) -> Level? { Level.all.get(Int(self) - 1) }
