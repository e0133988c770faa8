// The design that's being worked on. Every change to it goes through this file.
import ../design { Design }
import ../mark { Mark }

pub var current = Design {}

pub live repeats = @current.repeats

pub fn add_mark(mark: Mark) { @current.add_mark(mark) }
