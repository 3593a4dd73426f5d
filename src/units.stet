// Every quantity is a whole number, so sums are exact. The ranges are far beyond any real pour, and
// are only there to keep the arithmetic from overflowing.

// Millimeters above the foot of the wall.
pub type Height = Int where 0 <= it <= 1_000_000

// Millimeters.
pub type Length = Int where 1 <= it <= 1_000_000

// Cubic millimeters.
pub type Volume = Int where it >= 0

// The Volume of a liter.
pub const liter = 1_000_000

// A negative count is let through, so that the call which is given the volume is the one to stop.
pub type Liters = Int where -1_000_000_000_000 <= it <= 1_000_000_000_000

// Converts liters to cubic millimeters, in 64 bits. In a C int, 2,148 liters would overflow.
export fn from_liters(liters: Liters) -> Int { liters * liter }

// Seconds on the caller's clock, which may be Unix time or count from the start of the day.
pub type Time = Int where -1_000_000_000_000 <= it <= 1_000_000_000_000

pub type Seconds = Int where 0 <= it <= 100_000_000

pub type Celsius = Int where -100 <= it <= 100

// Newtons per cubic meter.
pub type UnitWeight = Int where 1 <= it <= 100_000

pub type Newtons = Int where it >= 0
