// Every quantity is a whole number, so sums are exact. The ranges are far beyond any real pour, and
// are only there to keep the arithmetic from overflowing.

// Millimeters above the foot of the wall.
pub type Height = Int where 0 <= it <= 1_000_000

// Millimeters.
pub type Length = Int where 1 <= it <= 1_000_000

// Cubic millimeters.
pub type Volume = Int where it >= 0

// The Volume of a liter.
export const liter = 1_000_000
