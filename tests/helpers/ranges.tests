// The ranges that tests draw their numbers from. In a small one, values often coincide.

pub type UpToTwo = Int where 0 <= it <= 2
pub type UpToThree = Int where 0 <= it <= 3
pub type UpToSix = Int where 0 <= it <= 6
pub type UpToSeven = Int where 0 <= it <= 7

// A micro-batch, an accumulation or a number of workers.
pub type SmallFactor = Int where 1 <= it <= 3
pub type LargeFactor = Int where 1 <= it <= 4096
