// Small numbers for tests to generate, such as a gap, a line width or a scale.

pub type UpToTwo = Int where 1 <= it <= 2
pub type UpToThree = Int where 1 <= it <= 3
pub type UpToFour = Int where 1 <= it <= 4
pub type UpToEight = Int where 1 <= it <= 8
