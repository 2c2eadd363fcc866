// The size of her jars, in ml.

pub const smallest = 5
pub const largest = 1000

pub type JarSize = Int where smallest <= it <= largest
