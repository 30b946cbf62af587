// A symbol stands for one value of a real run. A path numbers them in the order that it meets them.

pub type Symbol = distinct u32

pub fn Symbol.is_older_than(self, other: Symbol) -> Bool { self < other }
