// What the tests of several modules share.
import ./program { Program }
import ./records
import ./shorthand

// The depths to try, which are small enough to cut the chains of the layered samples.
pub type SmallDepth = Int where 0 <= it <= 3

pub fn program_of(lines: [Text]) -> Program { records.read(shorthand.to_json(lines)) }
