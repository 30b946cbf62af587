// What the tests of several modules share.
import ./program { Program }
import ./records
import ./shorthand

pub fn program_of(lines: [Text]) -> Program { records.read(shorthand.to_json(lines)) }
