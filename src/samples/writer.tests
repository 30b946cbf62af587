// What the generators in this folder share. Each writes random programs in shorthand, by methods
// that it adds to Writer, and the same seed always gives the same program.
import random

pub type Writer { pub rng: random.Rng, pub lines: List<Text>, label_count: Int = 0 }

pub fn Writer.new(seed: Int, opening: [Text] = []) -> Writer {
  Writer { rng: random.new(seed), lines: copy opening }
}

pub fn Writer.pick(edit self, choices: [Text]) -> Text { choices[@rng.below(choices.size)] }

pub fn Writer.new_label(edit self) -> Text {
  @label_count += 1
  "l{@label_count}"
}
