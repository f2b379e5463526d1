// Chance, as a function of a life's seed. The same seed and the same moves make the same life.
import random

pub type Seed = u32

// What a roll decides. Each purpose has its own numbers, so that one roll says nothing of another.
// Adding a purpose would change every roll, and so every life that people have saved.
pub type Purpose = habit | asker | bystander | hiding_place | keepsake | answer_order

pub fn roll(seed: Seed, purpose: Purpose, index: Int) -> Size {
  var rng = random.stream(i128(seed) * Purpose.all.size + Int(purpose), index)
  rng.below(1_000_000)
}
