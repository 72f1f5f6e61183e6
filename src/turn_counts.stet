// How many turns a server's lookups have at once, and whose. Nothing tells a slow search from a
// quick one before it runs, and none is stopped to make room for another. So the turns that are
// kept for other keys have to be kept free all along.
must only panic explicitly

// This many turns are only for a key that has no lookup running.
const kept = 5

pub const most_per_key = 6

pub type TurnCounts {
  pub readonly size: Size,
  pub readonly by_key: Map<Text, Int> = Map(),
  taken: Int = 0,
}
  claim @taken == @by_key.values().sum() and every _, count in @by_key { count >= 1 }
  // However many keys there are, they never have more turns than there are.
  claim @by_key.values().sum() <= @size
  // However many turns there are, no key has more than six.
  claim every _, count in @by_key { count <= 6 }
  // Only so many are a key's second or later.
  claim @taken - @by_key.size <= max(@size - kept - 1, 0)

pub fn TurnCounts.new(size: Size) -> TurnCounts {
  claim result.size == size and result.by_key.is_empty()

  TurnCounts { size }
}

pub fn TurnCounts.held_by(self, key: Str) -> Int { @by_key.get(key) else 0 }

// Returns false if the key has to wait.
pub fn TurnCounts.try_take(edit self, key: Str) -> Bool {
  claim @size == old @size
  claim @held_by(key) == (old self).held_by(key) + (if result { 1 } else { 0 })

  // Whatever five keys have taken, a sixth gets a turn.
  claim if @size >= 6 and old @by_key.size <= 5 and not (old @by_key).has(key) { result }

  // With the default of eleven turns, a key that's alone gets six.
  claim if @size >= 11 and old @by_key.values().sum() < 6 { result }

  limit = if @by_key.has(key) { @size - kept } else { @size }
  if @taken >= limit or @held_by(key) >= most_per_key { return false }
  @by_key[key] = @held_by(key) + 1
  @taken += 1
  true
}

pub fn TurnCounts.give_back(edit self, key: Str) {
  claim @size == old @size and @held_by(key) == (old self).held_by(key) - 1

  held = @by_key.get(key) else panic("a key only gives back a turn that it took")
  if held == 1 { _ = @by_key.swap_remove(key) } else { @by_key[key] = held - 1 }
  @taken -= 1
}
