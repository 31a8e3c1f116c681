// The label that's written on both ends of each cable.
import ./site { Kind }

// Power cables are labeled P1, P2 and so on, and data cables D1, D2, in the order of the site file.
pub fn assign(kinds: [Kind]) -> List<Text> {
  claim result.size == kinds.size
  claim every i in 0..kinds.size { result[i].bytes == spelling(kinds[i], number(kinds, i)) }
  claim every i in 0..kinds.size {
    every j in 0..i { result[i] != result[j] }
  } by {
    spellings_differ(kinds, i, j)
  }

  var labels = List<Text>(), power_count = 0
  for i, kind in kinds {
    invariant power_count == kinds[..i].count_of(:power)
    invariant i - power_count == kinds[..i].count_of(:data)

    if kind == :power { power_count += 1 }
    labels.push(if kind == :power { "P{power_count}" } else { "D{i + 1 - power_count}" })
  }

  labels
}

// A cable's number among those of its kind, from 1.
spec fn number(kinds: [Kind], index: Int) -> Int {
  require 0 <= index < kinds.size

  kinds[..index].count_of(kinds[index]) + 1
}

spec fn spelling(kind: Kind, count: Int) -> [u8] {
  [if kind == :power { 'P' } else { 'D' }] + signed_decimal(count)
}

proof fn spellings_differ(kinds: [Kind], i: Int, j: Int) {
  require 0 <= j < i < kinds.size
  claim spelling(kinds[i], number(kinds, i)) != spelling(kinds[j], number(kinds, j))

  prove kinds[i] != kinds[j] or number(kinds, j) < number(kinds, i)
}
