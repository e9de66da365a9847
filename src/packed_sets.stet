// A BitSet is quick to combine, but takes a bit for every id up to the highest that it has had. Ten
// thousand teams in a large directory wouldn't fit, so a set that's kept for each list is packed.
import bitset { BitSet }

// A sparse set has just the words that aren't 0. Plain ids would be too slow to unpack.
pub type PackedSet = sparse(List<Word>) | dense(BitSet)

// The 64 ids from `64 * at` on.
pub data Word { at: Size, bits: u64 }

pub spec fn PackedSet.has(self, person: Int) -> Bool {
  match self {
    :sparse(words) => person >= 0 and ((bits_at(words, person / 64) >> (person % 64)) & 1) == 1
    :dense(people) => people.has(person)
  }
}

spec fn bits_at(words: [Word], at: Int) -> u64 {
  last = words.last() else return 0
  if last.at == at { last.bits } else { bits_at(words[..words.size - 1], at) }
}

// Takes whichever form is smaller.
pub fn PackedSet.of(people: BitSet) -> PackedSet {
  claim every person: Int { result.has(person) == people.has(person) }

  all = people.key()
  if all.count(bits => bits != 0) > all.size / 2 { return :dense(BitSet.of_words(all)) }

  var words = List<Word>()
  for at, bits in all {
    invariant every i: Int { bits_at(words, i) == (all[..at].get(i) else 0) }

    if bits != 0 { words.push(Word { at, bits }) }
  }

  :sparse(words)
}

pub fn PackedSet.unpack(self) -> BitSet {
  claim every person: Int { result.has(person) == @has(person) }

  match self {
    :sparse(words) => BitSet.of_words(with_gaps_filled(words))
    :dense(people) => people
  }
}

fn with_gaps_filled(words: [Word]) -> List<u64> {
  claim every i: Int { (result.get(i) else 0) == bits_at(words, i) }

  var all = List.filled(if words.last() is some(last) { last.at + 1 } else { 0 }, u64(0))
  for word in words {
    if word.at >= all.size { all.grow_to(word.at + 1, 0) }
    all[word.at] = word.bits
  }

  all
}
