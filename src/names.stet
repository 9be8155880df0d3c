// A name for each pallet, end to end in one text. A manifest keeps the pallets' own names in one of
// these, and its lots keep the names of the pallets' orders in another.
import fnv
import sorted/numbers

pub type Names {
  text: Text = "",
  ends: List<Size> = [],
  pub readonly added: ProofOnly<List<Text>> = proof_only([]),
}
  claim @ends.size == @added.size and @text.size == (@ends.last() else 0)
  claim every pallet, end in @ends {
    start = if pallet == 0 { 0 } else { @ends[pallet - 1] }
    start <= end <= @text.size and @text.bytes[start..end] == @added[pallet].bytes
  }

pub fn Names.with_room_for(count: Size) -> Names {
  claim result.added.is_empty()

  var names = Names {}
  names.ends.reserve(count)
  names
}

pub fn Names.size(self) -> Size {
  claim result == @added.size

  @ends.size
}

pub fn Names.of(self, pallet: Size) -> Str {
  claim pallet < @added.size and result == @added[pallet]

  @text[(if pallet == 0 { 0 } else { @ends[pallet - 1] })..@ends[pallet]]
}

pub fn Names.add(edit self, name: Str) {
  claim @added == old @added + [name]

  @text.add(name)
  @ends.push(@text.size)
  @added = proof_only(@added + [name])
}

// This takes a fraction of a Set's time and memory. It's only false if the names all differ.
pub fn Names.may_have_repeats(self) -> Bool {
  claim result or @added.all_distinct(name => name)

  var hashes = List<u64>.filled_by(@size(), pallet => fnv.hash_64(@of(pallet)))
  spec unsorted = hashes
  numbers.sort_u64s(edit hashes)
  for i in 1..hashes.size {
    if hashes[i - 1] == hashes[i] { return true }
  }

  prove hashes.all_distinct(hash => hash)
  proof permutation_distinct(hashes, unsorted, hash => hash)
  false
}
