// The pallets' names, end to end in one text.
import fnv
import sorted/numbers

pub type Names { text: Text = "", ends: List<Size> = [] }

pub fn Names.with_room_for(count: Size) -> Names {
  var names = Names {}
  names.ends.reserve(count)
  names
}

pub fn Names.size(self) -> Size { @ends.size }

pub fn Names.of(self, pallet: Size) -> Str {
  @text[(if pallet == 0 { 0 } else { @ends[pallet - 1] })..@ends[pallet]]
}

pub fn Names.add(edit self, name: Str) {
  @text.add(name)
  @ends.push(@text.size)
}

// This takes a fraction of a Set's time and memory. It's only false if the names all differ.
pub fn Names.may_have_repeats(self) -> Bool {
  var hashes = List<u64>.filled_by(@size(), pallet => fnv.hash_64(@of(pallet)))
  numbers.sort_u64s(edit hashes)
  for i in 1..hashes.size {
    if hashes[i - 1] == hashes[i] { return true }
  }

  false
}
