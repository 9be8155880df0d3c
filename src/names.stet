// The pallets' names, end to end in one text.
import siphash

pub type Names { text: Text = "", ends: List<Size> = [] }

pub fn Names.new() -> Names { Names {} }

pub fn Names.size(self) -> Size { @ends.size }

pub fn Names.of(self, pallet: Size) -> Str {
  @text[(if pallet == 0 { 0 } else { @ends[pallet - 1] })..@ends[pallet]]
}

// Returns false if the name is here already. `seen` has the hashes of the names so far, and is only
// needed while they're being added.
pub fn Names.add(edit self, name: Str, edit seen: Set<u64>) -> Bool {
  if not seen.add(siphash.siphash13([0; 16], 0, name)) {
    for pallet in 0..@size() {
      if @of(pallet) == name { return false }
    }
  }

  @text.add(name)
  @ends.push(@text.size)
  true
}
