// The file that an interrupted search leaves: a heading, a checksum and then the contents.
import bytes { Bytes }
import codec
import sha256
import ./cargo { Cargo }
import ./exchange { Progress }
import ./plan { Plan }
import ./search { Search }
import ./tree as model { has_branch }

const heading = "truckload search\n"
const checksum_size = 32

// Raise this whenever a change to the search makes a route lead somewhere else. An older file's
// branches would otherwise be taken for others, and a plan might wrongly be called optimal.
const tree_version = 1

data Contents { tree_id: Text, progress: Progress }

Contents is Bytes { is_saved = true }

pub table Problem | message: Str {
  not_a_save      | "isn't a saved search"
  damaged         | "is damaged"
  other_tree      | "was saved for other pallets or trucks, or by another version"
}

// A hash of all that decides which plans and routes there are. The pallets' names play no part.
pub fn tree_id(cargo: Cargo) -> Text {
  var description = "{tree_version} {cargo.limits.weight},{cargo.limits.bays}"
  for load in cargo.pallets { description.add(" {load.weight},{load.bays}") }
  codec.hex(sha256.sha256(description))
}

pub fn encode(cargo: Cargo, progress: Progress) -> List<u8> {
  contents = bytes.encode(Contents { tree_id: tree_id(cargo), progress })
  concat([heading, sha256.sha256(contents), contents])
}

// Whether the plan keeps the rules, and each branch is one that a thread can replay.
spec fn is_sound(cargo: Cargo, progress: Progress) -> Bool {
  plan.places_each_once(cargo, progress.best)
    and (every truck in progress.best { plan.is_within_limits(cargo, truck) })
    and (every open in progress.open { has_branch(cargo, open) })
}

pub fn decode(cargo: Cargo, file: [u8]) -> Progress fails Problem {
  claim if succeeds { is_sound(cargo, result) }

  // A later run gets back the plan and every open branch that were saved.
  claim every progress: Progress {
    if is_sound(cargo, progress) and file == encode(cargo, progress) {
      succeeds and result == progress
    }
  }

  body = file.strip_prefix(heading) else fail Problem.not_a_save

  // Nothing but the checksum could tell that a branch has gone missing.
  if body.size < checksum_size { fail Problem.damaged }
  contents = body[checksum_size..]
  if body[..checksum_size] != sha256.sha256(contents) { fail Problem.damaged }

  saved = bytes.try_decode<Contents>(contents) else fail Problem.other_tree
  if saved.tree_id != tree_id(cargo) { fail Problem.other_tree }
  if Plan.checked(cargo, saved.progress.best) is none { fail Problem.damaged }
  var tree = Search.new(cargo)
  for open in saved.progress.open {
    if not tree.replay(open) { fail Problem.damaged }
  }

  saved.progress
}
