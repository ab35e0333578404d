import ./batch { Batch, Kind }
import ./tray { Symmetry }

// The batch for an order such as "6x40 12x25".
pub fn order(kinds: Str, symmetry: Symmetry) -> Batch {
  Batch.new(kinds.words().map(word => Kind.read(word) else panic("not a kind")), symmetry)
}
