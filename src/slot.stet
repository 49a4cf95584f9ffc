// A slot is a layer packed into a byte, so that the hot loops can index tables and bit sets by it.
// A card's eight poses are side by side, so in a set of slots each card has one byte.
import ./grid { Pose }
import ./stack { CardIndex, Layer }

pub type Slot = u8

// The slot as an index for a table. With a u8 there, a loop over the poses is vectorized less well.
pub inline fn position(card: CardIndex, pose: Pose) -> Int { 8 * card + pose }

pub inline fn of(card: CardIndex, pose: Pose) -> Slot { u8(position(card, pose)) }

pub inline fn card_in(packed: Slot) -> Int { packed / 8 }

pub inline fn pose_in(packed: Slot) -> Pose { packed % 8 }

pub inline fn layer_in(packed: Slot) -> Layer {
  Layer { card: card_in(packed), pose: pose_in(packed) }
}
