// Says when a SWAP is stale. A second SWAP undoes the first, so one that was held up mustn't run
// once the owner has moved to a newer connection, where it may have been resent.
import ./arrivals { Arrival }

// The fence stands at the newest connection on which the owner has made a change.
pub type SwapFence { pub readonly position: Arrival = Arrival(0) }
  // A connection that's behind it stays there.
  claim every method { @position >= old @position }

pub fn SwapFence.new() -> SwapFence { SwapFence {} }

pub fn SwapFence.blocks(self, arrival: Arrival) -> Bool { arrival < @position }

pub fn SwapFence.advance_to(edit self, arrival: Arrival) {
  claim @position == max(old @position, arrival)

  @position = max(@position, arrival)
}
