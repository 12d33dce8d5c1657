// Says which of the open connections the owner's changes have left behind.
import ./arrivals { Arrival }

pub type Cutoffs {
  // The newest connection on which the owner has made a change.
  pub readonly newest_changer: Arrival = Arrival(0),
}
  // A connection that's left behind never catches up.
  claim every method { @newest_changer >= old @newest_changer }

pub fn Cutoffs.new() -> Cutoffs { Cutoffs {} }

pub fn Cutoffs.note_change_on(edit self, arrival: Arrival) {
  @newest_changer = max(@newest_changer, arrival)
}
