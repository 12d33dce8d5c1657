// Numbers the connections in the order that they're opened.
must only panic explicitly

pub type Arrival = distinct Int

pub shared port Arrivals = Counter { next }

pub type Counter { opened: Int = 0 }

pub fn Counter.new() -> Counter { Counter {} }

fn Counter.next(edit self) -> Arrival {
  @opened += 1
  Arrival(@opened)
}
