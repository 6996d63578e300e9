// Says why `tick` can be called from an interrupt.

part of proved

// Whatever the card shows, the timer routine finishes, and stays off the heap.
pub fn tick_is_safe_in_an_interrupt(edit driver: Driver, edit card: Registers) -> Events {
  claim never panics
  claim terminates
  claim never allocates
  claim never frees

  with Card = edit card { driver.tick() }
}
