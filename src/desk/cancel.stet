// Cancels a tag that's no longer wanted.
part of desk

// `released` has the bags whose collapsed routes this run has just released.
fn Desk.cancel(edit self, tag: Text, released: [Bag]) {
  proved require every bag in released { not @ledger.bookings.has(bag.tag) }
  claim every other: Text { other == tag or @is_unchanged(other, old self) }

  // No other bag's tag is said to be void.
  claim before Desk.tell(_, bag, outcome) { bag.tag == tag or outcome is not :void(_) }

  // NO TAG is only for a bag that had no booking, and CANCELED for one that had.
  spec had_booking = cart.has_tag(released, tag) or (old @ledger).bookings.has(tag)
  claim before Desk.finish_cancel(_, named, ending) {
    named == tag and (ending == :canceled) == had_booking
  }

  if released.any(bag => bag.tag == tag) { return @finish_cancel(tag, :canceled) }
  booking = @ledger.bookings.get(tag) else return @finish_cancel(tag, :no_tag)

  // A booking that's still tentative couldn't be released, so its bag is already on hold.
  if booking.stage == :tentative or not @verify_here_or_tell(booking.bag, :cancel) { return }
  if @withdraw(booking, :canceled) { @finish_cancel(tag, :canceled) }
}

fn Desk.finish_cancel(edit self, tag: Text, ending: CancelResult) {
  // Either line means that the bag holds no space, and that the ledger has nothing for it.
  proved require not @airlines.held.has(tag), not @ledger.bookings.has(tag)

  @exit_code = max(@exit_code, ending.exit_code)
  io.write_stdout(report.describe_cancel(tag, ending))
}
