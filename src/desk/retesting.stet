// Finds out whether an earlier tag's route is broken, for a cart or a check.
part of desk

type Condition = sound | broken(Break) | unknown(Trouble)

// Takes a tag's legs in order, and stops at the first problem. `route` has the current times, and
// its first `departed` legs have left, so they aren't asked about.
fn Desk.retest(edit self, booking: Booking, route: Route, departed: Size) -> Condition {
  // Only the claims of a tag that stands are asked about, so no new space is taken.
  proved require @ledger.bookings.get(booking.bag.tag) == booking, booking.stage == :tagged
  proved require @may_show(booking, route), departed <= route.legs.size
  claim if result is :sound {
    route.still_connects(booking.route, @transfer)
      and @airlines.have_confirmed_from(booking.bag, booking.route, departed)
  }

  claim @only_changed_for([booking.bag], old self)

  lost = route.first_lost_connection(booking.route, @transfer)
  end = lost else route.legs.size
  start = min(departed, end)
  if @space.trouble_on(route.legs[start..end]) is some(trouble) { return :unknown(trouble) }

  match @airlines.secure(booking, start, end) {
    :confirmed =>
      :broken(Break { leg: route.legs[lost else return :sound], cause: :no_time_to_connect })
    :refused(flight) => :broken(Break { leg: flight, cause: :dropped })
    :unknown(flight, trouble) => {
      // A quick failure costs the other tags on that flight nothing, so they get their own try.
      if trouble.is_stall {
        @space.note_trouble(timetable.current(flight, @flights), trouble)
      }

      :unknown(trouble)
    }
  }
}
