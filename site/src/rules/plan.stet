// Applies the rules to a street, and gives each job its dates, its charge and its flags.
import ./adjustments { Adjustment }
import ./in_force
import ./integrity
import ./no_dig
import ./openings { Opening }
import ./span { Span }
import ./trench { Piece }
import ./waivers
import ./works { Job, Paving, Policy, Street, max_street_length }

pub data Booking {
  job: Job,
  opening_id: Int,
  // The days on which its own crew is at work.
  turn: Span,
  // Its trench is open from its first day until the whole opening has been resurfaced.
  open: Span,
  charge: Int,
  metres_waived: Int,
  flags: List<Paving>,
}

// An opening with all that follows from it. The bookings are in the order of its jobs.
pub data Dig { opening: Opening, pieces: List<Piece>, bookings: List<Booking> }

pub data StreetPlan { street: Street, digs: List<Dig> }

// How many days later than requested the job starts. It's negative if the job is brought forward.
pub fn Booking.shift(self) -> Int { @turn.from - @job.requested }

pub fn Booking.is_past_leeway(self) -> Bool { @shift().abs() > @job.leeway }

pub fn Booking.is_flagged(self) -> Bool { not @flags.is_empty() }

pub fn Dig.cost(self) -> Int { @bookings.sum(booking => booking.charge) }

// What its jobs would pay for the metres that it's charged for, if none of them shared, less what
// they do pay.
pub fn Dig.saved_by_sharing(self, street: Street) -> Int {
  metres = @bookings.sum(it => it.job.stretch.size() - it.metres_waived)
  metres * in_force.rate(@opening.lead(), street) - @cost()
}

// Each job is booked for its turn, and is flagged by those dates and not by the ones it asked for.
// This spells out for itself what in_force.stet decides, so that one slip can't change both.
pub spec fn is_booked_rightly(dig: Dig, street: Street) -> Bool {
  rate = dig.opening.jobs[0].permit?.rate else street.rate
  waived =
    waivers.stretches(dig.opening.days, dig.opening.jobs[0].permit?.pavings else street.pavings)
  dig.bookings.size == dig.opening.jobs.size
    and dig.pieces == trench.cut(dig.opening.jobs, rate, waived).pieces
    and dig.cost() == rate * trench.metres_charged(dig.opening.jobs, waived, max_street_length)
    and every i, booking in dig.bookings {
      booking.job == dig.opening.jobs[i]
        and booking.opening_id == dig.opening.jobs[0].id
        and booking.turn == dig.opening.turn(i)
        and booking.open.covers(booking.turn)
        and booking.open.from == booking.turn.from
        and booking.open.to == dig.opening.days.to
        and booking.charge == dig.pieces.sum(piece => piece.shares[i])
        and booking.metres_waived
          == waivers.metres_among(waived, booking.job.stretch.from, booking.job.stretch.to)
        and 0 <= booking.charge <= rate * (booking.job.stretch.size() - booking.metres_waived)
        and booking.flags == no_dig.flags(booking.job, booking.open, street.pavings)
    }
}

// In each piece, a job never pays less than a shallower one.
spec fn gives_spare_cents_to_the_deepest(dig: Dig) -> Bool {
  jobs = dig.opening.jobs
  every piece in dig.pieces {
    piece.shares.size == jobs.size and every deep in 0..jobs.size {
      every shallow in 0..jobs.size {
        if jobs[deep].depth > jobs[shallow].depth and jobs[deep].stretch.covers(piece.stretch) {
          piece.shares[deep] >= piece.shares[shallow]
        }
      }
    }
  }
}

// However a job came by its dates, and whatever papers it has, it's flagged if it has a metre open
// on a day when the pavers are there.
spec fn flags_what_meets_the_pavers(dig: Dig, pavings: [Paving]) -> Bool {
  every booking in dig.bookings {
    every paving in pavings {
      is_in_the_way = booking.job.stretch.overlaps(paving.stretch)
        and booking.turn.from < paving.start + paving.work_days
        and paving.start < dig.opening.days.to
      if is_in_the_way { booking.flags.has(paving) }
    }
  }
}

spec fn books_its_jobs(dig: Dig) -> Bool {
  dig.bookings.size == dig.opening.jobs.size and every i, booking in dig.bookings {
    booking.job == dig.opening.jobs[i] and booking.opening_id == dig.opening.jobs[0].id
  }
}

pub fn book(opening: Opening, street: Street) -> Dig {
  proved require openings.has_one_permit(opening)
  claim result.opening == opening and is_booked_rightly(result, street)
  claim books_its_jobs(result) and gives_spare_cents_to_the_deepest(result)
  claim flags_what_meets_the_pavers(result, street.pavings)

  waived = waivers.stretches(opening.days, in_force.pavings(opening.lead(), street))
  cut = trench.cut(opening.jobs, in_force.rate(opening.lead(), street), waived)
  var bookings = List<Booking>()
  for i, job in opening.jobs {
    turn = opening.turn(i)
    open = Span { from: turn.from, to: opening.days.to }
    flags = no_dig.flags(job, open, street.pavings)
    metres_waived = waivers.metres(job.stretch, waived)
    bookings.push(Booking {
      job,
      opening_id: opening.id(),
      turn,
      open,
      charge: cut.charges[i],
      metres_waived,
      flags,
    })
  }

  Dig { opening, pieces: cut.pieces, bookings }
}

pub spec fn books_just(digs: [Dig], jobs: [Job]) -> Bool {
  (every dig in digs {
    every booking in dig.bookings { jobs.has(booking.job) }
  })
    and every job in jobs {
      any dig in digs {
        any booking in dig.bookings { booking.job == job }
      }
    }
}

proof fn books_what_was_merged(digs: [Dig], merged: [Opening], jobs: [Job]) {
  require digs.map(dig => dig.opening) == merged
  require every dig in digs { books_its_jobs(dig) }
  require every job: Job {
    openings.copies_in(merged, job) == jobs.count(it => it == job)
  }

  claim books_just(digs, jobs)

  prove every i, dig in digs { merged[i] == dig.opening }
}

pub spec fn have_own_opening_ids(digs: [Dig]) -> Bool {
  every a, one in digs {
    every b, other in digs {
      every mine in one.bookings {
        every theirs in other.bookings { (mine.opening_id == theirs.opening_id) == (a == b) }
      }
    }
  }
}

proof fn leads_differ(merged: [Opening], jobs: [Job], a: Size, b: Size) {
  require integrity.have_different_ids(jobs) and a < b < merged.size
  require every job: Job {
    openings.copies_in(merged, job) == jobs.count(it => it == job)
  }

  claim merged[a].jobs[0].id != merged[b].jobs[0].id

  (first, second) = (merged[a].jobs[0], merged[b].jobs[0])
  prove jobs.has(first) and jobs.has(second)
}

proof fn openings_have_own_ids(digs: [Dig], merged: [Opening], jobs: [Job]) {
  require integrity.have_different_ids(jobs) and digs.map(dig => dig.opening) == merged
  require every dig in digs { books_its_jobs(dig) }
  require every job: Job {
    openings.copies_in(merged, job) == jobs.count(it => it == job)
  }

  claim have_own_opening_ids(digs)

  prove every i, dig in digs { merged[i] == dig.opening }
  prove every b in 0..merged.size {
    every a in 0..b { merged[a].jobs[0].id != merged[b].jobs[0].id }
  } by {
    leads_differ(merged, jobs, a, b)
  }
}

pub fn coordinated(street: Street, policy: Policy) -> StreetPlan {
  claim result.street == street
  claim result.digs.map(dig => dig.opening) == openings.arrange(street.jobs, policy)
  claim every dig in result.digs { is_booked_rightly(dig, street) }
  claim every dig in result.digs { openings.leaves_marked_jobs_alone(dig.opening) }
  claim every dig in result.digs { gives_spare_cents_to_the_deepest(dig) }
  claim every dig in result.digs { flags_what_meets_the_pavers(dig, street.pavings) }

  // A booking's `opening_id` tells its opening from every other.
  claim if integrity.have_different_ids(street.jobs) { have_own_opening_ids(result.digs) }

  // No job is left out of what's judged for harm, and none is made up.
  claim books_just(result.digs, street.jobs)

  merged = openings.arrange(street.jobs, policy)
  digs = merged.map(opening => book(opening, street))
  proof books_what_was_merged(digs, merged, street.jobs)
  proof if integrity.have_different_ids(street.jobs) {
    openings_have_own_ids(digs, merged, street.jobs)
  }

  StreetPlan { street, digs }
}

// The plan that the street would have with these adjustments.
pub fn after(current: StreetPlan, chosen: [Adjustment], policy: Policy) -> StreetPlan {
  coordinated(adjustments.applied(copy current.street, chosen), policy)
}

// Repaving is all that gives a waiver, and whatever there is of it, the openings have the same jobs
// and the same closed days.
pub proof fn waivers_change_no_dates(street: Street, pavings: [Paving], policy: Policy) {
  claim if coordinated(street, policy) returns one {
    if coordinated(Street { ..street, pavings }, policy) returns other {
      one.digs.map(dig => dig.opening) == other.digs.map(dig => dig.opening)
    }
  }
}

// Whatever becomes of its street's rate and repaving, nobody's bill changes once it's issued.
pub proof fn issued_charges_stay(then: Dig, was: Street, now: Dig, street: Street) {
  require is_booked_rightly(then, was) and is_booked_rightly(now, street)
  require identical(now.opening, then.opening) and then.opening.is_issued()
  claim every i, booking in now.bookings { booking.charge == then.bookings[i].charge }
}

pub fn StreetPlan.bookings(self) -> List<Booking> { @digs.flat_map(dig => dig.bookings) }

pub fn StreetPlan.bookings_where(self, is_wanted: fn(Booking) -> Bool) -> List<Booking> {
  @digs.flat_map(dig => dig.bookings.filter(is_wanted))
}

pub fn StreetPlan.booking(self, job_id: Int) -> Booking? {
  @bookings().first_where(booking => booking.job.id == job_id)
}

pub fn StreetPlan.dig_with(self, job_id: Int) -> read Dig? {
  @digs.first_where(dig => dig.opening.has(job_id))
}

pub spec fn cents_charged(planned: StreetPlan) -> Int {
  planned.digs.sum(dig => dig.bookings.sum(it => it.charge))
}

pub fn StreetPlan.cost(self) -> Int {
  claim result == cents_charged(self)

  @digs.sum(dig => dig.cost())
}

pub spec fn flags_raised(planned: StreetPlan) -> Int {
  planned.digs.sum(dig => dig.bookings.sum(it => it.flags.size))
}

pub fn StreetPlan.flag_count(self) -> Int {
  claim result == flags_raised(self)

  @digs.sum(dig => dig.bookings.sum(booking => booking.flags.size))
}

// The days on which some part of the street is closed for a dig.
pub fn StreetPlan.closures(self) -> List<Span> { span.union(@digs.map(dig => dig.opening.days)) }
