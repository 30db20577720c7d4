// Cuts an opening's trench into pieces wherever a job begins or ends, and divides the cost of
// resurfacing each piece's metres that aren't waived among the jobs that lie in it.
import ./span { Span }
import ./waivers
import ./works { CentsPerMetre, Job, max_street_length }

// `shares` has an amount in cents for each of the opening's jobs, in their order.
pub data Piece { stretch: Span, metres_waived: Int = 0, shares: List<Int> }

// `charges` has what each job pays for all of its pieces together.
pub data Trench { pieces: List<Piece>, charges: List<Int> }

spec fn is_dug(jobs: [Job], metre: Int) -> Bool { jobs.any(job => job.stretch.has(metre)) }

// The metres that are dug and not waived. One counts once, however many jobs dig it.
pub spec fn metres_charged(jobs: [Job], waived: [Span], before: Int) -> Int {
  if before <= 0 { return 0 }
  is_charged = is_dug(jobs, before - 1) and not waivers.is_among(waived, before - 1)
  metres_charged(jobs, waived, before - 1) + (if is_charged { 1 } else { 0 })
}

// No job begins or ends partway along the stretch.
spec fn is_unbroken(jobs: [Job], stretch: Span) -> Bool {
  every job in jobs {
    job.stretch.covers(stretch) or not job.stretch.overlaps(stretch)
  }
}

pub fn crew_size(jobs: [Job], stretch: Span) -> Size {
  jobs.count(job => job.stretch.covers(stretch))
}

// The jobs in the piece pay all of its cost, equally to within a cent, and the others pay nothing.
spec fn is_fair(piece: Piece, jobs: [Job], rate: Int) -> Bool {
  cost = (piece.stretch.size() - piece.metres_waived) * rate
  even = cost / crew_size(jobs, piece.stretch)
  piece.shares.size == jobs.size and piece.shares.sum() == cost and every i in 0..jobs.size {
    if jobs[i].stretch.covers(piece.stretch) {
      even <= piece.shares[i] <= min(even + 1, cost)
    } else {
      piece.shares[i] == 0
    }
  }
}

// Of two jobs in the piece, the one that's listed first never pays less. With `is_fair`, that
// settles every share.
spec fn has_spare_cents_first(piece: Piece, jobs: [Job]) -> Bool {
  piece.shares.size == jobs.size and every later in 0..jobs.size {
    every earlier in 0..later {
      if jobs[earlier].stretch.covers(piece.stretch) {
        piece.shares[earlier] >= piece.shares[later]
      }
    }
  }
}

// The cents that are left over go one each to the first jobs, which are the deepest.
fn divide(jobs: [Job], stretch: Span, metres_waived: Int, rate: CentsPerMetre) -> Piece {
  require crew_size(jobs, stretch) > 0 and 0 <= metres_waived <= stretch.size()
  claim result.stretch == stretch and result.metres_waived == metres_waived
  claim is_fair(result, jobs, rate) and has_spare_cents_first(result, jobs)

  cost = (stretch.size() - metres_waived) * rate
  crew = crew_size(jobs, stretch)
  (even, left_over) = (cost / crew, cost % crew)
  var shares = List<Int>(), served = 0
  for done, job in jobs {
    invariant shares.size == done and served == crew_size(jobs[..done], stretch)
    invariant shares.sum() == served * even + min(served, left_over)
    invariant every i in 0..done {
      if jobs[i].stretch.covers(stretch) {
        even <= shares[i] <= min(even + 1, cost)
      } else {
        shares[i] == 0
      }
    }

    invariant every i in 0..done {
      if jobs[i].stretch.covers(stretch) and served <= left_over { shares[i] == even + 1 }
    }

    invariant every later in 0..done {
      every earlier in 0..later {
        if jobs[earlier].stretch.covers(stretch) { shares[earlier] >= shares[later] }
      }
    }

    if job.stretch.covers(stretch) {
      shares.push(if served < left_over { even + 1 } else { even })
      served += 1
    } else {
      shares.push(0)
    }
  }

  Piece { stretch, metres_waived, shares }
}

spec fn is_an_end(jobs: [Job], metre: Int) -> Bool {
  any job in jobs { job.stretch.from == metre or job.stretch.to == metre }
}

// The stretch from `from` up to the next place where a job begins or ends.
fn stretch_from(jobs: [Job], from: Int) -> Span {
  require from < max_street_length
  claim result.from == from and result.to <= max_street_length and is_unbroken(jobs, result)
  claim result.to == max_street_length or is_an_end(jobs, result.to)

  var to = max_street_length
  for job in jobs {
    if job.stretch.from > from { to = min(to, job.stretch.from) }
    if job.stretch.to > from { to = min(to, job.stretch.to) }
  }

  Span { from, to }
}

proof fn metres_charged_along(jobs: [Job], waived: [Span], stretch: Span, before: Int) {
  require is_unbroken(jobs, stretch) and 0 <= stretch.from <= before <= stretch.to
  claim metres_charged(jobs, waived, before) - metres_charged(jobs, waived, stretch.from)
    == if crew_size(jobs, stretch) > 0 {
      waivers.metres_outside(waived, stretch.from, before)
    } else {
      0
    }

  if before > stretch.from { metres_charged_along(jobs, waived, stretch, before - 1) }
}

// The rate, for each of the job's metres before that one that isn't waived.
spec fn most_owed(job: Job, rate: Int, waived: [Span], before: Int) -> Int {
  rate * waivers.metres_outside(waived, job.stretch.from, min(before, job.stretch.to))
}

fn add_shares(edit charges: List<Int>, shares: [Int]) {
  require charges.size == shares.size
  claim charges.size == shares.size and charges.sum() == (old charges).sum() + shares.sum()
  claim every i in 0..shares.size { charges[i] == (old charges)[i] + shares[i] }

  for i, share in shares { charges[i] += share }
}

pub fn cut(jobs: [Job], rate: CentsPerMetre, waived: [Span]) -> Trench {
  // Jobs share a piece only if they run the whole length of it.
  claim every piece in result.pieces {
    is_unbroken(jobs, piece.stretch) and is_fair(piece, jobs, rate)
  }

  // A metre that's dug is in exactly one piece, and any other metre is in none.
  claim every metre: Int {
    result.pieces.count(it => it.stretch.has(metre)) == if is_dug(jobs, metre) { 1 } else { 0 }
  }

  // Each piece has its own spare cents, so the trench isn't cut anywhere that it needn't be.
  claim every piece in result.pieces {
    is_an_end(jobs, piece.stretch.to) and has_spare_cents_first(piece, jobs)
  }

  claim every piece in result.pieces {
    piece.metres_waived == waivers.metres_among(waived, piece.stretch.from, piece.stretch.to)
  }

  claim result.charges.size == jobs.size
  claim every i in 0..jobs.size { result.charges[i] == result.pieces.sum(it => it.shares[i]) }

  // Each metre that's dug and not waived is charged once, and no cent is lost or made up.
  claim result.charges.sum() == rate * metres_charged(jobs, waived, max_street_length)

  // Nobody pays for a waived metre, or more than the rate for any other.
  claim every i, job in jobs {
    0
      <= result.charges[i]
      <= rate * waivers.metres_outside(waived, job.stretch.from, job.stretch.to)
  }

  var pieces = List<Piece>(), charges = List.filled(jobs.size, 0), reached = 0
  while reached < max_street_length {
    invariant every piece in pieces {
      is_unbroken(jobs, piece.stretch) and is_fair(piece, jobs, rate)
    }

    invariant every metre: Int {
      pieces.count(it => it.stretch.has(metre))
        == if metre < reached and is_dug(jobs, metre) { 1 } else { 0 }
    }

    invariant every piece in pieces {
      is_an_end(jobs, piece.stretch.to) and has_spare_cents_first(piece, jobs)
    }

    invariant charges.sum() == rate * metres_charged(jobs, waived, reached)
    invariant every i, job in jobs { 0 <= charges[i] <= most_owed(job, rate, waived, reached) }

    stretch = stretch_from(jobs, reached)
    proof metres_charged_along(jobs, waived, stretch, stretch.to)
    prove every job in jobs {
      added = if job.stretch.covers(stretch) {
        waivers.metres_outside(waived, reached, stretch.to)
      } else {
        0
      }

      most_owed(job, rate, waived, stretch.to)
        == most_owed(job, rate, waived, reached) + rate * added
    } by {
      if job.stretch.covers(stretch) {
        waivers.metres_add_up(waived, job.stretch.from, reached, stretch.to)
      }
    }

    if crew_size(jobs, stretch) > 0 {
      piece = divide(jobs, stretch, waivers.metres(stretch, waived), rate)
      add_shares(edit charges, piece.shares)
      pieces.push(piece)
    }

    reached = stretch.to
  }

  Trench { pieces, charges }
}

// Nobody gets a length of trench for nothing, unless it's waived.
pub proof fn every_job_pays_for_its_whole_stretch(
  jobs: [Job],
  rate: CentsPerMetre,
  waived: [Span],
  i: Size,
) {
  require i < jobs.size
  claim every metre in jobs[i].stretch.from..jobs[i].stretch.to {
    any piece in cut(jobs, rate, waived).pieces {
      charged = waivers.metres_outside(waived, piece.stretch.from, piece.stretch.to)
      piece.stretch.has(metre)
        and piece.shares[i] >= charged * rate / crew_size(jobs, piece.stretch)
    }
  }
}
