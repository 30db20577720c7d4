// Cuts an opening's trench into pieces wherever a job begins or ends, and divides the cost of
// resurfacing each piece among the jobs that lie in it.
import ./span { Span }
import ./works { CentsPerMetre, Job, max_street_length }

// `shares` has an amount in cents for each of the opening's jobs, in their order.
pub data Piece { stretch: Span, shares: List<Int> }

// `charges` has what each job pays for all of its pieces together.
pub data Trench { pieces: List<Piece>, charges: List<Int> }

spec fn is_dug(jobs: [Job], metre: Int) -> Bool { jobs.any(job => job.stretch.has(metre)) }

// A metre counts once, however many jobs dig it.
pub spec fn metres_dug(jobs: [Job], before: Int) -> Int {
  if before <= 0 { return 0 }
  metres_dug(jobs, before - 1) + (if is_dug(jobs, before - 1) { 1 } else { 0 })
}

// No job begins or ends partway along the stretch.
spec fn is_unbroken(jobs: [Job], stretch: Span) -> Bool {
  every job in jobs {
    job.stretch.covers(stretch) or not job.stretch.overlaps(stretch)
  }
}

pub fn crew_size(jobs: [Job], stretch: Span) -> Size {
  jobs.count(job => job.stretch.covers(stretch))
}

// The jobs in the piece pay all of its cost, equally to within a cent, and the others pay nothing.
spec fn is_fair(piece: Piece, jobs: [Job], rate: Int) -> Bool {
  cost = piece.stretch.size() * rate
  even = cost / crew_size(jobs, piece.stretch)
  piece.shares.size == jobs.size and piece.shares.sum() == cost and every i in 0..jobs.size {
    if jobs[i].stretch.covers(piece.stretch) {
      even <= piece.shares[i] <= min(even + 1, cost)
    } else {
      piece.shares[i] == 0
    }
  }
}

// The cents that are left over go one each to the first jobs, which are the deepest.
fn divide(jobs: [Job], stretch: Span, rate: CentsPerMetre) -> Piece {
  require crew_size(jobs, stretch) > 0
  claim result.stretch == stretch and is_fair(result, jobs, rate)

  cost = stretch.size() * rate
  crew = crew_size(jobs, stretch)
  (even, left_over) = (cost / crew, cost % crew)
  var shares = List<Int>(), served = 0
  for done, job in jobs {
    invariant shares.size == done and served == crew_size(jobs[..done], stretch)
    invariant shares.sum() == served * even + min(served, left_over)
    invariant every i in 0..done {
      if jobs[i].stretch.covers(stretch) {
        even <= shares[i] <= min(even + 1, cost)
      } else {
        shares[i] == 0
      }
    }

    if job.stretch.covers(stretch) {
      shares.push(if served < left_over { even + 1 } else { even })
      served += 1
    } else {
      shares.push(0)
    }
  }

  Piece { stretch, shares }
}

// The stretch from `from` up to the next place where a job begins or ends.
fn stretch_from(jobs: [Job], from: Int) -> Span {
  require from < max_street_length
  claim result.from == from and result.to <= max_street_length and is_unbroken(jobs, result)

  var to = max_street_length
  for job in jobs {
    if job.stretch.from > from { to = min(to, job.stretch.from) }
    if job.stretch.to > from { to = min(to, job.stretch.to) }
  }

  Span { from, to }
}

proof fn metres_dug_along(jobs: [Job], stretch: Span, before: Int) {
  require is_unbroken(jobs, stretch) and 0 <= stretch.from <= before <= stretch.to
  claim metres_dug(jobs, before) - metres_dug(jobs, stretch.from)
    == if crew_size(jobs, stretch) > 0 { before - stretch.from } else { 0 }

  if before > stretch.from { metres_dug_along(jobs, stretch, before - 1) }
}

fn add_shares(edit charges: List<Int>, shares: [Int]) {
  require charges.size == shares.size
  claim charges.size == shares.size and charges.sum() == (old charges).sum() + shares.sum()
  claim every i in 0..shares.size { charges[i] == (old charges)[i] + shares[i] }

  for i, share in shares { charges[i] += share }
}

pub fn cut(jobs: [Job], rate: CentsPerMetre) -> Trench {
  // Jobs share a piece only if they run the whole length of it.
  claim every piece in result.pieces {
    is_unbroken(jobs, piece.stretch) and is_fair(piece, jobs, rate)
  }

  claim result.charges.size == jobs.size
  claim every i in 0..jobs.size { result.charges[i] == result.pieces.sum(it => it.shares[i]) }

  // Each metre that's dug is charged once, and no cent is lost or made up.
  claim result.charges.sum() == rate * metres_dug(jobs, max_street_length)

  // Nobody pays more for sharing than they'd have paid to dig alone.
  claim every i in 0..jobs.size { 0 <= result.charges[i] <= rate * jobs[i].stretch.size() }

  var pieces = List<Piece>(), charges = List.filled(jobs.size, 0), reached = 0
  while reached < max_street_length {
    invariant every piece in pieces {
      is_unbroken(jobs, piece.stretch) and is_fair(piece, jobs, rate)
    }

    invariant charges.sum() == rate * metres_dug(jobs, reached)
    invariant every i in 0..jobs.size {
      0 <= charges[i] <= rate * max(0, min(reached, jobs[i].stretch.to) - jobs[i].stretch.from)
    }

    stretch = stretch_from(jobs, reached)
    proof metres_dug_along(jobs, stretch, stretch.to)
    if crew_size(jobs, stretch) > 0 {
      piece = divide(jobs, stretch, rate)
      add_shares(edit charges, piece.shares)
      pieces.push(piece)
    }

    reached = stretch.to
  }

  Trench { pieces, charges }
}
