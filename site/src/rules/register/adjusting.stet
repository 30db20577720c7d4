// Filing the adjustments that a drag, an arrow key or a suggestion makes.
part of register

pub fn Register.adjust(edit self, chosen: [Adjustment]) {
  claim @streets.size == (old @streets).size and @policy == old @policy
  claim if fails { identical(self, old self) }
  claim fails == any job in (old self).jobs() {
    job.is_issued()
      and any adjustment in chosen { adjustment is :move_job(id, _) | :mark(id) and id == job.id }
  }

  claim if succeeds {
    every at, street in @streets { is_adjusted((old @streets)[at], street, chosen) }
  }

  fixed = @jobs().filter(job => job.is_issued()).map(job => job.id)
  if chosen.any(adjustment => adjustment is :move_job(id, _) | :mark(id) and fixed.has(id)) {
    fail Refusal.issued
  }

  for edit street in @streets { adjustments.apply(edit street, chosen) }
  prove every at, street in @streets {
    was = (old @streets)[at]
    street.id == was.id and street.jobs.size == was.jobs.size and every i, job in street.jobs {
      if job.is_issued() or was.jobs[i].is_issued() { job == was.jobs[i] }
    }
  }
}

// The policy is the same, and so is every street but the one at this position.
pub spec fn differs_only_at(before: Register, later: Register, at: Int) -> Bool {
  later.policy == before.policy
    and later.streets.size == before.streets.size
    and every other, street in later.streets { other == at or street == before.streets[other] }
}

pub fn Register.adjust_street(edit self, at: Size, chosen: [Adjustment]) {
  require at < @streets.size
  claim differs_only_at(old self, self, at)
    and @streets[at] == adjustments.applied((old @streets)[at], chosen)

  adjustments.apply(edit @streets[at], chosen)
}
