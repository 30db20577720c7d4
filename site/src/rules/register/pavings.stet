// Adding, editing and deleting a repaving project, which may end exemptions from it.
part of register

// A repaving project stays on the street that it was added to.
pub fn Register.save_paving(edit self, street_id: Int, paving: Paving) -> Int {
  at = @position_with_room(street_id, paving.stretch)
  if paving.id == unsaved {
    id = @new_id()
    @streets[at].pavings.push(Paving { ..paving, id })
    return id
  }

  position = @streets[at].pavings.find_where(it => it.id == paving.id) else fail Refusal.gone
  before = replace(edit @streets[at].pavings[position], paving)
  drop_outgrown_exemptions(edit @streets[at].jobs, before.stretch, paving)
  paving.id
}

// An exemption was granted for the new surface that its job would cut then, and for no more.
fn drop_outgrown_exemptions(edit jobs: List<Job>, was: Span, paving: Paving) {
  claim jobs.size == (old jobs).size and every i, before in old jobs {
    (from, to) =
      (max(before.stretch.from, paving.stretch.from), min(before.stretch.to, paving.stretch.to))
    is_covered = to <= from or (was.from <= from and to <= was.to)
    jobs[i] == Job { ..before, exemptions: jobs[i].exemptions } and every exemption: Exemption {
      jobs[i].exemptions.has(exemption)
        == (before.exemptions.has(exemption) and (is_covered or exemption.paving_id != paving.id))
    }
  }

  for edit job in jobs {
    if job.stretch.common(paving.stretch) is some(cut) and not was.covers(cut) {
      job.exemptions.retain(it => it.paving_id != paving.id)
    }
  }
}

pub fn Register.remove_paving(edit self, id: Int) {
  at = @streets.find_where(street => street.pavings.any(it => it.id == id)) else return
  edit street = @streets[at]
  position = street.pavings.find_where(it => it.id == id) else panic("it was just found")
  _ = street.pavings.remove(position)
  drop_exemptions(edit street.jobs, id)
}

fn drop_exemptions(edit jobs: List<Job>, paving_id: Int) {
  claim jobs.size == (old jobs).size and every i, was in old jobs {
    jobs[i] == Job { ..was, exemptions: jobs[i].exemptions } and every exemption: Exemption {
      jobs[i].exemptions.has(exemption)
        == (was.exemptions.has(exemption) and exemption.paving_id != paving_id)
    }
  }

  for edit job in jobs { job.exemptions.retain(it => it.paving_id != paving_id) }
}
