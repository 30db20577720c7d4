// Everything that the office has on file, and what no edit may break. Each kind of edit has a part
// in register/.
import json { Json }
import ./adjustments { Adjustment, is_adjusted }
import ./integrity {
  has_issued_ids, has_numbered_permits, have_own_job_ids, have_own_paving_ids, have_own_street_ids,
  is_on_file, is_sound, was_approved, was_repaved,
}
import ./refusals { Refusal }
import ./span { Span }
import ./waivers
import ./works { Exemption, Job, Name, Paving, Permit, Policy, Street }

part register/streets
part register/jobs
part register/pavings
part register/exemptions
part register/issuing
part register/adjusting

type Counter = Int where 1 <= it <= 1_000_000_000

// Ids are never reused, so an old exemption can't come to cover a new repaving project. Jobs have a
// counter of their own, because people see their ids.
pub type Register {
  pub office: Name = "Street Works Permit Office",
  pub policy: Policy = Policy {},
  pub readonly streets: List<Street>,
  next_job_id: Counter = 1,
  next_id: Counter = 1,
}
  // Saved text may have been edited by hand, so these are also tested whenever one is read.
  claim have_own_job_ids(@streets)
  claim have_own_paving_ids(@streets)
  claim have_own_street_ids(@streets)
  claim every street in @streets { has_issued_ids(street, @next_job_id, @next_id) }
  claim every street in @streets { is_sound(street) }
  claim every street in @streets { has_numbered_permits(street, @next_id) }
  // Only recording an exemption can bring any road under one.
  claim every pub method except [exempt] {
    every street in @streets {
      every job in street.jobs {
        every exemption in job.exemptions { was_approved(old @streets, street.id, job, exemption) }
      }
    }
  }
  // Nor can any change put more new surface under one, by altering its repaving project.
  claim every pub method {
    every street in @streets {
      every job in street.jobs {
        every paving in street.pavings {
          if job.exemptions.any(it => it.paving_id == paving.id) {
            was_repaved(old @streets, job, paving)
          }
        }
      }
    }
  }
  // Only a deletion loses a job or a repaving project.
  claim every pub method except [remove_job, remove_street] {
    every street in old @streets {
      every job in street.jobs { @streets.any(now => now.jobs.any(it => it.id == job.id)) }
    }
  }
  claim every pub method except [remove_paving, remove_street] {
    every street in old @streets {
      every paving in street.pavings {
        @streets.any(now => now.pavings.any(it => it.id == paving.id))
      }
    }
  }
  // A mark stays until the clerk takes it off.
  claim every pub method except [set_mark, remove_job, remove_street] {
    every street in old @streets {
      every job in street.jobs {
        if job.digs_alone {
          @streets.any(now => now.jobs.any(it => it.id == job.id and it.digs_alone))
        }
      }
    }
  }
  // An issued job stays on its street, as it was, until its permit is withdrawn.
  claim every pub method except [withdraw] {
    every street in old @streets {
      every job in street.jobs {
        if job.is_issued() { is_on_file(@streets, street.id, job) }
      }
    }
  }
  // Nor does any other job join a permit that's already issued.
  claim every pub method {
    every street in @streets {
      every job in street.jobs {
        if job.permit is some(permit) and permit.id < old @next_id {
          is_on_file(old @streets, street.id, job)
        }
      }
    }
  }

pub Register is Json

pub fn Register.empty() -> Register { Register { streets: [] } }

// A register of streets that already have their ids and works. It's none if they don't fit
// together.
pub fn Register.holding(streets: [Street], next_job_id: Counter, next_id: Counter) -> Register? {
  is_valid = have_own_job_ids(streets)
    and have_own_paving_ids(streets)
    and have_own_street_ids(streets)
    and streets.all(street => has_issued_ids(street, next_job_id, next_id) and is_sound(street))
    and streets.all(street => has_numbered_permits(street, next_id))
  if is_valid { Register { streets, next_job_id, next_id } } else { none }
}

pub fn Register.street(self, id: Int) -> read Street? { @streets.first_where(it => it.id == id) }

pub fn Register.jobs(self) -> List<Job> { @streets.flat_map(street => street.jobs) }

fn Register.position_of(self, street_id: Int) -> Size {
  @streets.find_where(it => it.id == street_id) else fail Refusal.gone
}

// The street's position, if the stretch lies within it.
fn Register.position_with_room(self, street_id: Int, stretch: Span) -> Size {
  at = @position_of(street_id)
  if stretch.to > @streets[at].length { fail Refusal.past_the_end(@streets[at].length) }
  at
}

// The positions of a job's street, and of the job in it.
fn Register.place_of(self, job_id: Int) -> (Size, Size) {
  claim succeeds == @streets.any(street => street.jobs.any(it => it.id == job_id))
  claim if succeeds { @streets.get(result.0)?.jobs.get(result.1)?.id == job_id }

  for at, street in @streets {
    if street.jobs.find_where(it => it.id == job_id) is some(position) { return (at, position) }
  }

  fail Refusal.gone
}

fn next_after(id: Counter) -> Counter { Counter.of(id + 1) else fail Refusal.out_of_ids }

fn Register.new_id(edit self) -> Int {
  @next_id = next_after(@next_id)
  @next_id - 1
}

// The id of a record that's not yet on file. Each `save_` function adds such a record, and
// otherwise replaces the one with its id. It returns the id.
pub const unsaved = 0

pub fn read(text: Str) -> Register? { json.try_decode<Register>(text) }

pub proof fn what_is_saved_reads_back(register: Register) {
  claim if json.encode(register) returns text {
    if read(text) returns found { found == register }
  }
}
