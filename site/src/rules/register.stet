// Everything that the office has on file, and the changes that the clerk can make to it.
import json { Json }
import ./adjustments { Adjustment, is_adjusted }
import ./applicants { Applicants }
import ./integrity {
  has_issued_ids, has_numbered_permits, have_own_job_ids, have_own_paving_ids, have_own_street_ids,
  is_sound,
}
import ./refusals { Refusal }
import ./span { Span }
import ./waivers
import ./works { Exemption, Job, Name, Paving, Permit, Policy, Street }

type Counter = Int where 1 <= it <= 1_000_000_000

// Ids are never reused, so an old exemption can't come to cover a new repaving project. Jobs have a
// counter of their own, because people see their ids.
pub type Register {
  pub office: Name = "Street Works Permit Office",
  pub policy: Policy = Policy {},
  pub readonly streets: List<Street>,
  next_job_id: Counter = 1,
  next_id: Counter = 1,
}
  // Saved text may have been edited by hand, so these are also tested whenever one is read.
  claim have_own_job_ids(@streets)
  claim have_own_paving_ids(@streets)
  claim have_own_street_ids(@streets)
  claim every street in @streets { has_issued_ids(street, @next_job_id, @next_id) }
  claim every street in @streets { is_sound(street) }
  claim every street in @streets { has_numbered_permits(street, @next_id) }
  // Only recording an exemption can bring any road under one.
  claim every pub method except [exempt] {
    every street in @streets {
      every job in street.jobs {
        every exemption in job.exemptions { was_approved(old @streets, street.id, job, exemption) }
      }
    }
  }
  // Nor can any change put more new surface under one, by altering its repaving project.
  claim every pub method {
    every street in @streets {
      every job in street.jobs {
        every paving in street.pavings {
          if job.exemptions.any(it => it.paving_id == paving.id) {
            was_repaved(old @streets, job, paving)
          }
        }
      }
    }
  }
  // Only a deletion loses a job or a repaving project.
  claim every pub method except [remove_job, remove_street] {
    every street in old @streets {
      every job in street.jobs { @streets.any(now => now.jobs.any(it => it.id == job.id)) }
    }
  }
  claim every pub method except [remove_paving, remove_street] {
    every street in old @streets {
      every paving in street.pavings {
        @streets.any(now => now.pavings.any(it => it.id == paving.id))
      }
    }
  }
  // A mark stays until the clerk takes it off.
  claim every pub method except [set_mark, remove_job, remove_street] {
    every street in old @streets {
      every job in street.jobs {
        if job.digs_alone {
          @streets.any(now => now.jobs.any(it => it.id == job.id and it.digs_alone))
        }
      }
    }
  }
  // An issued job stays on its street, as it was, until its permit is withdrawn.
  claim every pub method except [withdraw] {
    every street in old @streets {
      every job in street.jobs {
        if job.is_issued() { is_on_file(@streets, street.id, job) }
      }
    }
  }
  // Nor does any other job join a permit that's already issued.
  claim every pub method {
    every street in @streets {
      every job in street.jobs {
        if job.permit is some(permit) and permit.id < old @next_id {
          is_on_file(old @streets, street.id, job)
        }
      }
    }
  }

// That street has the job, which differs at most in its exemptions and its applicant's spelling.
spec fn is_on_file(streets: [Street], street_id: Int, job: Job) -> Bool {
  any street in streets {
    street.id == street_id and any filed in street.jobs {
      filed == Job { ..job, applicant: filed.applicant, exemptions: filed.exemptions }
    }
  }
}

// The same job, on the same street, already had this exemption for every metre that it now digs.
spec fn was_approved(before: [Street], street_id: Int, job: Job, exemption: Exemption) -> Bool {
  any street in before {
    street.id == street_id and any was in street.jobs {
      was.id == job.id
        and was.exemptions.has(exemption)
        and was.stretch.from <= job.stretch.from
        and job.stretch.to <= was.stretch.to
    }
  }
}

// The same project already had every metre that it now has in common with the job.
spec fn was_repaved(before: [Street], job: Job, paving: Paving) -> Bool {
  (from, to) = (max(job.stretch.from, paving.stretch.from), min(job.stretch.to, paving.stretch.to))
  any street in before {
    any was in street.pavings {
      was.id == paving.id and (to <= from or (was.stretch.from <= from and to <= was.stretch.to))
    }
  }
}

pub Register is Json

pub fn Register.empty() -> Register { Register { streets: [] } }

// A register of streets that already have their ids and works. It's none if they don't fit
// together.
pub fn Register.holding(streets: [Street], next_job_id: Counter, next_id: Counter) -> Register? {
  is_valid = have_own_job_ids(streets)
    and have_own_paving_ids(streets)
    and have_own_street_ids(streets)
    and streets.all(street => has_issued_ids(street, next_job_id, next_id) and is_sound(street))
    and streets.all(street => has_numbered_permits(street, next_id))
  if is_valid { Register { streets, next_job_id, next_id } } else { none }
}

pub fn Register.street(self, id: Int) -> read Street? { @streets.first_where(it => it.id == id) }

pub fn Register.jobs(self) -> List<Job> { @streets.flat_map(street => street.jobs) }

pub fn Register.applicants(self) -> List<Text> { Applicants(@streets).names() }

fn Register.position_of(self, street_id: Int) -> Size {
  @streets.find_where(it => it.id == street_id) else fail Refusal.gone
}

// The positions of a job's street, and of the job in it.
fn Register.place_of(self, job_id: Int) -> (Size, Size) {
  claim succeeds == @streets.any(street => street.jobs.any(it => it.id == job_id))
  claim if succeeds { @streets.get(result.0)?.jobs.get(result.1)?.id == job_id }

  for at, street in @streets {
    if street.jobs.find_where(it => it.id == job_id) is some(position) { return (at, position) }
  }

  fail Refusal.gone
}

fn next_after(id: Counter) -> Counter { Counter.of(id + 1) else fail Refusal.out_of_ids }

fn Register.new_id(edit self) -> Int {
  @next_id = next_after(@next_id)
  @next_id - 1
}

fn length_in_use(street: Street) -> Int {
  ends = street.jobs.map(it => it.stretch.to) + street.pavings.map(it => it.stretch.to)
  ends.max() else 0
}

// Each `save_` method adds a record whose id is `unsaved`, and otherwise replaces the one with that
// id. It returns the id.
pub const unsaved = 0

// This takes the street's name, length and rate, and leaves its works as they are.
pub fn Register.save_street(edit self, street: Street) -> Int {
  // An older plan may have two streets of the same name, and each can keep it.
  keeps_its_name = @streets.any(it => it.id == street.id and it.name == street.name)
  if not keeps_its_name
      and @streets.any(it => it.id != street.id and works.is_same_name(it.name, street.name)) {
    fail Refusal.name_taken
  }

  if street.id == unsaved {
    id = @new_id()
    @streets.push(Street { ..street, id, jobs: [], pavings: [] })
    return id
  }

  edit saved = @streets[@position_of(street.id)]
  if street.length < length_in_use(saved) { fail Refusal.too_short(length_in_use(saved)) }
  (saved.name, saved.length, saved.rate) = (street.name, street.length, street.rate)
  street.id
}

pub fn Register.save_job(edit self, street_id: Int, job: Job) -> Int {
  // The job is filed as it was entered, and keeps its exemptions if it takes in no other road.
  claim if succeeds {
    any street in @streets {
      street.id == street_id and any filed in street.jobs {
        filed == Job {
          ..job,
          id: result,
          applicant: filed.applicant,
          pencilled: filed.pencilled,
          exemptions: filed.exemptions,
          permit: none,
          digs_alone: filed.digs_alone,
        }
          and every exemption: Exemption {
            filed.exemptions.has(exemption) == was_approved(old @streets, street_id, job, exemption)
          }
      }
    }
  }

  claim if fails { identical(self, old self) }

  at = @position_of(street_id)
  if job.stretch.to > @streets[at].length { fail Refusal.past_the_end(@streets[at].length) }

  // An applicant gets one letter, however their name was typed.
  others = @jobs().filter(it => it.id != job.id)
  var saved = Job { ..job, permit: none }
  if others.first_where(it => works.is_same_name(it.applicant, job.applicant)) is some(namesake) {
    saved.applicant = namesake.applicant
  }

  if job.id == unsaved {
    (saved.id, saved.exemptions, saved.digs_alone) = (@next_job_id, [], false)
    @next_job_id = next_after(@next_job_id)
  } else {
    (was_at, position) = @place_of(job.id)
    if @streets[was_at].jobs[position].is_issued() { fail Refusal.issued }
    before = @streets[was_at].jobs.remove(position)
    prove @streets[was_at].jobs.all(it => it.id != job.id)
    prove every other, street in @streets {
      other == was_at or street.jobs.all(it => it.id != job.id)
    }

    if before.requested == job.requested { saved.pencilled = before.pencilled }
    saved.digs_alone = before.digs_alone

    // An exemption was granted for a certain length of road, and doesn't extend to any other.
    is_still_covered = was_at == at and before.stretch.covers(job.stretch)
    saved.exemptions = if is_still_covered { before.exemptions } else { [] }
  }

  // The job has been taken out, or has a new id, so putting it back can't make two alike.
  prove have_own_job_ids(@streets)
  prove @streets.all(street => street.jobs.all(it => it.id != saved.id))
  id = saved.id
  @streets[at].jobs.push(saved)
  id
}

// Marks the job to dig alone, or takes its mark off.
pub fn Register.set_mark(edit self, job_id: Int, digs_alone: Bool) {
  claim succeeds == any street in old @streets {
    any job in street.jobs { job.id == job_id and not job.is_issued() }
  }

  claim if fails { identical(self, old self) }

  // Nothing changes about any job but this one's mark.
  claim @streets.size == (old @streets).size and every at, was in old @streets {
    @streets[at].jobs.size == was.jobs.size and every i, job in was.jobs {
      @streets[at].jobs[i]
        == if succeeds and job.id == job_id { Job { ..job, digs_alone } } else { job }
    }
  }

  (at, position) = @place_of(job_id)
  if @streets[at].jobs[position].is_issued() { fail Refusal.issued }
  @streets[at].jobs[position].digs_alone = digs_alone
}

// Gives this spelling to all of the applicant's jobs.
pub fn Register.respell_applicant(edit self, name: Name) {
  for edit street in @streets {
    for edit job in street.jobs {
      if works.is_same_name(job.applicant, name) { job.applicant = name }
    }
  }
}

// A repaving project stays on the street that it was added to.
pub fn Register.save_paving(edit self, street_id: Int, paving: Paving) -> Int {
  at = @position_of(street_id)
  if paving.stretch.to > @streets[at].length { fail Refusal.past_the_end(@streets[at].length) }
  if paving.id == unsaved {
    id = @new_id()
    @streets[at].pavings.push(Paving { ..paving, id })
    return id
  }

  position = @streets[at].pavings.find_where(it => it.id == paving.id) else fail Refusal.gone
  before = replace(edit @streets[at].pavings[position], paving)
  drop_outgrown_exemptions(edit @streets[at].jobs, before.stretch, paving)
  paving.id
}

// An exemption was granted for the new surface that its job would cut then, and for no more.
fn drop_outgrown_exemptions(edit jobs: List<Job>, was: Span, paving: Paving) {
  claim jobs.size == (old jobs).size and every i, before in old jobs {
    (from, to) =
      (max(before.stretch.from, paving.stretch.from), min(before.stretch.to, paving.stretch.to))
    is_covered = to <= from or (was.from <= from and to <= was.to)
    jobs[i] == Job { ..before, exemptions: jobs[i].exemptions } and every exemption: Exemption {
      jobs[i].exemptions.has(exemption)
        == (before.exemptions.has(exemption) and (is_covered or exemption.paving_id != paving.id))
    }
  }

  for edit job in jobs {
    if job.stretch.common(paving.stretch) is some(cut) and not was.covers(cut) {
      job.exemptions.retain(it => it.paving_id != paving.id)
    }
  }
}

pub fn Register.remove_street(edit self, id: Int) {
  at = @streets.find_where(it => it.id == id) else return
  if @streets[at].jobs.any(job => job.is_issued()) { fail Refusal.has_permits }
  _ = @streets.remove(at)
}

pub fn Register.remove_job(edit self, id: Int) {
  (at, position) = @place_of(id) catch _ { return }
  if @streets[at].jobs[position].is_issued() { fail Refusal.issued }
  _ = @streets[at].jobs.remove(position)
}

fn drop_exemptions(edit jobs: List<Job>, paving_id: Int) {
  claim jobs.size == (old jobs).size and every i, was in old jobs {
    jobs[i] == Job { ..was, exemptions: jobs[i].exemptions } and every exemption: Exemption {
      jobs[i].exemptions.has(exemption)
        == (was.exemptions.has(exemption) and exemption.paving_id != paving_id)
    }
  }

  for edit job in jobs { job.exemptions.retain(it => it.paving_id != paving_id) }
}

pub fn Register.remove_paving(edit self, id: Int) {
  at = @streets.find_where(street => street.pavings.any(it => it.id == id)) else return
  edit street = @streets[at]
  position = street.pavings.find_where(it => it.id == id) else panic("it was just found")
  _ = street.pavings.remove(position)
  drop_exemptions(edit street.jobs, id)
}

// Every job still has all of its exemptions, apart from this job's from this project.
spec fn keeps_other_exemptions(
  before: [Street],
  later: [Street],
  job_id: Int,
  paving_id: Int,
) -> Bool {
  later.size == before.size and every at, street in before {
    later[at].jobs.size == street.jobs.size and every i, job in street.jobs {
      later[at].jobs[i].id == job.id and every held in job.exemptions {
        (job.id == job_id and held.paving_id == paving_id) or later[at].jobs[i].exemptions.has(held)
      }
    }
  }
}

pub fn Register.exempt(edit self, job_id: Int, exemption: Exemption) {
  claim keeps_other_exemptions(old @streets, @streets, job_id, exemption.paving_id)

  // It goes to this job, and no other job or project gains one.
  claim if succeeds {
    any street in @streets {
      any job in street.jobs { job.id == job_id and job.exemptions.has(exemption) }
    }
  }

  claim every street in @streets {
    every job in street.jobs {
      every held in job.exemptions {
        (job.id == job_id and held == exemption) or was_approved(old @streets, street.id, job, held)
      }
    }
  }

  (at, position) = @place_of(job_id)
  if not @streets[at].pavings.any(it => it.id == exemption.paving_id) { fail Refusal.gone }
  @revoke(job_id, exemption.paving_id)
  @streets[at].jobs[position].exemptions.push(exemption)
}

pub fn Register.revoke(edit self, job_id: Int, paving_id: Int) {
  claim keeps_other_exemptions(old @streets, @streets, job_id, paving_id)
  claim every street in @streets {
    every job in street.jobs {
      job.id != job_id or job.exemptions.all(it => it.paving_id != paving_id)
    }
  }

  for edit street in @streets {
    for edit job in street.jobs {
      if job.id == job_id { job.exemptions.retain(it => it.paving_id != paving_id) }
    }
  }
}

// Gives one new permit, at today's rate, policy and repaving, to those of the jobs that have none.
pub fn Register.issue(edit self, street_id: Int, job_ids: [Int]) {
  at = @position_of(street_id)
  id = @new_id()
  pavings =
    waivers.ahead_of(@streets[at].jobs.filter(it => job_ids.has(it.id)), @streets[at].pavings)
  permit = Permit { id, rate: @streets[at].rate, policy: @policy, pavings }
  give_permit(edit @streets[at].jobs, job_ids, permit)
}

fn give_permit(edit jobs: List<Job>, job_ids: [Int], permit: Permit) {
  claim jobs.size == (old jobs).size and every i, was in old jobs {
    is_given = job_ids.has(was.id) and not was.is_issued()
    jobs[i] == Job { ..was, permit: jobs[i].permit }
      and if is_given { jobs[i].permit == permit } else { jobs[i].permit == was.permit }
  }

  for edit job in jobs {
    if job_ids.has(job.id) and not job.is_issued() { job.permit = permit }
  }
}

pub fn Register.withdraw(edit self, street_id: Int, permit: Permit) {
  // Only that permit's jobs change, and they keep the dates that they'd been put on.
  claim @streets.size == (old @streets).size and every at, was in old @streets {
    @streets[at].jobs.size == was.jobs.size and every i, job in was.jobs {
      is_freed = was.id == street_id and job.permit == permit
      now = @streets[at].jobs[i]
      now == Job { ..job, permit: now.permit }
        and if is_freed { now.permit is none } else { now.permit == job.permit }
    }
  }

  at = @position_of(street_id)
  prove every other, street in @streets { (street.id == street_id) == (other == at) }
  if not @streets[at].jobs.any(job => job.permit == permit) { fail Refusal.overtaken }
  drop_permit(edit @streets[at].jobs, permit)
}

fn drop_permit(edit jobs: List<Job>, permit: Permit) {
  claim jobs.size == (old jobs).size and every i, was in old jobs {
    jobs[i] == Job { ..was, permit: jobs[i].permit }
      and if was.permit == permit { jobs[i].permit is none } else { jobs[i].permit == was.permit }
  }

  for edit job in jobs {
    if job.permit == permit { job.permit = none }
  }
}

pub fn Register.adjust(edit self, chosen: [Adjustment]) {
  claim @streets.size == (old @streets).size and @policy == old @policy
  claim if fails { identical(self, old self) }
  claim fails == any job in (old self).jobs() {
    job.is_issued()
      and any adjustment in chosen { adjustment is :move_job(id, _) | :mark(id) and id == job.id }
  }

  claim if succeeds {
    every at, street in @streets { is_adjusted((old @streets)[at], street, chosen) }
  }

  fixed = @jobs().filter(job => job.is_issued()).map(job => job.id)
  if chosen.any(adjustment => adjustment is :move_job(id, _) | :mark(id) and fixed.has(id)) {
    fail Refusal.issued
  }

  for edit street in @streets { adjustments.apply(edit street, chosen) }
  prove every at, street in @streets {
    was = (old @streets)[at]
    street.id == was.id and street.jobs.size == was.jobs.size and every i, job in street.jobs {
      if job.is_issued() or was.jobs[i].is_issued() { job == was.jobs[i] }
    }
  }
}

// The policy is the same, and so is every street but the one at this position.
pub spec fn differs_only_at(before: Register, later: Register, at: Int) -> Bool {
  later.policy == before.policy
    and later.streets.size == before.streets.size
    and every other, street in later.streets { other == at or street == before.streets[other] }
}

pub fn Register.adjust_street(edit self, at: Size, chosen: [Adjustment]) {
  require at < @streets.size
  claim differs_only_at(old self, self, at)
    and @streets[at] == adjustments.applied((old @streets)[at], chosen)

  adjustments.apply(edit @streets[at], chosen)
}

pub fn read(text: Str) -> Register? { json.try_decode<Register>(text) }

pub proof fn what_is_saved_reads_back(register: Register) {
  claim if json.encode(register) returns text {
    if read(text) returns found { found == register }
  }
}
