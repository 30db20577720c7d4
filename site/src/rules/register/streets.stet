// Adding, editing and deleting a street.
part of register

fn length_in_use(street: Street) -> Int {
  ends = street.jobs.map(it => it.stretch.to) + street.pavings.map(it => it.stretch.to)
  ends.max() else 0
}

// This takes the street's name, length and rate, and leaves its works as they are.
pub fn Register.save_street(edit self, street: Street) -> Int {
  // An older plan may have two streets of the same name, and each can keep it.
  keeps_its_name = @streets.any(it => it.id == street.id and it.name == street.name)
  if not keeps_its_name
      and @streets.any(it => it.id != street.id and works.is_same_name(it.name, street.name)) {
    fail Refusal.name_taken
  }

  if street.id == unsaved {
    id = @new_id()
    @streets.push(Street { ..street, id, jobs: [], pavings: [] })
    return id
  }

  edit saved = @streets[@position_of(street.id)]
  if street.length < length_in_use(saved) { fail Refusal.too_short(length_in_use(saved)) }
  (saved.name, saved.length, saved.rate) = (street.name, street.length, street.rate)
  street.id
}

pub fn Register.remove_street(edit self, id: Int) {
  at = @streets.find_where(it => it.id == id) else return
  if @streets[at].jobs.any(job => job.is_issued()) { fail Refusal.has_permits }
  _ = @streets.remove(at)
}
