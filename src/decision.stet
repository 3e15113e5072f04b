// Which issued scene one of the draft's scenes is, whether a person or the matcher says so.

// `same_as` holds an index into the issued copy's scenes.
pub type Decision = new | same_as(Size)

// Each match is to one of the issued scenes, and no two are to the same one.
pub spec fn is_one_to_one(decisions: [Decision?], issued_count: Int) -> Bool {
  every now, decision in decisions {
    if decision is some(:same_as(was)) {
      was < issued_count and every other in 0..now { decisions[other] != decision }
    }
  }
}
