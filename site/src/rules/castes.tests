fn jobs_of(caste: Caste) -> List<Job> { Job.all.filter(job => caste.can_do(job)) }

test "each worker can do its own job, and that of the next size down" {
  expect jobs_of(:cutter) == [:cut, :carry]
  expect jobs_of(:carrier) == [:carry, :haul]
  expect jobs_of(:hauler) == [:tend, :haul]
  expect jobs_of(:gardener) == [:tend]
  expect jobs_of(:queen).is_empty()
}

test "an ant leaves its trade for a longer backlog, but not for one that it doesn't fit" {
  backlogs = Backlogs { cut: 2, carry: 3, tend: 50, haul: 1 }
  expect choose_job(:cutter, backlogs) == some(:carry)
  expect choose_job(:carrier, backlogs) == some(:carry)
  expect choose_job(:hauler, backlogs) == some(:tend)
  expect choose_job(:gardener, Backlogs { cut: 9, carry: 9, haul: 9 }) is none
}

test "in a tie, an ant keeps to its own trade" {
  level = Backlogs { cut: 4, carry: 4, tend: 4, haul: 4 }
  for job in Job.all { expect choose_job(job.specialist, level) == some(job) }
}

test "a count of ants is singular only for one" {
  expect [0, 1, 5].map(count => Caste.cutter.counted(count))
    == ["0 cutters", "1 cutter", "5 cutters"]
}
