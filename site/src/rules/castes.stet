// The sizes of ant, the jobs on the production line, and how an idle ant picks one.

// A head's width is in tenths of a millimeter, and a cost is in fungus.
pub table Caste | title: Str | head: Int | cost: Int | brood_days: Int | life_days: Int {
  cutter        | "Cutter"   | 24        | 28        | 21              | 63
  carrier       | "Carrier"  | 18        | 11        | 18              | 56
  gardener      | "Gardener" | 10        | 5         | 14              | 42
  hauler        | "Hauler"   | 14        | 8         | 14              | 49
  queen         | "Queen"    | 45        | 200       | 28              | 3650
}

pub fn Caste.plural(self) -> Text { "{@name}s" }

// As in "1 cutter" or "5 cutters".
pub fn Caste.counted(self, count: Int) -> Text { count.with_noun(@name, @plural()) }

// A job needs a head that's wide enough for its load, and narrow enough for where it's done.
pub table Job | title: Str  | narrowest: Int | widest: Int | specialist: Caste {
  cut         | "Cutting"   | 22             | 30          | :cutter
  carry       | "Carrying"  | 16             | 30          | :carrier
  tend        | "Gardening" | 8              | 14          | :gardener
  haul        | "Hauling"   | 12             | 20          | :hauler
}

pub fn Caste.can_do(self, job: Job) -> Bool { job.narrowest <= @head <= job.widest }

claim every job: Job { job.specialist.can_do(job) and not Caste.queen.can_do(job) }

// How many loads are waiting at each job, not counting those that an ant has already set out for.
pub data Backlogs { cut: Int = 0, carry: Int = 0, tend: Int = 0, haul: Int = 0 }

pub fn Backlogs.of(self, job: Job) -> Int {
  match job {
    :cut => @cut
    :carry => @carry
    :tend => @tend
    :haul => @haul
  }
}

// Whether `choice` is what an idle ant should do: the most backed-up job that its size permits, or
// nothing if none of those has any work.
pub spec fn is_right_choice(choice: Job?, caste: Caste, backlogs: Backlogs) -> Bool {
  match choice {
    some(job) => caste.can_do(job) and backlogs.of(job) > 0 and every other: Job {
      not caste.can_do(other) or backlogs.of(other) <= backlogs.of(job)
    }
    none => every job: Job { not caste.can_do(job) or backlogs.of(job) <= 0 }
  }
}

// In a tie, an ant keeps to its own trade.
pub fn choose_job(caste: Caste, backlogs: Backlogs) -> Job? {
  claim is_right_choice(result, caste, backlogs)

  open_jobs = Job.all.filter(job => caste.can_do(job) and backlogs.of(job) > 0)
  open_jobs.max_by(job => (backlogs.of(job), job.specialist == caste))
}
