// The jobs that a player has ordered this year, which nobody else sees until the year ends.
import ./house { House, Job, after_job, can_do, price }
import ./refusal { Refusal }

pub const max_jobs = 5

pub type Draft {
  pub readonly before: House,
  pub readonly jobs: List<Job>,
  pub readonly home: House,
}
  claim @jobs.size <= max_jobs
  // The house that's taxed is what the jobs that are paid for make of the one at the year's start.
  claim @home == after_jobs(@before, @jobs)
  // Nobody pays for a job that does nothing.
  claim can_do_all(@before, @jobs)

spec fn after_jobs(home: House, jobs: [Job]) -> House {
  last = jobs.last() else return home
  after_job(after_jobs(home, jobs[..jobs.size - 1]), last)
}

spec fn can_do_all(home: House, jobs: [Job]) -> Bool {
  last = jobs.last() else return true
  earlier = jobs[..jobs.size - 1]
  can_do_all(home, earlier) and can_do(after_jobs(home, earlier), last)
}

pub fn Draft.new(home: House) -> Draft { Draft { before: home, jobs: [], home } }

// Orders all of the jobs, or none of them.
pub fn Draft.order(edit self, jobs: [Job]) fails Refusal {
  claim if fails { self == old self } else { @jobs == old @jobs + jobs }

  jobs_left = max_jobs - @jobs.size
  if jobs.size > jobs_left {
    fail Refusal {
      reason: "The builder does {max_jobs} jobs a year, and you have {jobs_left} left.",
    }
  }

  @home = remodeled(copy @home, jobs)
  @jobs.extend(jobs)
}

pub fn Draft.undo(edit self) fails Refusal {
  claim fails == (old @jobs).is_empty()
  claim if succeeds { @jobs == (old @jobs)[..old @jobs.size - 1] }

  if @jobs.pop() is none { fail Refusal { reason: "There's nothing to undo." } }
  @home = remodeled(@before, @jobs) catch _ { panic("these jobs were accepted before") }
}

pub fn Draft.cost(self) -> Int { @jobs.sum(job => price(job)) }

fn remodeled(take home: House, jobs: [Job]) -> House fails Refusal {
  claim if succeeds {
    result == after_jobs(old home, jobs) and can_do_all(old home, jobs)
  }

  for job in jobs { home.remodel(job) }
  home
}
