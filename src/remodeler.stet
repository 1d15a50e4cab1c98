// How a computer player chooses its jobs. "Net" is the year's daylight, less tax and builder.
import ./draft { max_jobs }
import ./estimate { Estimator, Trial }
import ./house { House, Job, bay_count, has_next }
import ./tax { Tax }

// Whatever some jobs make of a house, jobs in this order make as cheaply, and with no more of them.
const all_jobs: List<Job> = List.filled_by(bay_count, bay => Job.brick(bay))
  + List.filled_by(bay_count, bay => Job.open(bay))
  + List.filled_by(bay_count, bay => Job.merge(bay))

// Orders the one job that raises its net most, again and again.
pub fn easy_jobs(levied: Tax, home: House) -> List<Job> { improved(Estimator(levied, home), []) }

// Orders the best three jobs or fewer, and then goes on as an easy player would.
pub fn hard_jobs(levied: Tax, home: House) -> List<Job> {
  estimator = Estimator(levied, home)
  improved(estimator, best_three(estimator, jobs_worth_trying(levied, home)))
}

fn improved(estimator: Estimator, take jobs: List<Job>) -> List<Job> {
  var trial = estimator.untouched
  for job in jobs { trial = estimator.after(trial, job) }
  while jobs.size < max_jobs and best_next(estimator, trial) is some(job) {
    jobs.push(job)
    trial = estimator.after(trial, job)
  }

  jobs
}

// Returns none if no job would raise the net.
fn best_next(estimator: Estimator, trial: Trial) -> Job? {
  var best: Job? = none, best_net = estimator.net(trial)
  for job in all_jobs {
    if not trial.can_do(job) { continue }
    net = estimator.net(estimator.after(trial, job))
    if net > best_net { (best, best_net) = (job, net) }
  }

  best
}

fn jobs_worth_trying(levied: Tax, home: House) -> List<Job> {
  merges_count = levied.counting is :frames | :partitions
  all_jobs.filter(job => match job {
    :brick(bay) => home.is_open[bay]
    // Bricking up a bay and opening it again splits a window, whose parts may each be exempt.
    :open(bay) => not home.is_open[bay] or (merges_count and is_merged(home, bay))
    :merge(bay) => merges_count and has_next(bay)
  })
}

fn is_merged(home: House, bay: Int) -> Bool {
  home.is_merged_with_next[bay] or (bay > 0 and home.is_merged_with_next[bay - 1])
}

// Tries each choice of up to three of these jobs, in the order that they're listed.
fn best_three(estimator: Estimator, jobs: [Job]) -> List<Job> {
  untouched = estimator.untouched
  hopes = jobs.map(job => estimator.hope_of(job))
  var best = List<Job>(), best_net = estimator.net(untouched)
  for first_at, first in jobs {
    if not untouched.can_do(first) { continue }
    one = estimator.after(untouched, first)
    if estimator.net(one) > best_net { (best, best_net) = ([first], estimator.net(one)) }

    for second_at in first_at + 1..jobs.size {
      second = jobs[second_at]
      if not one.can_do(second) { continue }
      two = estimator.after(one, second)
      if estimator.net(two) > best_net { (best, best_net) = ([first, second], estimator.net(two)) }

      standing = estimator.standing(two)
      for third_at in second_at + 1..jobs.size {
        if estimator.net_at_best(standing, hopes[third_at]) <= best_net { continue }
        third = jobs[third_at]
        if not two.can_do(third) { continue }
        net = estimator.net(estimator.after(two, third))
        if net > best_net { (best, best_net) = ([first, second, third], net) }
      }
    }
  }

  best
}
