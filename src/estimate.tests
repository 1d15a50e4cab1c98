import random
import ./deal
import ./draft { Draft }
import ./house { Door }
import ./samples { house_with, sample_plan }
import ./year_end { account }

test "an estimate is what the real accounts give, after each job" (
  levied: Tax,
  doors: List<Door>,
  is_open: [Bool; bay_count],
  jobs: List<Job>,
) {
  var home = House(Plan { ..sample_plan(), doors }, is_open), builder = 0
  estimator = Estimator(levied, home)
  var trial = estimator.untouched
  for job in jobs {
    is_possible = trial.can_do(job)
    home.remodel(job) catch _ {
      expect not is_possible
      continue
    }

    expect is_possible
    at_best = estimator.net_at_best(estimator.standing(trial), estimator.hope_of(job))
    trial = estimator.after(trial, job)
    expect estimator.net(trial) <= at_best
    builder += price(job)
    net = account(levied, Draft(home)).net()
    expect estimator.net(trial) == net - builder
    fresh = Estimator(levied, home)
    expect fresh.net(fresh.untouched) == net
  }
}

// Generated houses seldom have long merged windows, or several exemptions that matter.
test "taxed windows are counted as a bill counts them, in houses that are much remodeled" {
  var rng = random.new(1696)
  for _ in 0..200 {
    var home = deal.new_house(edit rng)
    for _ in 0..rng.below(60) {
      bay = rng.below(bay_count)
      job: Job = [Job.brick(bay), :open(bay), :open(bay), :merge(bay), :merge(bay)][rng.below(5)]
      home.remodel(job) catch _ {}
    }

    exemptions =
      deal.hand(edit rng).filter_map(card => if card is :exemption(each) { each } else { none })
    for counting in Counting.all {
      expect Shelter(home.plan, exemptions).taxed_windows(counting, Openings(home))
        == Tax { counting, brackets: [], exemptions }.bill(home).taxed_windows
    }
  }
}

test "no job does better than was hoped, in houses that are much remodeled" (seed: u64) {
  var rng = random.new(seed)
  levied = Tax.of(deal.hand(edit rng)[1..])
  estimator = Estimator(levied, deal.new_house(edit rng))
  var trial = estimator.untouched
  for _ in 0..300 {
    bay = rng.below(bay_count)
    job = [Job.brick(bay), :open(bay), :merge(bay)][rng.below(3)]
    if not trial.can_do(job) { continue }
    at_best = estimator.net_at_best(estimator.standing(trial), estimator.hope_of(job))
    trial = estimator.after(trial, job)
    expect estimator.net(trial) <= at_best
  }
}

test "the brightest room fits in an estimate" {
  home = house_with("s1 s2 w5 w6")
  estimator = Estimator(Tax { counting: :panes, brackets: [], exemptions: [] }, home)
  expect estimator.net(estimator.untouched) == 10
}
