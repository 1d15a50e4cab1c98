import random { Rng }
import ./counting { Counting }
import ./deal
import ./draft { Draft }
import ./house { Plan }
import ./samples { house_with, sample_plan }
import ./tax { Bracket, Card }
import ./year_end { account }

// The checks go by a person's draft and the real accounts, and never by an estimate.
fn draft_of(home: House, jobs: [Job]) -> Draft {
  var draft = Draft(home)
  draft.order(jobs)
  draft
}

fn net(levied: Tax, draft: Draft) -> Int { account(levied, draft).net() }

// Returns each draft that one more job could make.
fn one_job_on(draft: Draft) -> List<Draft> {
  var drafts = List<Draft>()
  for bay in 0..24 {
    for job in [Job.brick(bay), :open(bay), :merge(bay)] {
      var next = copy draft
      next.order([job]) catch _ { continue }
      drafts.push(next)
    }
  }

  drafts
}

// Tries three jobs or fewer in every order, but weighs each house at each price just once.
pub fn best_net_in_three(levied: Tax, home: House) -> Int {
  var latest: List<Draft> = [Draft(home)], best = net(levied, Draft(home))
  var seen = Set<(List<Bool>, Int)>()
  for _ in 0..3 {
    var next = List<Draft>()
    for draft in latest.flat_map(each => one_job_on(each)) {
      if seen.add((draft.home.is_open[..] + draft.home.is_merged_with_next[..], draft.cost())) {
        best = max(best, net(levied, draft))
        next.push(draft)
      }
    }

    latest = next
  }

  best
}

// A dealt house after up to some years of remodeling, and a tax from a dealt hand.
fn position(edit rng: Rng) -> (Tax, House) {
  var home = deal.new_house(edit rng)
  for _ in 0..rng.below(50) {
    bay = rng.below(24)
    home.remodel([Job.brick(bay), :open(bay), :merge(bay), :merge(bay)][rng.below(4)]) catch _ {}
  }

  hand = deal.hand(edit rng)
  cards =
    [hand[0]] + rng.sample(hand[2..6], rng.between(1, 4)) + rng.sample(hand[6..], rng.between(1, 3))
  (Tax.of(cards), home)
}

test "an easy player takes the best single job each time, until none helps" (seed: u64) {
  var rng = random.new(seed)
  (levied, home) = position(edit rng)
  jobs = easy_jobs(levied, home)
  for count in 0..=jobs.size {
    draft = draft_of(home, jobs[..count])
    nets = one_job_on(draft).map(next => net(levied, next))
    if count < jobs.size {
      chosen = net(levied, draft_of(home, jobs[..count + 1]))
      expect chosen == nets.max() and chosen > net(levied, draft)
    } else {
      expect nets.all(each => each <= net(levied, draft))
    }
  }
}

// The last two jobs could make up for a search that had missed something, so it's checked alone
// too.
fn net_of_search(levied: Tax, home: House) -> Int {
  net(levied, draft_of(home, best_three(Estimator(levied, home), jobs_worth_trying(levied, home))))
}

test "a hard player does as well as any three jobs, and leaves no job that would help" {
  set_time_limit(120s)
  var rng = random.new(each(0..20))
  (dealt, home) = position(edit rng)
  levied = Tax { ..dealt, counting: each(Counting.all) }
  best = best_net_in_three(levied, home)
  expect net_of_search(levied, home) == best
  draft = draft_of(home, hard_jobs(levied, home))
  expect net(levied, draft) >= best
  expect one_job_on(draft).all(next => net(levied, next) <= net(levied, draft))
}

test "a hard player ducks under a bracket that no single job reaches" {
  home = House(Plan { ..sample_plan(), doors: [] }, house_with("s1 s2 s3 s4 s5 s6").is_open)
  levied =
    Tax.of([:counting(:panes), :bracket(Bracket { from: 4, rate: 4 }), :exemption(:wall(:north))])
  expect easy_jobs(levied, home) == [] and net(levied, Draft(home)) == 0
  jobs = hard_jobs(levied, home)
  expect jobs.size == 3 and jobs.all(job => job is :brick(_))
  expect net(levied, draft_of(home, jobs)) == 9
}

test "a hard player rebuilds an opening to split a window between two exempt rooms" {
  home = house_with("s3 s4+s5 s6")
  levied = Tax {
    counting: :frames,
    brackets: [Bracket { from: 1, rate: 10 }],
    exemptions: [:room(:nursery), :room(:workshop)],
  }

  expect net_of_search(levied, home) == best_net_in_three(levied, home)
}
