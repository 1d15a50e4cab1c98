// Works out a year's accounts, once everyone has remodeled.
import ./daylight { HouseLight }
import ./draft { Draft }
import ./house { House, Job }
import ./pay
import ./tax { Bill, Tax }

pub data Account { home: House, jobs: List<Job>, builder: Int, bill: Bill, daylight: HouseLight }

// There's an account for each player, in the order of their seats.
pub data YearEnd { accounts: List<Account>, revenue: Size, average_daylight: Size, pay: Size }

pub fn account(levied: Tax, draft: Draft) -> Account {
  Account {
    home: draft.home,
    jobs: draft.jobs,
    builder: draft.cost(),
    bill: levied.bill(draft.home),
    daylight: daylight.in_house(draft.home),
  }
}

// Returns what the year adds to a player's score, before any pay.
pub fn Account.net(self) -> Int { @daylight - @builder - @bill.total }

pub fn settle(levied: Tax, drafts: [Draft]) -> YearEnd {
  require not drafts.is_empty()

  // A year whose accounts couldn't be worked out would never end.
  claim never panics
  claim terminates

  claim result.accounts.size == drafts.size
  claim every seat, draft in drafts { result.accounts[seat] == account(levied, draft) }
  claim result.revenue == result.accounts.sum(each => each.bill.total)
  claim result.average_daylight == result.accounts.sum(each => each.daylight) / drafts.size

  // The assessor's pay goes by the houses as they've been remodeled.
  claim every seat, draft in drafts {
    result.accounts[seat].daylight == daylight.in_house(draft.home)
      and result.accounts[seat].bill == levied.bill(draft.home)
  }

  claim result.pay == pay.amount(result.revenue, result.average_daylight)

  accounts = drafts.map(draft => account(levied, draft))
  revenue = accounts.sum(each => each.bill.total)
  average_daylight = accounts.sum(each => each.daylight) / drafts.size
  YearEnd { accounts, revenue, average_daylight, pay: pay.amount(revenue, average_daylight) }
}
