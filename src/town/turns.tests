import clock { FakeRandom }
import ../assessor { best_real_worth, real_worth }
import ../remodeler { best_net_in_three }
import ../year_end { account }

const ann = 0  // This is both her connection and her seat.

fn Town.game_in_play(self) -> Game { @game else panic("there's no game") }

// The searches have tests of their own. This one checks that the town plays what they find, for the
// right seat. `dealt` is the game as the year began, and `played` is once the computers have moved.
fn check_hard_players(dealt: Game, played: Game) {
  homes = dealt.players.map(player => player.home)
  for seat in [1, 2] {
    :remodeling(levied, draft) = played.view(seat) else panic("no tax was levied")
    expect not played.is_waiting_for(seat)
    expect account(levied, draft).net() >= best_net_in_three(levied, homes[seat])
    if seat == dealt.assessor() {
      :assessing(hand) = dealt.view(seat) else panic("the assessor has no hand")
      expect real_worth(levied, homes, seat) == best_real_worth(hand, homes, seat)
    }
  }
}

test "hard players in the second and third seats levy and remodel as well as their level says" {
  set_time_limit(120s)
  with Random = FakeRandom { seed: u64(each(1..=4)) } {
    var town = Town("bath", 0, 5m)
    town.join(ann, "ann")
    for action in [Action.invite(:hard), :invite(:hard), :start] { town.act(ann, action) }

    var dealt = town.game_in_play()
    for _ in 1696..=1701 {
      if dealt.assessor() == ann { town.act(ann, :play(:levy([1, 3, 7]))) }
      check_hard_players(dealt, town.game_in_play())

      // A computer player levies as soon as the year ends, so its hand is seen in a copy.
      dealt = town.game_in_play()
      dealt.finish(ann)
      town.act(ann, :play(:done))
    }

    expect town.game is none
  }
}
