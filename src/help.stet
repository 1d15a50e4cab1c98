// What the server says about itself.
import ./daylight { full_light, sunlight }
import ./draft { max_jobs }
import ./house { price }
import ./pay { bright_town, full_share, share_lost_per_point }

pub const greeting: Text = """
  THE WINDOW TAX
  Keep the most daylight for the least money. `rules` and `help` say how.
  Type `join NAME`, or `join NAME TOWN` to meet your friends.

  """

pub const commands: Text = """
  join NAME [TOWN]   Move to a town. It's london unless you name another.
  rejoin TOWN KEY    Take your seat back after being cut off, or see who won.
  invite [easy|hard] Add a computer player. An easy one, which is the default,
                     levies 1 3 7 and thinks one job ahead. A hard one weighs
                     every tax that it could levy, and thinks three jobs ahead.
  dismiss NAME       Send a computer player away.
  start              Start a game with everyone in town.
  look               See where the game stands.
  house [NAME]       See a house's plan and its daylight.
  bill [NAME]        See your bill as things stand, or someone's last bill.
  scores             See the scores.
  pay                See what the assessor stands to be paid under this year's
                     tax. It counts your own jobs, but not your neighbors'.
  try 1 3 7          As assessor, see what these cards would raise and pay you.
  levy 1 3 7         As assessor, make these cards this year's tax.
  brick n1 e4        Brick up openings.
  open n1 e4         Open bricked bays.
  merge n1 n2 n3     Merge openings that are side by side.
  undo               Take back your last job.
  done               Finish remodeling for the year.
  rules, help, quit

  """

pub const rules: Text = """
  Each year one player is the assessor, and builds a tax from cards. The same
  tax applies to every house. Then everyone remodels in secret, and pays.
  Your score is your daylight in each year, less the shillings that you spend,
  plus your pay as assessor. Everyone is the assessor equally often.

  DAYLIGHT  An opening lets in {sunlight(:south)} in the south wall, {sunlight(:east)} in the east or west and {sunlight(:north)}
    in the north. A room gets the light of its own openings, and that of each
    other room's, halved and rounded down at each open door on the way. Shut
    doors and walls stop it. No room can have more than {full_light}.
  THE TAX  The counting card says which openings are one window. A window is
    exempt if one exemption card covers all of it. The rest are taxed, each at
    the highest rate of the brackets that their number reaches.
  REMODELING  Up to {max_jobs} jobs a year: {price(:brick(0))} to brick up a bay, {price(:open(0))} to open one, and {price(:merge(0))} to
    merge two openings. Merging changes the count, and not the light.
  THE ASSESSOR  gets {full_share}% of the town's tax, less {share_lost_per_point} points for each point that
    its houses' average daylight is below {bright_town}, where they all start.

  """
