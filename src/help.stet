// The instructions for the player.
import ./counter { foul_line }
import ./customer { reach }
import ./level { Level }
import ./motion { counter_length }
import ./round { max_push, min_push }
import ./sundae { scoop_weight }
import ./view

pub fn introduction(level: Level) -> Text {
  """
    SUNDAES DOWN THE COUNTER

    Slide sundaes from the left, and earn more in tips than the computer does.
    "tulip 44" sends your tulip about 44 inches, or farther if it crosses water.
    "aim tulip 44" shows what might happen first.

      (4) your glass, with 4 scoops     [4] the computer's     ~ wet and fast
       O  a stool     . in one customer's reach     * in two customers' reach

    {view.level_line(level)} ("level easy", "level normal" or "level hard" changes it)
    """
}

pub fn rules() -> Text {
  """
    Commands, in which a first letter will do for any word but "level" or "restart":
      tulip 44       Slide a glass from your tray, with a push from {min_push} to {max_push}.
      aim tulip 44   See what that would do with each error. It costs no turn.
      look           Show the counter again.
      level          Show how well the computer is playing.
      level hard     Change that to easy, normal or hard, before the first slide.
      restart        Give up, and start over with the same wet patches.
      quit           Leave.

    A push of 44 carries any glass 44 inches on a dry, empty counter. Two wet
    inches count as one. A push may come out up to 3 too hard or too soft, for
    you and the computer alike.

    Glasses knock each other on. A heavy one sends a light one flying, and a
    light one bounces off a heavy one. A glass is lost if it stops short of the
    line at {foul_line}, or goes past the end at {counter_length}.

    After every slide, each customer, from left to right, eats one scoop from the
    nearest glass within {reach} inches, and tips its owner. In a tie they choose the
    glass that was slid first. Each scoop eaten makes a glass {scoop_weight}oz lighter, and an
    empty glass is cleared away.

    A round ends when both trays are empty, and uneaten scoops earn nothing.
    Whoever has more in tips after two rounds wins.

    At the easy level, the computer overlooks the glasses on the counter. At
    normal it allows for them, but never sees your reply coming. At hard it
    foresees your best reply, and never throws a glass away on purpose. Its hand
    is as unsteady as yours at every level.
    """
}
