// How the coach differs from Otto. They weigh moves in the same way, and these two questions are
// all that they answer differently.
import ./game { View }
import ./horses { Look }
import ./reach { Reach }
import ./returning { PassedHerd, as_returned }
import ./styles { Style }

pub type Outlook = rival | coach(against: Style)

// How the horse at this position is expected to look, if it comes back. A rival expects it as it
// was left, and the coach counts the dapples that it's sure to gain.
pub fn Outlook.look_on_return(self, herd: PassedHerd, at: Size) -> Look {
  match self {
    :rival => herd.horses[at].look
    :coach(style) => as_returned(herd, at, style).look
  }
}

// The horses to hope for, after keeping the one at this position. A rival hopes for any, and the
// coach only for those that the player could still get.
pub fn Outlook.reach(self, view: View, keep: Size) -> Reach {
  match self {
    :rival => :unlimited
    :coach(style) => Reach(view, style, keep)
  }
}
