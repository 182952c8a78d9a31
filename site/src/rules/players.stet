// The two diners who have a choice.
import ./seating { Figure }

// The figures below this are the birds who pay by instinct, and the players come after them.
pub const wild_count = 7

pub type WildFigure = Int where 0 <= it < wild_count

pub table Player | title: Str | figure: Figure | latin: Str {
  robin          | "Robin"    | 7              | "Rubecula solvens"
  jay            | "Jay"      | 8              | "Garrulus creditor"
}

pub table Player.opponent(self) -> Player {
  :robin => :jay
  :jay   => :robin
}

pub fn player_of(figure: Figure) -> Player? {
  if figure < wild_count { return none }
  if figure == Player.robin.figure { Player.robin } else { Player.jay }
}

expect Player.all.all(player => player_of(player.figure) == player)
expect player_of(6) is none
