// The sentences that the page says about a game.
import ./rules/duel { Setup }
import ./rules/yard { Place, Player }

pub fn letter(place: Place) -> Text { "{Char(u8('A') + u8(place))}" }

pub fn name(setup: Setup, player: Player) -> Text {
  if setup.opponent == :friend { return player.title }
  if player == :clay { "You" } else { setup.opponent.title }
}
