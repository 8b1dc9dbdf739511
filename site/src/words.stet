// The sentences that the page says about a game.
import ./rules/yard { Place }

pub fn letter(place: Place) -> Text { "{Char(u8('A') + u8(place))}" }
