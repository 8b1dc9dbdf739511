// The sentences that the page says about a game. Those about a weighing are in
// panel/scale_words.stet, and a view keeps its own labels and fixed text.
import ./rules/duel { Duel, Setup, Turn }
import ./rules/game { Game, Move, Refusal, scoring_places }
import ./rules/outlook { Outlook, chances, outlook }
import ./rules/yard { Place, Player, Yard, first_sky }

pub fn letter(place: Place) -> Text { "{Char(u8('A') + u8(place))}" }

fn letters(places: [Place], joined_by: Str) -> Text { places.map(letter).join(" {joined_by} ") }

pub fn name(setup: Setup, player: Player) -> Text {
  if setup.opponent == :friend { return player.title }
  if player == :clay { "You" } else { setup.opponent.title }
}

// Puts a player's name before a regular verb, as in "You win" and "Kofi wins".
fn does(setup: Setup, player: Player, verb: Str) -> Text {
  subject = name(setup, player)
  if subject == "You" { "You {verb}" } else { "{subject} {verb}s" }
}

pub fn tower(yard: Yard, place: Place) -> Text {
  if yard.height(place) == 0 { return "{letter(place)}: bare ground" }
  mortars = yard.towers[place].reversed().map(mortar => mortar.owner.name).join(" on ")
  wedged = if yard.is_wedged(place) { " and wedged" } else { "" }
  "{letter(place)}: {yard.height(place)} high{wedged}, {mortars}"
}

pub table refusal(reason: Refusal) -> Str {
  :game_over       => "The game is over"
  :no_strokes      => "No strokes left"
  :not_on_top      => "You can only lift from a tower that you top"
  :wedged          => "That tower is wedged until the sky rises"
  :not_next        => "Mortars only go to the next tower along"
  :too_few         => "Too few to beat the old height"
  :too_many        => "The tower isn't that tall"
  :through_the_sky => "It won't fit under the sky"
  :wedged_for_good => "No stroke is left to free it"
}

// Says what a person's move would do, or why it can't be made.
pub fn forecast(setup: Setup, game: Game, move: Move) -> Text {
  if game.refusal(game.turn, move) is some(reason) { return refusal(reason) }
  ahead = outlook(game, move)
  if ahead.winner == game.turn { return "Wins the game" }
  if ahead.winner is not none { return "Loses the game" }

  rival = name(setup, game.turn.rival())
  effect = effect_of(game, move, ahead, rival)
  if ahead.lets_rival_score { return "{effect}, then {rival} can score" }
  if ahead.spoils_threat { "{effect}, and stops {rival}" } else { effect }
}

fn effect_of(game: Game, move: Move, ahead: Outlook, rival: Str) -> Text {
  proved require game.allows(game.turn, move)

  if ahead.gained > 0 and ahead.given > 0 { return "Scores for both" }
  if ahead.gained > 0 {
    return if ahead.gained == 1 { "Scores" } else { "Scores twice" }
  }

  if ahead.given > 0 { return "Scores for {rival}" }
  if ahead.wedges { return "Wedges it" }
  match move {
    :carry(carry) => "Makes {game.yard.height(carry.to) + carry.count}"
    :bump => "Lifts it to {game.yard.sky + 1}"
  }
}

pub fn deed(setup: Setup, turn: Turn) -> Text {
  (who, built) = (name(setup, turn.player()), turn.built())
  match turn.move {
    :bump => "{who} bumped the sky up to {built.sky}."
    :carry(carry) => {
      ending = if built.is_wedged(carry.to) {
        "wedging it"
      } else {
        "making {built.height(carry.to)}"
      }

      "{who} carried {carry.count} from {letter(carry.from)} to {letter(carry.to)}, {ending}."
    }
  }
}

// Says who scored by a turn, or gives none if nobody did.
pub fn scorers(setup: Setup, turn: Turn) -> Text? {
  next = turn.before.after(turn.move)
  var sentences = List<Text>()
  for player in [turn.player(), turn.player().rival()] {
    if next.tally(player).points == turn.before.tally(player).points { continue }
    places = scoring_places(turn.built(), player)
    sentences.push("{name(setup, player)} scored on {letters(places, "and")}!")
  }

  if sentences.is_empty() { none } else { sentences.join(" ") }
}

// Says who was skipped after a turn, or gives none if nobody was.
fn skipped(setup: Setup, turn: Turn) -> Text? {
  if turn.skips_rival() { "{name(setup, turn.player().rival())} couldn't move." } else { none }
}

pub data Sentence { text: Text, is_about_points: Bool = false }

// Gives a turn's whole entry in the tale.
pub fn entry(setup: Setup, turn: Turn) -> List<Sentence> {
  var sentences: List<Sentence> = [Sentence { text: deed(setup, turn) }]
  if scorers(setup, turn) is some(text) { sentences.push(Sentence { text, is_about_points: true }) }
  if skipped(setup, turn) is some(text) { sentences.push(Sentence { text }) }
  sentences
}

pub fn plain_entry(setup: Setup, turn: Turn) -> Text {
  entry(setup, turn).map(sentence => sentence.text).join(" ")
}

// Says which of a duel's turns is being looked back at, and what happened in it.
pub fn step(duel: Duel, index: Size, turn: Turn) -> Text {
  "Move {index + 1} of {duel.turns.size}. {plain_entry(duel.setup, turn)}"
}

pub fn holding(yard: Yard, from: Place, count: Int) -> Text {
  "Holding {count} from {letter(from)}. The new tower must be taller than {yard.height(from)}."
}

pub const still_holding = "Put the load back before you bump the sky."

pub fn take_back_tip(duel: Duel, is_looking_back: Bool) -> Str {
  if is_looking_back { return "Nothing can be taken back while you look back" }
  match duel.take_back_barrier() {
    some(:stroke) => "The sky never comes down, so that can't be taken back"
    some(:second_try) => "Moves from before this try began can't be taken back"
    none => "Take back your move"
  }
}

// Says how things stand between moves.
pub fn situation(duel: Duel) -> Text {
  (setup, game) = (duel.setup, duel.game)
  if game.winner() is some(winner) {
    (won, lost) = (game.tally(winner).points, game.tally(winner.rival()).points)
    return "{does(setup, winner, "win")}, {won} to {lost}."
  }

  who = name(setup, game.turn)
  goes_again = duel.turns.last() is some(last) and last.skips_rival()
  if not duel.is_person(game.turn) {
    return if goes_again {
      "You can't move, so {who} goes again…"
    } else {
      "{who} is weighing it up…"
    }
  }

  opening = if goes_again {
    "{name(setup, game.turn.rival())} can't move, so go again."
  } else if who == "You" {
    "Your turn."
  } else {
    "{who}'s turn."
  }

  "{opening} {advice(setup, game)}"
}

pub fn epilogue(game: Game) -> Text {
  risen = game.yard.sky - first_sky
  if risen == 0 { return "Nobody bumped the sky, and it still hangs low." }
  "The sky moved up {risen.with_noun("level", "levels")}, and it has never come down."
}

fn advice(setup: Setup, game: Game) -> Text {
  rival = game.turn.rival()
  threats = chances(game, rival)
  if game.moves(game.turn) == [Move.bump] { return "There's nothing to carry, so bump the sky." }
  if not chances(game, game.turn).is_empty() { return "There's a point to be had." }
  if not threats.is_empty() {
    return "{does(setup, rival, "threaten")} to score on {letters(threats, "or")}."
  }

  or_bump = if game.tally(game.turn).strokes > 0 { ", or bump the sky" } else { "" }
  "Pick up from a tower with your mortar on top{or_bump}."
}
