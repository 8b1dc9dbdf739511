// The yards that a game can start from. Each is its own mirror image with the colors swapped.
import ./game { Game, Tally }
import ./notation { read_yard, write_yard }
import ./yard { Player, first_sky }

// A saved game names its yard by its position here, so these can't be changed or reordered.
const yards: List<Text> = [
  "ec e ec e c ce c ce",
  "ec e ce c e ec c ce",
  "ce c ec e c ce e ec",
  "ce e ec c e ce c ec",
  "ec c ce e c ec e ce",
  "ce c ce c e ec e ec",
]

pub const opening_count = 6
pub type Opening = Int where 0 <= it < opening_count

// The build reads the yards, so a slip in one stops the build and not a game.
const clay_first: List<Game> = yards.map(text => read_game(text, :clay))
const ebony_first: List<Game> = yards.map(text => read_game(text, :ebony))

pub fn new_game(opening: Opening, starter: Player) -> Game {
  claim never panics
  claim result.turn == starter and result.yard.sky == 5
  claim every player: Player { result.tally(player) == Tally { points: 0, strokes: 3 } }

  if starter == :clay { clay_first[opening] } else { ebony_first[opening] }
}

fn read_game(text: Str, starter: Player) -> Game {
  yard = read_yard(text, first_sky) else panic("an opening isn't a yard")
  Game.of(yard, starter, Tally {}, Tally {}) else panic("an opening isn't a game")
}

test "each opening is the same for both players, and gives neither a point at once" (
  opening: Opening,
  starter: Player,
) {
  game = new_game(opening, starter)
  owners = game.yard.towers.map(tower => tower.map(mortar => mortar.owner))
  expect owners.reversed() == owners.map(tower => tower.map(owner => owner.rival()))
  expect game.moves(starter).all(move => game.after(move).tally(starter).points == 0)
}

test "there are six different openings, and no two mortars in one share an id" {
  expect Set.of(clay_first.map(game => write_yard(game.yard))).size == 6
  for game in clay_first {
    ids = game.yard.towers.flat_map(tower => tower.map(mortar => mortar.id))
    expect Set.of(ids).size == 12
  }
}
