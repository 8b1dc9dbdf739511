// A yard can be written on one line, as in "ce c . ec". Each word is a tower from the ground up,
// with c for clay and e for ebony, and a dot is bare ground.
import ./yard { Mortar, Sky, Tower, Yard }

pub fn read_yard(text: Str, sky: Sky) -> Yard? {
  var towers = List<Tower>(), next_id = 0
  for word in text.words() {
    var tower = List<Mortar>()
    for letter in word.bytes {
      match letter {
        'c' => tower.push(Mortar { id: next_id, owner: :clay })
        'e' => tower.push(Mortar { id: next_id, owner: :ebony })
        '.' => continue
        else => return none
      }

      next_id += 1
    }

    towers.push(tower)
  }

  Yard.of(towers, sky)
}

pub fn write_yard(yard: Yard) -> Text { yard.towers.map(write_tower).join(" ") }

fn write_tower(tower: Tower) -> Text {
  if tower.is_empty() { return "." }
  tower.map(mortar => if mortar.owner == :clay { "c" } else { "e" }).join("")
}

expect read_yard("cce . e c eec . ce ec", 5).map(write_yard) == "cce . e c eec . ce ec"
expect read_yard("cce . e c eec . ce ex", 5) is none
expect read_yard("cce . e c eec . ce e", 5) is none
expect read_yard("cce e c eec . ce ec", 5) is none
expect read_yard("cceeec . e c . . ce ec", 5) is none
