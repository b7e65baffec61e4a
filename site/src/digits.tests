// Reads a number from a canvas's pixels, by finding the pattern that each digit is most like.
import ./vector { Vector }

// The bold digits of DejaVu Sans and Liberation Sans, averaged and stretched to fill 8 cells by 11.
const patterns = [
  "..####.. .####... ..####.. .#####.. ....###. #######. ...####. ######## .#####.. ..####..",
  ".######. #####... ######## ######## ...####. #######. ..#####. ######## #######. .######.",
  "###..### #..##... ##...### .....##. ...####. ###..... .##..... .....##. ###..##. ###..###",
  "###...## ...##... .....### .....### ..#####. ###..... ###..... .....##. ###..##. ###..###",
  "###...## ...##... .....### ..#####. ..#..##. #######. #######. ....##.. .#####.. ###..###",
  "###...## ...##... ....###. ..#####. .##..##. ###.#### ####.### ....##.. .######. .#######",
  "###...## ...##... ...###.. .....### ##...##. .....### ###...## ...###.. ##...##. ..######",
  "###...## ...##... ..###... .....### ######## ......## ###...## ...##... ##...### .....###",
  "###..### ...##... .###.... #....### ######## #....### .##..### ..###... ###..##. .....##.",
  ".######. ######## ######## ######## .....##. #######. .######. ..###... #######. #######.",
  "..####.. ######## ######## .#####.. .....##. .#####.. ...###.. ..##.... ..####.. .#####..",
]

data Speck { x: Int, y: Int }

// The digits that are written within `radius` of a place, from left to right. It looks at places
// that are `grain` meters apart, and a live canvas is too slow to look at many.
pub fn digits_at(center: Vector, radius: F64, grain: F64, is_ink: fn(Vector) -> Bool) -> Text {
  reach = (radius / grain).to_int() else panic("not a length")
  rise = reach * 3 / 5
  var digits = "", specks = List<Speck>()
  for x in -reach..=reach + 1 {
    column = List
      .filled_by(2 * rise + 1, i => Speck { x, y: i - rise })
      .filter(speck => speck.x * speck.x + speck.y * speck.y <= reach * reach)
      .filter(speck => is_ink(center + Vector(F64(speck.x), F64(speck.y)) * grain))
    specks.extend(column)

    // A blank column ends a digit.
    if column.is_empty() and not specks.is_empty() {
      digit =
        List.filled_by(10, i => i).min_by(i => mismatches(specks, i)) else panic("there are ten")
      digits.add("{digit}")
      specks.clear()
    }
  }

  digits
}

// At how many places in the box round some specks they differ from a digit's pattern.
fn mismatches(specks: [Speck], digit: Int) -> Int {
  (xs, ys) = (specks.map(speck => speck.x).sorted(), specks.map(speck => speck.y).sorted())
  (width, height) = (xs[xs.size - 1] - xs[0] + 1, ys[ys.size - 1] - ys[0] + 1)
  var count = 0
  for y in 0..height {
    row = patterns[(2 * y + 1) * 11 / (2 * height)]
    for x in 0..width {
      is_inked = row[9 * digit + (2 * x + 1) * 8 / (2 * width)] == '#'
      if specks.has(Speck { x: xs[0] + x, y: ys[0] + y }) != is_inked { count += 1 }
    }
  }

  count
}
