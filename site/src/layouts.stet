// The ways in which the ballroom is partitioned. None reaches into a stage's bay.
import ./hotel { wall }
import ./walls { Wall }

// The first three are the days', and the rest are the season's.
pub type Layout =
  | alcoves
  | corridor
  | cross
  | screens
  | lanes
  | gate
  | stagger
  | horseshoe
  | elbows
  | spine
  | tee

pub fn Layout.partitions(self) -> List<Wall> {
  match self {
    :alcoves => [
      north_south(17_000, 1_000, 6_500), north_south(27_000, 1_000, 6_500),
      north_south(17_000, 19_500, 25_000), north_south(27_000, 19_500, 25_000),
    ]
    :corridor => [north_south(17_000, 1_000, 14_500), north_south(27_000, 11_500, 25_000)]
    :cross => [west_east(13_000, 14_000, 30_000), north_south(22_000, 10_000, 16_000)]
    :screens => [north_south(17_000, 8_500, 17_500), north_south(27_000, 8_500, 17_500)]
    :lanes => [west_east(10_000, 15_000, 29_000), west_east(16_000, 15_000, 29_000)]
    :gate => [north_south(27_000, 1_000, 10_500), north_south(27_000, 15_500, 25_000)]
    :stagger => [west_east(10_000, 11_500, 22_000), west_east(16_000, 22_000, 32_500)]
    :horseshoe => [
      north_south(18_000, 10_000, 16_150), west_east(16_000, 18_000, 26_000),
      north_south(26_000, 10_000, 16_150),
    ]
    :elbows => [
      north_south(17_000, 1_000, 9_650), west_east(9_500, 17_000, 21_500),
      north_south(27_000, 16_350, 25_000), west_east(16_500, 22_500, 27_000),
    ]
    :spine => [west_east(13_000, 7_000, 21_000), north_south(27_000, 1_000, 6_500)]
    :tee => [north_south(17_000, 13_000, 25_000), west_east(13_000, 12_500, 23_000)]
  }
}

fn north_south(x: i32, top: i32, bottom: i32) -> Wall {
  proved require top < bottom

  wall(x - 150, top, x + 150, bottom)
}

fn west_east(y: i32, left: i32, right: i32) -> Wall {
  proved require left < right

  wall(left, y - 150, right, y + 150)
}
