import test_tabs { BrowserTab, TestColor, css, wait }
import ../helpers { honey, is_coordinator_at, send_to, start_day, violet, wait_in_steps }

expect lines_of("To Velvet Stage") == ["To Velvet", "Stage"]
expect lines_of("To Garden") == ["To Garden"]

test "on any screen a card is by its venue, and clear of the signs, the rings and other cards" {
  (orientation, scale) = (each(Orientation.all), each(4.0, 7.0, 10.0, 13.0, 22.0, 60.0))
  screen = if orientation == :tall { Vector(26.0, 44.0) } else { Vector(44.0, 26.0) }
  for venue in Venue.all {
    card = Card.at(venue, orientation, scale)
    (low, high) = (card.middle - card.reach(), card.middle + card.reach())
    expect low.x > 1.0 and low.y > 1.0 and high.x < screen.x - 1.0 and high.y < screen.y - 1.0
    for other in Venue.all {
      ring = if orientation == :tall { other.microphone().swapped() } else { other.microphone() }
      gap = ring.distance_to(Vector(ring.x.clamp(low.x, high.x), ring.y.clamp(low.y, high.y)))
      expect gap > 1.2 and (gap < 1.5) == (other == venue)
      apart = Card.at(other, orientation, scale).middle - card.middle
      expect other == venue or apart.x.abs() > high.x - low.x or apart.y.abs() > high.y - low.y
    }
  }
}

// The color at a place on a venue's card, which is in letters from its middle.
fn on_card(tab: BrowserTab, venue: Venue, x: F64, y: F64) -> TestColor {
  box = tab.bounding_box(css("canvas"))
  scale = max(box.width, box.height) / hotel.width
  card = Card.at(venue, if box.height > box.width { :tall } else { :wide }, scale)
  at = (card.middle + Vector(x, y) * card.letter) * scale
  tab.color_at(css("canvas"), at.x, at.y)
}

fn is_ink(color: TestColor) -> Bool { color.r < 100 }

// Each card that's showing, by its color, its emblem and how many lines it has. Of Friday's first
// four, the two that are from a stage have one line, and the two that are to a stage have two.
fn cards_shown(tab: BrowserTab) -> List<Text> {
  Venue.all.filter_map(venue => {
    rim = [-2.0, -0.5, 1.0, 2.5].map(x => on_card(tab, venue, x, -1.22))
    if rim.any(color => color != rim[0]) or not [honey, violet].has(rim[0]) { return none }

    color = if rim[0] == honey { "honey" } else { "violet" }
    is_solid = is_ink(on_card(tab, venue, -3.22, -0.56))
    has_second_line =
      List.filled_by(10, i => 0.15 * F64(i)).any(x => is_ink(on_card(tab, venue, x, 0.7)))
    "{venue.name}: {color} {if is_solid { "wand" } else { "cell" }}, {if has_second_line { 2 } else { 1 }}"
  })
}

test "Friday's first notices come and go, whichever badge she shows" with test_tabs {
  set_time_limit(240s)
  (width, height) = each((1280, 800), (390, 800))
  tab = start_day()
  tab.set_frame_rate(4)
  tab.resize(width, height, pixel_ratio: 2.0)
  (garden, clover) = ("garden: honey cell, 2", "clover: honey cell, 1")
  (crystal, lounge) = ("crystal: violet wand, 1", "lounge: violet wand, 2")
  tab.press("space")
  wait(3s)
  expect cards_shown(tab) == [clover, garden]
  wait(7s)
  expect cards_shown(tab) == [crystal, clover]
  tab.press("space")
  wait(1500ms)
  expect cards_shown(tab) == [crystal, clover]
  wait(750ms)
  expect cards_shown(tab) == [crystal, clover, lounge]
}

test "going back from 12 seconds brings the Garden's notice back, and takes the Lounge's down"
    with test_tabs {
  set_time_limit(120s)
  tab = start_day()
  tab.set_frame_rate(4)
  wait_in_steps(12250ms)
  (crystal, clover) = ("crystal: violet wand, 1", "clover: honey cell, 1")
  expect cards_shown(tab) == [crystal, clover, "lounge: violet wand, 2"]
  tab.press("backspace")
  wait(250ms)
  expect cards_shown(tab) == [crystal, clover, "garden: honey cell, 2"]
}

// An arrow's head has more ink than its tail, so its ink is off center, toward where it points.
fn arrow_at(tab: BrowserTab, venue: Venue) -> Vector {
  var total = Vector {}
  for i in 0..13 * 13 {
    offset = Vector(F64(i % 13 - 6), F64(i / 13 - 6)) * 0.1
    if is_ink(on_card(tab, venue, offset.x - 3.12, offset.y + 0.62)) { total += offset }
  }

  total.with_length(1.0)
}

test "an arrow points the way on the screen, and a phone's letters are 12 pixels high"
    with test_tabs {
  set_time_limit(240s)
  tab = start_day()
  tab.set_frame_rate(4)
  tab.resize(1280, 800, pixel_ratio: 2.0)
  wait(3s)

  // From the Clover Stage to the Garden, the way is by the doorway to the north-west.
  expect arrow_at(tab, :clover).dot(Vector(-0.6, -0.8)) > 0.85
  tab.resize(390, 800, pixel_ratio: 2.0)
  wait(10s)

  // From the Lounge it's west and a little north, and west is now up.
  expect arrow_at(tab, :lounge).dot(Vector(-0.5, -0.87)) > 0.85
  scale = tab.bounding_box(css("canvas")).height / hotel.width
  expect Card.at(:lounge, :tall, scale).letter * scale > 11.9
}

test "she shows in front of a notice" with test_tabs {
  set_time_limit(120s)
  tab = start_day()
  tab.set_frame_rate(4)
  tab.press("space")
  send_to(tab, 12.0, 22.2)
  wait(7s)
  expect is_coordinator_at(tab, 12.0, 22.0)
  expect on_card(tab, :clover, 3.0, -1.22) == honey
}
