// Reads a picture that the page has saved. It knows only the kind of PNG that a canvas makes.
import gzip
import test_tabs { BrowserTab, TestColor, wait }
import ./helpers
import ./hotel

// `pixels` has four bytes for each, which are red, green, blue and alpha.
pub data Picture { width: Int, height: Int, pixels: List<u8> }

pub fn saved_picture(tab: BrowserTab) -> Picture {
  earlier = tab.downloads().size
  tab.click("Save picture")

  // The browser encodes the picture in real time, which the test's clock can't hurry.
  while tab.downloads().size == earlier {
    _ = helpers.color_at(tab, 1.0, 1.0)
    wait(100ms)
  }

  decode(tab.downloads()[earlier].body)
}

// The color at a place in the hotel.
pub fn Picture.color_at(self, x: F64, y: F64) -> TestColor {
  scale = F64(@width) / hotel.width
  row = (y * scale).to_int_clamped(0, @height - 1)
  at = 4 * (row * @width + (x * scale).to_int_clamped(0, @width - 1))
  TestColor { r: @pixels[at], g: @pixels[at + 1], b: @pixels[at + 2], a: @pixels[at + 3] }
}

fn number_at(png: [u8], at: Int) -> Int { png.be32(at) else panic("the PNG is cut short") }

fn decode(png: [u8]) -> Picture {
  // It has 8 bits for each of four channels, and isn't interlaced.
  expect png[1..4] == "PNG".bytes and png[24..29] == [8, 6, 0, 0, 0]

  var packed = List<u8>(), at = 8
  while at < png.size {
    size = number_at(png, at)
    if png[at + 4..at + 8] == "IDAT".bytes { packed.extend(png[at + 8..at + 8 + size]) }
    at += size + 12
  }

  (width, height) = (number_at(png, 16), number_at(png, 20))
  Picture { width, height, pixels: unfiltered(gzip.decompress(packed, format: :zlib), 4 * width) }
}

// Each row begins with the number of a filter, and then has each byte's difference from its guess.
fn unfiltered(rows: [u8], row_size: Int) -> List<u8> {
  var pixels = List<u8>()
  for start in 0..rows.size by row_size + 1 {
    for i in 0..row_size {
      left = if i >= 4 { Int(pixels[pixels.size - 4]) } else { 0 }
      above = if start > 0 { Int(pixels[pixels.size - row_size]) } else { 0 }
      corner = if i >= 4 and start > 0 { Int(pixels[pixels.size - row_size - 4]) } else { 0 }
      pixels.push(u8.wrap(rows[start + 1 + i] + guess(rows[start], left, above, corner)))
    }
  }

  pixels
}

fn guess(filter: u8, left: Int, above: Int, corner: Int) -> Int {
  match filter {
    0 => 0
    1 => left
    2 => above
    3 => (left + above) / 2
    4 => [left, above, corner].min_by(near => (left + above - corner - near).abs())
      else panic("there are three")
    else => panic("PNG has no such filter")
  }
}
