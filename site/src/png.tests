// Reads the pixels of a PNG that a canvas has written.
import gzip
import test_tabs { TestColor }

const bytes_per_pixel = 4

pub type Picture { width: Int, samples: List<u8> }

pub fn Picture.color_at(self, x: Int, y: Int) -> TestColor {
  [r, g, b, a, ..] =
    @samples[bytes_per_pixel * (y * @width + x)..] else panic("it's outside the picture")
  TestColor { r, g, b, a }
}

pub fn decode(file: [u8]) -> Picture {
  [8, 6, 0, 0, 0] = file[24..29] else panic("it isn't 8-bit RGBA without interlacing")
  width = Int(file.load_be32(16))
  stride = bytes_per_pixel * width

  // Each row is a filter's number, and then how far each byte is from that filter's guess.
  var samples = List<u8>()
  for row in gzip.decompress(image_data(file), format: :zlib).chunks(stride + 1) {
    for i, difference in row[1..] {
      at = samples.size
      (has_left, has_above) = (i >= bytes_per_pixel, at >= stride)
      left = if has_left { samples[at - bytes_per_pixel] } else { 0 }
      above = if has_above { samples[at - stride] } else { 0 }
      corner = if has_left and has_above { samples[at - stride - bytes_per_pixel] } else { 0 }
      samples.push(u8.wrap(guess(row[0], left, above, corner) + difference))
    }
  }

  Picture { width, samples }
}

// After the signature, each chunk is its size, its name, its data and a checksum.
fn image_data(file: [u8]) -> List<u8> {
  var joined = List<u8>(), at = 8
  while at < file.size {
    end = at + 8 + Int(file.load_be32(at))
    if file[at + 4..].starts_with("IDAT") { joined.extend(file[at + 8..end]) }
    at = end + 4
  }

  joined
}

fn guess(filter: u8, left: Int, above: Int, corner: Int) -> Int {
  match filter {
    0 => 0
    1 => left
    2 => above
    3 => (left + above) / 2
    4 => [left, above, corner].min_by(it => (left + above - corner - it).abs()) else never
    else => panic("PNG has no such filter")
  }
}
