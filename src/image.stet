// Pictures and masks, as rows of bytes from the top down, with no padding.

pub type Side = Size where it >= 1

// Three bytes for each pixel: red, green and blue.
pub data Picture { width: Side, height: Side, rgb: List<u8> } where rgb.size == 3 * width * height

// One byte for each pixel.
pub data Plane { width: Side, height: Side, values: List<u8> } where values.size == width * height

// The shape of a mark or a credit line: 0 outside it, 255 inside, and in between on a soft edge.
pub type Mask = Plane

// The two ways to go through a mask: from left to right, or from the top down.
pub type Slices = columns | rows

// The most pixels that a mask can have, which keeps its points within an Int.
pub const most_in_mask = 1 << 40

// The bytes don't make an image of the stated size, or that size has no pixels.
pub data WrongSize { width: Int, height: Int, bytes: Size }

pub WrongSize is Shown {
  fn text(self) -> LogLine {
    "{@bytes} bytes don't make an image of {@width} by {@height} pixels"
  }
}

pub fn Picture.new(width: Int, height: Int, take rgb: List<u8>) -> Picture fails WrongSize {
  claim never panics
  claim succeeds == (width >= 1 and height >= 1 and (old rgb).size == 3 * width * height)
  claim if succeeds {
    result.width == width and result.height == height and result.rgb == old rgb
  }

  if rgb.size % 3 != 0 or not has_area(width, height, rgb.size / 3) {
    fail WrongSize { width, height, bytes: rgb.size }
  }

  Picture { width, height, rgb }
}

pub fn Plane.new(width: Int, height: Int, take values: List<u8>) -> Plane fails WrongSize {
  claim never panics
  claim succeeds == (width >= 1 and height >= 1 and (old values).size == width * height)
  claim if succeeds {
    result.width == width and result.height == height and result.values == old values
  }

  if not has_area(width, height, values.size) {
    fail WrongSize { width, height, bytes: values.size }
  }

  Plane { width, height, values }
}

fn has_area(width: Int, height: Int, pixels: Size) -> Bool {
  1 <= width <= pixels and 1 <= height <= pixels and i128(width) * i128(height) == pixels
}

pub fn Picture.at(self, x: Int, y: Int) -> [u8; 3] {
  require 0 <= x < @width, 0 <= y < @height

  start = 3 * (y * @width + x)
  [@rgb[start], @rgb[start + 1], @rgb[start + 2]]
}

pub fn Plane.at(self, x: Int, y: Int) -> u8 {
  require 0 <= x < @width, 0 <= y < @height

  @values[y * @width + x]
}

pub fn Plane.row(self, y: Int) -> [u8] {
  require 0 <= y < @height
  claim result.size == @width

  @values[y * @width..y * @width + @width]
}
