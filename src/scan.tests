import random
import ./image { Picture, Plane }
import ./plain
import ./samples { checker, flat_picture, gray_picture, usual }

data Planes { backdrop: List<u8> = [], texture: List<u8> = [] }

fn noise(width: Size, height: Size, seed: u32) -> Picture {
  var rng = random.new(seed)
  Picture { width, height, rgb: rng.bytes(3 * width * height) }
}

fn whole(picture: Picture) -> Rect {
  Rect { x: 0, y: 0, width: picture.width, height: picture.height }
}

fn scanned(picture: Picture, area: Rect) -> Planes {
  var scan = Scan.new(picture.width, picture.height, area, proof_only(picture)), planes = Planes {}
  size = area.width.round_up(lanes)
  for _ in 0..area.height {
    var backdrop = List.filled(size, u8(0)), texture = List.filled(size, u8(0))
    scan.advance(Source { rgb: picture.rgb, top: 0, bottom: picture.height }, (at, pixels) => {
      store(edit backdrop, at, pixels.backdrop)
      store(edit texture, at, pixels.texture)
    })

    planes.backdrop.extend(backdrop[..area.width])
    planes.texture.extend(texture[..area.width])
  }

  planes
}

fn crop(plane: Plane, area: Rect) -> List<u8> {
  List.filled_by(area.width * area.height, at => {
    plane.at(area.x + at % area.width, area.y + at / area.width)
  })
}

fn expected(picture: Picture, area: Rect) -> Planes {
  surveyed = plain.survey_of(picture, usual)
  Planes { backdrop: crop(surveyed.backdrop, area), texture: crop(surveyed.texture, area) }
}

test "a flat picture stays flat" {
  shade = u8(each(0, 1, 127, 128, 254, 255))
  flat = flat_picture(40, 20, shade)
  expect scanned(flat, whole(flat))
    == Planes { backdrop: List.filled(800, shade), texture: List.filled(800, u8(0)) }
}

test "black and white by turns is half the range deep" {
  picture = gray_picture(40, 40, checker)
  expect scanned(picture, whole(picture)).texture[20 * 40 + 20] == 127
}

test "a point spreads seven pixels each way" {
  point = gray_picture(31, 31, (x, y) => if x == 15 and y == 15 { 225 } else { 0 })
  blurred = Plane.new(31, 31, scanned(point, whole(point)).backdrop)
  expect blurred.values.count(value => value == 1) == 225
  expect blurred.at(8, 8) == 1 and blurred.at(22, 22) == 1
}

test "a scan matches the plain version around the sizes of a window, a vector and a band" {
  picture = noise(each(1, 7, 15, 33, 36, 37), each(1, 8, 64, 65, 130), 1)
  expect scanned(picture, whole(picture)) == expected(picture, whole(picture))
}

test "a scan matches the plain version at any size" (width: u8, height: u8, seed: u32) {
  picture = noise(1 + width % 70, 1 + height % 20, seed)
  expect scanned(picture, whole(picture)) == expected(picture, whole(picture))
}

test "a scan matches the plain version on any part of a picture" (seed: u32) {
  var rng = random.new(seed)
  picture = noise(1 + rng.below(140), 1 + rng.below(40), seed)
  (x, y) = (rng.below(picture.width), rng.below(picture.height))
  (width, height) = (1 + rng.below(picture.width - x), 1 + rng.below(picture.height - y))
  expect scanned(picture, Rect { x, y, width, height })
    == expected(picture, Rect { x, y, width, height })
}
