// A stock agency's batch of 2,000 made-up jobs, which is the load that the package is tuned on.

import random
import watermark { Mask, Options, Picture, Rect }
import ./artwork

pub table Format | long_side: Size | in_batch: Size {
  thumbnail      | 600             | 1000
  preview        | 1800            | 950
  full           | 6000            | 50
}

// A crowd is so busy that it's refused.
pub type Scene = snow | night | sky | foliage | product | crowd
pub type Design = lettering | logo | small_logos

// Jobs share their photos and marks, since 2,000 photos would take 10 GB.
pub data Photo { format: Format, is_upright: Bool, scene: Scene }

pub data Job { photo: Photo, design: Design, credit: Text, protected: List<Rect> }

pub fn Photo.size(self) -> (Size, Size) {
  (long, short) = (@format.long_side, @format.long_side * 2 / 3)
  if @is_upright { (short, long) } else { (long, short) }
}

pub fn jobs() -> List<Job> {
  var rng = random.new(2000), batch = List<Job>()
  for format in Format.all {
    for index in 0..format.in_batch {
      scene = if index % 20 == 19 { Scene.crowd } else { Scene.all[rng.below(5)] }
      photo = Photo { format, is_upright: index % 3 == 0, scene }
      batch.push(Job {
        photo,
        design: match index / 3 % 5 {
          0 => :logo
          1 => :small_logos
          else => :lettering
        },
        credit: any_credit(edit rng),
        protected: List.filled_by(rng.below(9), _ => any_subject(photo, edit rng)),
      })
    }
  }

  rng.shuffle(edit batch)
  batch
}

fn any_credit(edit rng: random.Rng) -> Text {
  var text: Text = "PHOTO: "
  for _ in 0..rng.between(9, 12) { text.push_char(Char("EHINOPRTVW"[rng.below(10)])) }
  text
}

fn any_subject(photo: Photo, edit rng: random.Rng) -> Rect {
  (across, down) = photo.size()
  (width, height) = (across * rng.between(4, 15) / 100, down * rng.between(4, 15) / 100)
  Rect { x: rng.below(across - width), y: rng.below(down - height), width, height }
}

pub fn Design.options(self) -> Options {
  match self {
    :lettering => Options { columns: 3, rows: 5, min_copies: 10 }
    :logo => Options {}
    :small_logos => Options { columns: 12, rows: 16, min_copies: 128 }
  }
}

pub fn Design.mark(self, width: Size, height: Size) -> Mask {
  match self {
    :lettering => artwork.lettering("PREVIEW", width / 21)
    :logo => logo(width * 3 / 4, height / 2)
    :small_logos => logo(width / 20, height / 26)
  }
}

// A ring around an oval, with soft edges.
fn logo(width: Size, height: Size) -> Mask {
  unit = F64(min(width, height)) / 2.0
  values = List.filled_by(width * height, at => {
    (x, y) = ((F64(at % width) + 0.5) / F64(width), (F64(at / width) + 0.5) / F64(height))
    radius = (2.0 * x - 1.0).hypot(2.0 * y - 1.0)
    depth = max(0.15 - (radius - 0.83).abs(), 0.4 - radius)
    u8((255.0 * (depth * unit + 0.5)).to_int_clamped(0, 255))
  })

  Mask { width, height, values }
}

pub fn Photo.draw(self) -> Picture {
  (width, height) = @size()
  var rgb = List.filled(3 * width * height, u8(0))
  rgb.parallel_chunks(3 * width, (start, edit row) => {
    y = start / (3 * width)
    var rng = random.new(y)
    for x in 0..width {
      (color, grain) = scene_at(@scene, F64(x) / F64(width), F64(y) / F64(height))
      noise = F64(rng.between(-grain, grain))
      for channel in 0..3 {
        row[3 * x + channel] = u8((color[channel] + noise).to_int_clamped(0, 255))
      }
    }
  })

  Picture { width, height, rgb }
}

// The color at a point, and how grainy it is. `x` and `y` run from 0 to 1.
fn scene_at(scene: Scene, x: F64, y: F64) -> ([F64; 3], Int) {
  wave = (9.0 * x + 2.0 * (7.0 * y).sin()).sin() * (11.0 * y + (5.0 * x).sin()).sin()
  match scene {
    :snow if 0.2 + 0.04 * (90.0 * x).sin().abs() < y < 0.26 + 0.03 * wave => {
      ([50.0, 65.0, 60.0], 25)
    }
    :snow => ([228.0 + 14.0 * wave, 234.0 + 12.0 * wave, 246.0], 4)
    :night if y > 0.7 and min((150.0 * x).sin(), (110.0 * y).sin()) > 0.6 and wave > 0.0 => {
      ([250.0, 210.0, 110.0], 6)
    }
    :night => ([6.0 + 24.0 * y, 8.0 + 26.0 * y, 22.0 + 50.0 * y], 5)
    :sky => {
      cloud = (3.0 * wave - 1.2).clamp(0.0, 1.0)
      blue = [60.0 + 110.0 * y, 120.0 + 85.0 * y, 205.0 + 40.0 * y]
      (
        [
          blue[0] + cloud * (245.0 - blue[0]),
          blue[1] + cloud * (245.0 - blue[1]),
          blue[2] + cloud * (250.0 - blue[2]),
        ],
        3,
      )
    }
    :foliage => {
      light = 25.0 * wave + 30.0 * (310.0 * x + 9.0 * wave).sin() * (230.0 * y).sin()
      ([60.0 + light, 105.0 + light, 45.0 + 0.5 * light], 45)
    }
    :product if (1.3 * (x - 0.45)).hypot(y - 0.5) < 0.24 => {
      ([190.0 + 40.0 * wave, 60.0 + 90.0 * y, 50.0], 8)
    }
    :product if (x - 0.75).abs() < 0.07 and 0.35 < y < 0.75 => ([35.0, 40.0, 50.0], 6)
    :product => ([252.0, 252.0, 252.0], 1)
    :crowd => ([130.0, 125.0, 120.0], 170)
  }
}
