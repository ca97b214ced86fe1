// Times `stamp` on a stock agency's batch. The digest of all the previews and refusals shows
// whether two builds agree. The first argument is how many times to repeat the batch. Any others
// pick out part of it, as in `batch 20 thumbnail sky`.

import watermark { Mask, Picture, Preview }
import ./agency { Design, Format, Job, Photo, Scene }
import ./artwork

// The pictures and masks that the jobs use, which are all drawn before anything is timed.
type Supplies {
  photos: Map<Photo, Picture> = Map(),
  marks: Map<(Design, Size), Mask> = Map(),
  letters: Map<(u8, Size), Mask> = Map(),
}

// A line of the job's own, about a third of the picture wide.
fn Supplies.credit_for(edit self, job: Job) -> Mask {
  height = job.photo.size().0 / 40
  var values = List<u8>()
  for y in 0..height {
    for letter in job.credit.bytes {
      glyph = @letters.get_or_insert_by((letter, height), () => {
        artwork.lettering("{Char(letter)}", height)
      })

      values.extend(glyph.row(y))
    }
  }

  Mask.new(values.size / height, height, values)
}

fn mix(digest: u64, value: u64) -> u64 { (digest ^ value).rotate_left(23) *% 0x9e37_79b9_7f4a_7c15 }

fn digest_of(preview: Preview) -> u64 {
  var digest: u64 = 0
  rgb = preview.picture.rgb
  for at in 0..=rgb.size - 8 by 8 { digest = mix(digest, rgb.load_le64(at)) }
  for each in preview.copies + [preview.credit] {
    for number in [each.area.x, each.area.y, each.legibility] { digest = mix(digest, u64(number)) }
  }

  digest
}

fn main() {
  args = Env.args()
  rounds = args.first()?.to_int() else 5
  jobs = agency.jobs().filter(job => {
    names = [job.photo.format.name, job.photo.scene.name, job.design.name]
    args[min(1, args.size)..].all(word => names.any(name => word == name))
  })

  var supplies = Supplies {}
  for job in jobs {
    (width, height) = job.photo.size()
    _ = supplies.photos.get_or_insert_by(job.photo, () => job.photo.draw())
    _ = supplies.marks.get_or_insert_by((job.design, width), () => job.design.mark(width, height))
  }

  credits = jobs.map(job => supplies.credit_for(job))

  var times = List.filled(jobs.size, 0s), digest: u64 = 0, refused = 0
  for round in 0..rounds {
    for index, job in jobs {
      // The copy stands for decoding the picture, and isn't timed.
      picture = copy supplies.photos[job.photo]
      mark = supplies.marks[(job.design, picture.width)]

      start = Clock.monotonic()
      preview = watermark.stamp(
        picture,
        mark,
        credits[index],
        job.protected,
        job.design.options(),
      ) catch refusal {
        times[index] += Clock.monotonic() - start
        if round == 0 {
          refused += 1
          for byte in "{refusal}".bytes { digest = mix(digest, byte) }
        }

        continue
      }

      times[index] += Clock.monotonic() - start
      if round == 0 { digest = mix(digest, digest_of(preview)) }
    }
  }

  each_time = times.map(time => time / rounds)
  for format in Format.all {
    var line: Text = format.name
    for scene in Scene.all {
      mean =
        mean_time(jobs, each_time, job => job.photo.format == format and job.photo.scene == scene)
      line.add(", {scene.name} {mean}")
    }

    for design in Design.all {
      mean = mean_time(jobs, each_time, job => job.photo.format == format and job.design == design)
      line.add(", {design.name} {mean}")
    }

    Console.print("{line}, all {mean_time(jobs, each_time, job => job.photo.format == format)} us")
  }

  batch_ms = each_time.sum(time => time.micros()) / 1000
  Console.print("{batch_ms} ms a batch, {refused} refused, digest {digest.hex(16)}")
}

// In microseconds.
fn mean_time(jobs: [Job], times: [Duration], is_wanted: fn(Job) -> Bool) -> Int {
  var total = 0s
  for index, job in jobs {
    if is_wanted(job) { total += times[index] }
  }

  total.micros() / max(jobs.count(is_wanted), 1)
}
