// Decides where a lane's codes, badges and tags go, so that they keep off other jobs.
import ../rules/no_dig
import ../rules/plan { Booking, StreetPlan }
import ../rules/span { Span }
import ../rules/works { Job, Paving }
import ./room { Rect }
import ./scale

// These agree with blocks.css.
const least_block_width = 7.0
const least_block_height = 14.0
const badge_size = 15.0
const caption_height = 14.0
const tag_height = 17.0
const no_dig_label_width = 160.0

// A lane grows by a line for each job that's too small for its code, up to a point.
const line_height = 17.0
const most_lines = 16

pub type Badge = digs_alone | lock | clash | flag | exempt

pub fn badges(booking: Booking, is_clashing: Bool) -> List<Badge> {
  Badge.all.filter(badge => match badge {
    :digs_alone => booking.job.digs_alone
    :lock => booking.job.is_issued()
    :clash => is_clashing
    :flag => booking.is_flagged()
    :exempt => not booking.is_flagged() and not booking.job.exemptions.is_empty()
  })
}

// A label that's drawn apart from what it names.
pub data Spot { label: Rect, owner: Rect }

// A job's code and badges are on its block if they can be read there, and otherwise in a caption.
pub type Lettering = across | upright | caption(Spot)

// `is_behind` means that a smaller block lies on this one.
pub data Look { lettering: Lettering, is_behind: Bool }

// `jobs` has those in the year on show, and `tags` goes by each opening's id.
pub data Layout { track: Rect, jobs: Map<Int, Look>, tags: Map<Int, Spot> }

data Canvas { track: Rect, window: Span, road: Span }

fn Canvas.area(self, period: Span, stretch: Span) -> Rect {
  (across, down) = (scale.extent(period, @window), scale.extent(stretch, @road))
  (x, y) = (@track.width / 100.0, @track.height / 100.0)
  Rect {
    left: across.start * x,
    top: down.start * y,
    width: across.size * x,
    height: down.size * y,
  }
}

fn Canvas.block(self, period: Span, stretch: Span) -> Rect {
  area = @area(period, stretch)
  tall = area.resized(area.width, max(area.height, least_block_height))
  Rect { ..tall, width: max(area.width, least_block_width) }
}

// A repaving project's block, and the label on its no-dig period.
fn Canvas.controls(self, paving: Paving) -> List<Rect> {
  (repaving, closed) = (no_dig.repaving_days(paving), no_dig.no_dig_days(paving))
  var found = List<Rect>()
  if repaving.overlaps(@window) { found.push(@block(repaving, paving.stretch)) }
  if closed.overlaps(@window) {
    area = @area(closed, paving.stretch)
    width = min(area.width, no_dig_label_width)
    left = if closed.from < @window.from { area.left } else { area.right() - width }
    found.push(Rect { left, top: area.top, width, height: 20.0 })
  }

  found
}

fn code_width(job: Job) -> F64 { 4.0 + 6.5 * F64(job.code().size) }

// The part of the block that the code and the badges would take up, if they fit.
fn inscription(job: Job, badge_count: Int, block: Rect) -> Rect? {
  (code, badge_run) = (code_width(job), badge_size * F64(badge_count))
  (width, height) = if block.width >= code + badge_run {
    (code + badge_run, caption_height)
  } else if block.width >= code {
    (code, caption_height + badge_run)
  } else {
    (if badge_count == 0 { 11.0 } else { badge_size }, code + badge_run)
  }

  if width <= block.width and height <= block.height { block.resized(width, height) } else { none }
}

// The track may be drawn wider than `width`, which only leaves more room.
pub fn lay_out(
  plan: StreetPlan,
  clashing: [Int],
  window: Span,
  width: F64,
  least_height: F64,
) -> Layout {
  shown = plan.bookings().filter(it => it.turn.overlaps(window))
  track = Rect { left: 0.0, top: 0.0, width, height: least_height }
  var canvas = Canvas { track, window, road: Span { from: 0, to: plan.street.length } }
  small = shown.count(it => inscription(it.job, 0, canvas.block(it.turn, it.job.stretch)) is none)
  canvas.track.height = max(least_height, line_height * F64(min(small, most_lines)))

  blocks = shown.map(it => canvas.block(it.turn, it.job.stretch))
  var taken = blocks + plan.street.pavings.flat_map(it => canvas.controls(it))
  var layout = Layout { track: canvas.track, jobs: Map(), tags: Map() }
  for i, booking in shown {
    (job, owner) = (booking.job, blocks[i])
    badge_count = badges(booking, clashing.has(job.id)).size
    is_behind = blocks.any(it => it.overlaps(owner) and it.area() < owner.area())

    // A code can't be read if any block but its own covers it.
    if inscription(job, badge_count, owner) is some(part)
        and blocks.count(it => it.overlaps(part.resized(part.width - 2.0, part.height - 2.0)))
          == 1 {
      lettering = if owner.width < code_width(job) { Lettering.upright } else { Lettering.across }
      layout.jobs[job.id] = Look { lettering, is_behind }
    } else {
      size = code_width(job) + 2.0 + badge_size * F64(badge_count)
      label = room.place(size, caption_height, owner, taken, canvas.track)
      taken.push(label)
      layout.jobs[job.id] = Look { lettering: :caption(Spot { label, owner }), is_behind }
    }
  }

  // An issued opening can't be dragged, so it has no tag.
  for dig in plan.digs {
    opening = dig.opening
    if not opening.is_shared() or opening.is_issued() or not opening.days.overlaps(window) {
      continue
    }

    frame = canvas.area(opening.days, opening.stretch())
    owner = Rect { left: frame.right(), top: frame.top - 4.0, width: 2.0, height: tag_height }
    size = 50.0 + 7.0 * F64("{opening.jobs.size}".size)
    label = room.place(size, tag_height, owner, taken, canvas.track)
    taken.push(label)
    layout.tags[opening.id()] = Spot { label, owner }
  }

  layout
}
