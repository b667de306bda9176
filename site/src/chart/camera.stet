// Decides which part of the picture is in view.
import ./picture { Point, card_height, card_width }

const margin = 34
const readable_scale = 0.75
const overview_scale = 0.55
const largest_scale = 1.15

pub data Area { left: F64, top: F64, width: F64, height: F64 }

// The picture's origin is drawn at (x, y), and each of its pixels is `scale` wide.
pub data Shot { x: F64, y: F64, scale: F64 }

// The area that holds a card at each of these points.
pub fn area_around(middles: [Point]) -> Area {
  (xs, ys) = (middles.map(point => point.x), middles.map(point => point.y))
  (left, top) = (xs.min() else 0, ys.min() else 0)
  Area {
    left: F64(left - card_width / 2 - margin),
    top: F64(top - card_height / 2 - margin),
    width: F64((xs.max() else 0) - left + card_width + 2 * margin),
    height: F64((ys.max() else 0) - top + card_height + 2 * margin),
  }
}

// Shows the whole picture if its names can still be read, and otherwise closes in on `subject`.
pub fn frame(whole: Area, subject: Area, width: F64, height: F64) -> Shot {
  fits_whole = min(width / whole.width, height / whole.height)
  fits_subject = min(width / subject.width, height / subject.height)
  wanted = if fits_whole >= overview_scale {
    min(fits_whole, largest_scale)
  } else {
    readable_scale
  }

  scale = min(wanted, fits_subject)
  left = window_start(whole.left, whole.width, subject.left + subject.width / 2.0, width / scale)
  top = window_start(whole.top, whole.height, subject.top + subject.height / 2.0, height / scale)
  Shot { x: -left * scale, y: -top * scale, scale }
}

// Centers a window on `middle`, unless that would waste some of it past the picture's edge.
fn window_start(start: F64, length: F64, middle: F64, window: F64) -> F64 {
  if window >= length { return start - (window - length) / 2.0 }
  max(start, min(middle - window / 2.0, start + length - window))
}

const wide = Area { left: 0.0, top: 0.0, width: 4000.0, height: 400.0 }

test "a wide picture is shown readably, up to its edge" {
  corner = Area { left: 3800.0, top: 0.0, width: 200.0, height: 100.0 }
  expect frame(wide, corner, 750.0, 600.0) == Shot { x: -2250.0, y: 150.0, scale: 0.75 }
}

expect frame(wide, wide, 1000.0, 600.0).scale == 0.25
