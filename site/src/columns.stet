// Divides a grid's width into columns, in whole pixels.
import ./shares { Pixels }

pub spec fn columns_fit(count: Int, each: Int, gap: Int, room: Int) -> Bool {
  count * each + (count - 1) * gap <= room
}

// Whether it's the most columns that fit, up to the limit. There's always at least one.
pub spec fn is_most_that_fit(count: Int, each: Int, gap: Int, room: Int, limit: Int) -> Bool {
  (count == 1 or (1 < count <= limit and columns_fit(count, each, gap, room)))
    and (count >= limit or not columns_fit(count + 1, each, gap, room))
}

// Whether no two differ by more than a pixel, and the wider ones come first.
pub spec fn are_even(columns: [Pixels]) -> Bool {
  every later in 0..columns.size {
    every earlier in 0..later { 0 <= columns[earlier] - columns[later] <= 1 }
  }
}

// The widths of as many columns as can each have `least`, from left to right.
pub fn divide_into_columns(room: Pixels, gap: Pixels, least: Pixels, limit: Size) -> List<Pixels> {
  claim is_most_that_fit(result.size, least, gap, room, limit)
  claim result.sum() + gap * (result.size - 1) == room
  claim are_even(result)
  claim if result.size > 1 {
    every column in result { column >= least }
  }

  fitting = if least + gap == 0 { limit } else { (room + gap) / (least + gap) }
  count = max(1, min(fitting, limit))
  shared = room - gap * (count - 1)
  (each, odd_pixels) = (shared / count, shared % count)
  var columns = List<Pixels>()
  for at in 0..count {
    invariant columns.size == at and columns.sum() == each * at + min(at, odd_pixels)

    columns.push(if at < odd_pixels { each + 1 } else { each })
  }

  columns
}

// Neighboring columns that have the same width.
pub data Run { count: Int, width: Pixels }

// A grid's columns are even, so they make one run, or a wider one and then a narrower one.
pub fn runs_of(columns: [Pixels]) -> List<Run> {
  narrow = columns.last() else return []
  wide_count = columns.count(column => column > narrow)
  narrow_run = Run { count: columns.size - wide_count, width: narrow }
  if wide_count == 0 { return [narrow_run] }
  [Run { count: wide_count, width: narrow + 1 }, narrow_run]
}

expect runs_of([324, 324, 323]) == [Run { count: 2, width: 324 }, Run { count: 1, width: 323 }]
expect runs_of([492, 492]) == [Run { count: 2, width: 492 }] and runs_of([]) == []

test divide_into_columns {
  995, 12, 240, 6 => [324, 324, 323]
  996, 12, 240, 6 => [240, 240, 240, 240]
  996, 12, 240, 2 => [492, 492]
  100, 12, 240, 6 => [100]
  100, 12, 0, 0   => [100]
  2, 0, 0, 3      => [1, 1, 0]
}
