// Works out a part's sizing from what its line says, and from what its kind does by default.
import ./items { Settings }
import ./kinds { Kind }
import ./lettering { Face }
import ./parts { Flow, Sizing }
import ./shares { Pixels }

// Unless it's told otherwise, text isn't squeezed narrower than this, where it's hard to read.
const readable_width = 96

// Whether it's sized just as its line says. Only a wider label can raise a stated minimum, or the
// usual size of a part that doesn't stretch.
pub spec fn is_sized_by(kind: Kind, settings: Settings, sizing: Sizing) -> Bool {
  opaque
  has_size = if settings.width is some(width) {
    sizing.weight == 0 and sizing.min == max(width, settings.min else 0)
  } else {
    usual = if kind.stretches or settings.grow is not none { 0 } else { kind.least }
    sizing.weight == (settings.grow else u16(kind.stretches))
      and if settings.min is some(stated) {
        sizing.min == max(max(stated, usual), sizing.label_width)
      }
  }

  has_max = if sizing.weight > 0 and settings.max is some(stated) {
    sizing.max is some(most) and most == max(stated, settings.min else 0)
  } else {
    sizing.max is none
  }

  has_size
    and has_max
    and (sizing.flow == :down) == (kind != :row and kind != :grid)
    and (sizing.flow == :in_columns) == (kind == :grid)
    and sizing.max_columns == settings.across
    and (sizing.flow == :always_across) == (kind == :row and not settings.stacks)
    and (if settings.gap is some(gap) { sizing.gap == gap })
    and (if settings.pad is some(pad) { sizing.pad == pad })
}

pub fn sizing_of(kind: Kind, label: Str, settings: Settings) -> Sizing {
  // What the outline states is what the layout is held to.
  claim if settings.min is some(stated) { result.min >= stated }
  claim if settings.width is some(stated) { result.weight == 0 and result.min >= stated }
  claim if settings.width is none and settings.grow is some(weight) { result.weight == weight }
  claim is_sized_by(kind, settings, result)

  label_width = kind.trim + narrowest_label(kind, label)
  stretches = settings.stretches(kind)
  least: Int = if settings.width is some(width) {
    max(width, settings.min else 0)
  } else if stretches {
    max(label_width, settings.min.map(stated => Int(stated)) else usual_min(kind, label))
  } else {
    max(max(label_width, usual_min(kind, label)), settings.min else 0)
  }

  // No part may be narrower than its `min`, so that outranks its `max`.
  most: Pixels? = if stretches and settings.max is some(stated) {
    max(stated, settings.min else 0)
  } else {
    none
  }

  Sizing {
    min: least,
    max: most,
    weight: if stretches { settings.grow else 1 } else { 0 },
    label_width,
    flow: flow_of(kind, settings.stacks),
    gap: settings.gap else usual_gap(kind),
    pad: settings.pad else kind.pad,
    max_columns: settings.across,
  }
}

// A part that doesn't stretch is as wide as it would be without its `min`, unless that's wider.
pub proof fn a_minimum_only_widens(kind: Kind, label: Str, settings: Settings) {
  require not kind.stretches and settings.grow is none

  spec without = sizing_of(kind, label, Settings { ..settings, min: none })
  claim sizing_of(kind, label, settings).min == max(without.min, settings.min else 0)
}

fn usual_min(kind: Kind, label: Str) -> Int {
  if not wraps(kind) { return kind.least }
  whole = if kind == :text and label.is_empty() {
    readable_width
  } else {
    face_of(kind).line_width(label)
  }

  max(kind.least, kind.trim + min(whole, readable_width))
}

fn narrowest_label(kind: Kind, label: Str) -> Int {
  // An icon's label only chooses its picture.
  if kind == :icon { return 0 }
  if wraps(kind) { face_of(kind).longest_word(label) } else { face_of(kind).line_width(label) }
}

fn wraps(kind: Kind) -> Bool { kind is :heading | :text | :checkbox | :switch | :image }

fn usual_gap(kind: Kind) -> u16 {
  if kind == :list { 24 } else { 12 }
}

table face_of(kind: Kind) -> Face {
  :heading => :heading
  :button  => :strong
  :tag     => :small
  else     => :body
}

table flow_of(kind: Kind, stacks: Bool) -> Flow {
  :row  | true  => :across_if_it_fits
  :row  | false => :always_across
  :grid | _     => :in_columns
  _     | _     => :down
}
