import random
import ./helpers { expect_first_overflow_on_line_2, first_part, reports, width_and_flag, widths }
import ./tokens { split_line }

fn parsed(line: Str) -> (Item, List<Fault>) {
  var faults = List<Fault>()
  item = read_item(split_line(line), edit faults)
  (item, faults)
}

fn messages(line: Str) -> List<Text> { parsed(line).1.map(fault => fault.message()) }

test "a part has a label, options in any order, and a link" {
  (item, faults) = parsed(`Button grow "Pay now" min 120px primary -> Thank you`)
  expect faults == []
  expect item == Item {
    subject: :part(:button),
    labels: ["Pay now"],
    settings: Settings { grow: 1, min: 120, is_primary: true },
    link: "Thank you",
  }
}

test "rows and lists have options of their own" {
  expect parsed("row nostack gap 0 pad 8 grow 3 height 90").0.settings
    == Settings { stacks: false, gap: 0, pad: 8, grow: 3, height: 90 }
  expect parsed("list 4 width 200").0.settings == Settings { repeats: 4, width: 200 }
}

test "only a grid takes across, which is ignored without a number from 1 to 4000" {
  expect parsed("grid 6 across 4 gap 8").0.settings == Settings { repeats: 6, across: 4, gap: 8 }
  expect messages("row across 2") == ["“row” can't have “across”."]
  expect parsed("grid across 3 across 0").0.settings == Settings { across: 3 }

  line = "grid across {each("", "0", "4001", "1.5")}"
  expect messages(line) == ["“across” needs a whole number from 1 to 4000."]
  expect parsed(line).0 == parsed("grid").0
}

test "a grid refuses what a column does, and a number that a list does" {
  expect messages(`grid "a"`) == ["“grid” can't have a label."]
  expect messages("grid nostack") == ["“grid” can't have “nostack”."]
  expect messages("grid 0") == ["“grid” needs a whole number from 1 to 4000."]
}

test "any part takes from and under" (kind: Kind) {
  (item, faults) = parsed("{kind.name} under 4000px FROM 1")
  expect faults == [] and item.settings == Settings { from: 1, under: 4000 }
}

test "a breakpoint is ignored without a number from 1 to 4000" {
  option = each("from", "under")
  faulty = "{option} {each("", "0", "4001", "-7", "1.5")}"
  expect messages("text {faulty}") == ["“{option}” needs a whole number from 1 to 4000."]
  expect parsed("text {faulty}").0 == parsed("text").0
  expect parsed("text {option} 9 {faulty}").0 == parsed("text {option} 9").0
  expect parsed("text {option} 9 {option} 5").0 == parsed("text {option} 5").0
}

test "a line that can never show is reported, and a use has no breakpoints" {
  expect messages("text under 700 from {each(700, 701)}")
    == ["This never shows, since its “from” isn't less than its “under”."]
  expect messages("text from 699 under 700") == []
  expect parsed(`use Card "a" from 700`).1 == [:unknown_option("from"), :unknown_option("700")]
}

test "max is ignored without a number from 1 to 4000, and the last usable one counts" {
  faulty = "max {each("", "0", "4001", "-7", "1.5")}"
  expect messages("text {faulty}") == ["“max” needs a whole number from 1 to 4000."]
  expect parsed("text {faulty}").0 == parsed("text").0
  expect parsed("text max 9 {faulty}").0.settings == Settings { max: 9 }
  expect parsed("text max 4000px MAX 1").0.settings == Settings { max: 1 }
  expect messages("text max 4000px MAX 1") == ["“text” can't have a second “max”."]
}

test "max is reported on just the parts that don't stretch" (kind: Kind) {
  ignored: List<Text> = ["This doesn't stretch, so its “max” is ignored."]
  expect messages("{kind.name} max 200") == if kind.stretches { [] } else { ignored }
  expect messages("{kind.name} max 200 width 100") == ignored
  expect messages("{kind.name} max 200 grow") == []
}

test "a min that's more than the max is reported, and a use has no max" {
  expect messages("field max 200 min 201")
    == ["This has a “min” that's more than its “max”, so the “min” counts."]
  expect messages("field max 200 min 200") == []
  expect parsed(`use Card "a" max 400`).1 == [:unknown_option("max"), :unknown_option("400")]
}

type Number = u16 where 1 <= it <= 4000

test "a row's options are read in any order" (numbers: [Number; 5], seed: Int) {
  [least, grow, height, gap, pad] = numbers
  var options: List<Text> = [
    "min {least}px",
    "GROW {grow}",
    "height {height}",
    "gap {gap}",
    "pad {pad}",
    "nostack",
  ]
  var shuffler = random.new(seed)
  shuffler.shuffle(edit options)

  (item, faults) = parsed("row {options.join(" ")}")
  expect faults == []
  expect item.settings == Settings { min: least, grow, height, gap, pad, stacks: false }
}

test "a piece's name runs up to its first label" {
  expect parsed(`use Trail card "Ben Lomond" "12 km" -> Trail`).0
    == Item { subject: :piece("Trail card"), labels: ["Ben Lomond", "12 km"], link: "Trail" }
  expect parsed(`use "Top bar"`).0 == Item { subject: :piece("Top bar") }
}

test "a number has to be whole, and in range" {
  line = "image width " + each("", "0", "-5", "1.5", "50%")
  expect messages(line) == ["“width” needs a whole number from 1 to 4000."]
}

test "only after min or width does a number that's too large count as 4000" {
  number = each("4001", "99999999999999999999")
  expect parsed("image width {number}").0.settings == Settings { width: 4000 }
  expect parsed("image width {number}").1 == [:capped_number("width", 4000)]

  (item, faults) = parsed("list {each("", "grow", "height", "gap", "pad")} {number}")
  expect item.settings == Settings {} and faults is [:bad_number(_, _, 4000)]
}

test "each mistake gets one sentence" {
  expect messages("buton") == ["There's no part called “buton”. Try row, column, text or button."]
  expect messages("button Save")
    == ["“Save” isn't an option here. If it's a label, put it in quotes."]
  expect messages(`button "Save`) == ["This label needs a closing quote."]
  expect messages(`button "a" "b"`) == ["“button” can't have a second label."]
  expect messages(`row "a"`) == ["“row” can't have a label."]
  expect messages("text gap 4") == ["“text” can't have “gap”."]
  expect messages("button ->") == ["“->” needs a name after it."]
  expect messages("use") == ["“use” needs a name after it."]
  expect parsed("image width 50 min 80").1 == [:fixed_and_stretchy]
  expect messages("image grow width 50")
    == ["“width” makes this fixed, so it can't have “min” or “grow” too."]
  expect parsed(`use Card "a" min 80`).1 == [:unknown_option("min"), :unknown_option("80")]
}

test "an option that's given twice is reported, and the last counts unless it's a min" {
  expect messages("field min 300 Min 100") == ["“field” can't have a second “min”."]
  expect parsed("field min 300 Min 100").0.settings == Settings { min: 300 }
  expect parsed("row width 5000 gap 9 width 60 gap 2").0.settings == Settings { width: 60, gap: 2 }
  expect messages("image width 80 height 80 width 60") == ["“image” can't have a second “width”."]
}

test "a faulty line keeps its link, so that the link is still checked" {
  expect parsed(each("buton -> Home", "button wide -> Home", "use -> Home")).0.link == "Home"
}

test "of several minimums the largest counts, and the line is reported" {
  line = each("field min 300 min 100", "field min 100 min 300", "field min 300 min")
  expect width_and_flag(first_part(line, 375)) == (343, false)
    and width_and_flag(first_part(line, 300)) == (300, true)
  expect reports(line)[0] == "2: “field” can't have a second “min”."
  expect_first_overflow_on_line_2(line, 331)
}

test "a minimum or a width above 4000 counts as 4000, and its report says so" {
  option = each("min", "width")
  line = "field {option} {each("4001", "5000", "+5000px", "99999999999999999999999")}"
  expect width_and_flag(first_part(line, 1100)) == (4000, true)
  expect reports(line) == ["2: This number is too large for “{option}”, so it counts as 4000."]
  expect_first_overflow_on_line_2(line, 4031)
}

test "a minimum that's negative or isn't whole is reported, and leaves the usual one" {
  line = "field min {each("300.5", "99999999999999999999999.5", "-99999999999999999999999")}"
  expect reports(line) == ["2: “min” needs a whole number from 0 to 4000."]
  expect_first_overflow_on_line_2(line, 151)
}

test "a part whose kind is misspelled keeps its minimum" {
  expect width_and_flag(first_part("colum min 300", 300)) == (300, true)
  expect reports("colum primary min 300").size == 1
}

test "a faulty max is reported, and the part is drawn without it" {
  (line, width, report_count) = each(
    ("text max", 1068, 1),
    ("text max 0", 1068, 1),
    ("text max 5000", 1068, 1),
    ("text max 300 max 500", 500, 1),
    ("image width 100 max 300", 100, 1),
    ("image width 300 max 100", 300, 1),
    ("button max 200", 89, 1),
    ("button max 20", 89, 1),
    ("button grow max 200", 200, 0),
  )

  expect width_and_flag(first_part(line, 1100)) == (width, false)
    and reports(line).size == report_count
}

test "a part whose kind is misspelled keeps its max" {
  expect width_and_flag(first_part("crad max 400", 1100)) == (400, false)
    and reports("crad max 400").size == 1
}

test "a bad number cancels an earlier gap or width, but not a max" {
  body = "row gap 30 gap 5000\n image width 100 width 0\n image max 100 max 0"
  expect reports(body) == [
    "2: “row” can't have a second “gap”.",
    "2: “gap” needs a whole number from 0 to 4000.",
    "3: “image” can't have a second “width”.",
    "3: “width” needs a whole number from 1 to 4000.",
    "4: “image” can't have a second “max”.",
    "4: “max” needs a whole number from 1 to 4000.",
  ]

  row = first_part(body, 1100)
  expect widths(row) == [956, 100] and row.sizing.gap == 12
}

test "a bad number cancels just these options" {
  options = "width min max grow height gap pad across from under".words().list()
  canceled = options.filter(option => parsed("grid {option} 9 {option} 1.5").0 == parsed("grid").0)
  expect canceled == ["width", "grow", "height", "gap", "pad"]
}

test "a curly quote ends a label, even one that began with a straight one" {
  line = `text "Tap “Save” to go on"`
  expect first_part(line, 375).sketch.label == "Tap "
  expect reports(line) == [
    "2: “text” can't have a second label.",
    "2: “Save” isn't an option here. If it's a label, put it in quotes.",
  ]
}
