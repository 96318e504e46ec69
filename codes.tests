// Layers that have a unit code, which their tags show in place of letters.

import ./layer { BadCode, Layer }
import ./scenes { borehole }

// Returns a log whose beds are named from "Bed 1".
fn log_of(width: Int, depths: [Int]) -> List<Layer> {
  beds = borehole(width, depths)
  List.filled_by(beds.size, at => Layer { ..beds[at], name: "Bed {at + 1}" })
}

// Only its second and third beds are thin.
fn four_beds() -> List<Layer> { log_of(100, [0, 100, 106, 112, 200]) }

test "a code is kept as it was written, and changes nothing else in its layer" {
  (bed, code) = (four_beds()[1], each("7", "3b", "PT1", "Qal2", "09az", "AZ"))
  coded = bed.with_code("X").with_code(code)
  expect coded.code?.text == some(code) and Layer { ..coded, code: none } == bed
}

test "a code that's empty, too long or has another character is refused, and its layer named" {
  code = each("", "SAND1", "P T", "Lö", "A-1", "PT1\n", "/", ":", "@", "[", "`", "\{", "٣")
  expect four_beds()[1].with_code(code) fails BadCode { name: "Bed 2", .. }
}

expect "{BadCode { name: "Bed 2", code: "P T" }}"
  == `layer Bed 2 has the code "P T", which isn't one to four digits or letters from A to Z`
