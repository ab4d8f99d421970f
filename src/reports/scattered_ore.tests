// Ore that's scattered on many thin levels. The reports are long, so they're kept in files.
import server/scenarios
import ../model { Shape }
import ./helpers { expect_report, model_text }

const shafts_report: Str = embed "scattered_ore/shafts_report.txt"
const thin_levels_report: Str = embed "scattered_ore/thin_levels_report.txt"
const shared_cover_report: Str = embed "scattered_ore/shared_cover_report.txt"
const section_model: Str = embed "scattered_ore/section_model.txt"
const section_report: Str = embed "scattered_ore/section_report.txt"

// One block in ten is ore, which on average just pays for the other nine.
fn scattered_ore(shape: Shape, slope: Str) -> Text {
  var number = 1
  model_text(shape, slope, (_, _, _) => {
    number = number * 48271 % 2147483647
    if number % 10 == 0 { 1 + number / 10 % 90 } else { -5 }
  })
}

test "scattered ore is dug in shafts, under very flat blocks" with scenarios {
  shape = Shape { columns: 5, rows: 5, levels: 80 }
  expect_report("--no-maps", scattered_ore(shape, "block 25 25 1\nslope 70"), shafts_report)
}

test "scattered ore is dug on many thin levels" with scenarios {
  shape = Shape { columns: 8, rows: 8, levels: 40 }
  expect_report("--no-maps", scattered_ore(shape, "block 20 20 2\nslope 70"), thin_levels_report)
}

test "scattered ore shares its cover, where the cones are wider" with scenarios {
  shape = Shape { columns: 12, rows: 12, levels: 14 }
  expect_report("--no-maps", scattered_ore(shape, "block 10 10 2.5\nslope 55"), shared_cover_report)
}

test "scattered ore is dug in a cross-section with air and protected ground" with scenarios {
  expect_report("", section_model, section_report)
}
