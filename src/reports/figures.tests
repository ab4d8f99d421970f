// The table of figures, and the sentence under it.
import server/scenarios { run_command }
import ./helpers { figures_for, with_tool }

test "the last line says when there's nothing to gain" with scenarios {
  with_tool(() => {
    expect run_command("", input: "size 1 1 1\nslope nine\n7").stdout
      .ends_with("The new pit is worth 7.00, which is the same as the old pit.\n")
    expect run_command("", input: "size 1 1 1\nslope nine\n-7").stdout
      .ends_with("No pit is worth digging.\n")
  })
}

test "amounts at the limit on money are printed to the cent" with scenarios {
  with_tool(() => {
    most = "92,233,720,368,547,758.07"
    expect figures_for("size 1 1 1\nslope three\n92233720368547758.07")[1..] == [
      "1 1 {most} 1 {most} 0 0 0.00",
      "Total 1 {most} 1 {most} 0 0 0.00",
      "",
      "The new pit is worth {most}, which is the same as the old pit.",
    ]

    // Two ore blocks share a cost of just under half of the limit.
    waste = "0 -46116860184273879.03 0 0"
    ore = "0 23058430092136939.52 23058430092136939.52 0"
    expect figures_for("size 4 1 2\nslope three\n{waste}\n{ore}")[1..] == [
      "1 0 0.00 4 -46,116,860,184,273,879.03 4 0 -46,116,860,184,273,879.03",
      "2 0 0.00 2 46,116,860,184,273,879.04 2 0 +46,116,860,184,273,879.04",
      "Total 0 0.00 6 0.01 6 0 +0.01",
      "",
      "The new pit is worth 0.01, which is 0.01 more than the old pit.",
    ]
  })
}
