// The table of figures, and the sentence under it.
import server/scenarios { CommandResult, run_command }
import ./helpers { expect_report, figures_for, with_tool }

test "the last line says when there's nothing to gain" with scenarios {
  with_tool(() => {
    expect run_command("", input: "size 1 1 1\nslope nine\n7").stdout
      .ends_with("The new pit is worth 7.00, which is the same as the old pit.\n")
    expect run_command("", input: "size 1 1 1\nslope nine\n-7").stdout
      .ends_with("No pit is worth digging.\n")
  })
}

test "amounts at the limit on money are printed to the cent" with scenarios {
  with_tool(() => {
    most = "92,233,720,368,547,758.07"
    expect figures_for("size 1 1 1\nslope three\n92233720368547758.07")[1..] == [
      "1 1 {most} 1 {most} 0 0 0.00",
      "Total 1 {most} 1 {most} 0 0 0.00",
      "",
      "The new pit is worth {most}, which is the same as the old pit.",
    ]

    // Two ore blocks share a cost of just under half of the limit.
    waste = "0 -46116860184273879.03 0 0"
    ore = "0 23058430092136939.52 23058430092136939.52 0"
    expect figures_for("size 4 1 2\nslope three\n{waste}\n{ore}")[1..] == [
      "1 0 0.00 4 -46,116,860,184,273,879.03 4 0 -46,116,860,184,273,879.03",
      "2 0 0.00 2 46,116,860,184,273,879.04 2 0 +46,116,860,184,273,879.04",
      "Total 0 0.00 6 0.01 6 0 +0.01",
      "",
      "The new pit is worth 0.01, which is 0.01 more than the old pit.",
    ]
  })
}

test "the table widens for a model that's just within the limit on money" with scenarios {
  model = "size 3 1 2\nslope three\n-0.01 -0.02 -0.04\n0 92233720368547758.00 0\n"
  expect_report("--no-maps", model, """
    Level  Old blocks                  Old value  New blocks                  New value  Added  Dropped  Difference
        1           3                      -0.07           3                      -0.07      0        0        0.00
        2           1  92,233,720,368,547,758.00           1  92,233,720,368,547,758.00      0        0        0.00
    Total           4  92,233,720,368,547,757.93           4  92,233,720,368,547,757.93      0        0        0.00

    The new pit is worth 92,233,720,368,547,757.93, which is the same as the old pit.

    """)
}

test "a model that's a cent over the limit on money exits with 1" with scenarios {
  model = "size 3 1 2\nslope three\n-0.01 -0.02 -0.05\n0 92233720368547758.00 0\n"
  with_tool(() => {
    expect run_command("--no-maps", input: model) == CommandResult {
      exit_code: 1,
      stderr: "pit: line 4: the profits and costs are too large to add up exactly\n",
    }
  })
}
