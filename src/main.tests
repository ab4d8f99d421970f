// These tests run the real main, and the real C code, on a simulated machine.
import server/scenarios { CommandResult, run_command, start_command, write_file }
import ./min_cut
import ./model { Model, Shape }
import ./old_module
import ./reports/helpers {
  expect_report, figures_for, heading, legend, legend_with_air, model_text,
}
import ./samples {
  Kind, at_the_limit, marginal_model, medium_model, random_model, with_air, written,
}
import ./surveyor { PrintedPits }

const shared_cost = "size 5 1 2\nslope three\n-1000 -1000 -1000 -1000 0.5\n0 2500 2500 0 X\n"

const shared_cost_maps = """
  Level  Old pit  New pit  Difference
      1  ....$    ####$    ++++=
      2  .oo.X    .$$.X    .++..

  {legend}

  """

const shared_cost_figures = """
  {heading}
      1           1       0.50           5  -3,999.50      4        0   -4,000.00
      2           0       0.00           2   5,000.00      2        0   +5,000.00
  Total           1       0.50           7   1,000.50      6        0   +1,000.00

  The new pit is worth 1,000.50, which is 1,000.00 more than the old pit.

  """

fn with_tool(scene: fn()) {
  scenarios.run(main, autostart: false, files: [("mine", shared_cost)], scene)
}

test "a model is read from a file or from standard input" with scenarios {
  with_tool(() => {
    expected = CommandResult { stdout: "{shared_cost_maps}\n{shared_cost_figures}" }
    expect run_command("mine") == expected
    expect run_command("", input: shared_cost) == expected
    expect run_command("-", input: shared_cost) == expected
  })
}

test "--no-maps leaves only the figures" with scenarios {
  with_tool(() => {
    expect run_command("--no-maps mine") == CommandResult { stdout: shared_cost_figures }
  })
}

test "the last line says when there's nothing to gain" with scenarios {
  with_tool(() => {
    expect run_command("", input: "size 1 1 1\nslope nine\n7").stdout
      .ends_with("The new pit is worth 7.00, which is the same as the old pit.\n")
    expect run_command("", input: "size 1 1 1\nslope nine\n-7").stdout
      .ends_with("No pit is worth digging.\n")
  })
}

test "amounts at the limit on money are printed to the cent" with scenarios {
  with_tool(() => {
    most = "92,233,720,368,547,758.07"
    expect figures_for("size 1 1 1\nslope three\n92233720368547758.07")[1..] == [
      "1 1 {most} 1 {most} 0 0 0.00",
      "Total 1 {most} 1 {most} 0 0 0.00",
      "",
      "The new pit is worth {most}, which is the same as the old pit.",
    ]

    // Two ore blocks share a cost of just under half of the limit.
    waste = "0 -46116860184273879.03 0 0"
    ore = "0 23058430092136939.52 23058430092136939.52 0"
    expect figures_for("size 4 1 2\nslope three\n{waste}\n{ore}")[1..] == [
      "1 0 0.00 4 -46,116,860,184,273,879.03 4 0 -46,116,860,184,273,879.03",
      "2 0 0.00 2 46,116,860,184,273,879.04 2 0 +46,116,860,184,273,879.04",
      "Total 0 0.00 6 0.01 6 0 +0.01",
      "",
      "The new pit is worth 0.01, which is 0.01 more than the old pit.",
    ]
  })
}

// One block in ten is ore, which on average just pays for the other nine.
fn scattered_ore(shape: Shape, slope: Str) -> Text {
  var number = 1
  model_text(shape, slope, (_, _, _) => {
    number = number * 48271 % 2147483647
    if number % 10 == 0 { 1 + number / 10 % 90 } else { -5 }
  })
}

test "scattered ore is dug in shafts, under very flat blocks" with scenarios {
  shape = Shape { columns: 5, rows: 5, levels: 80 }
  expect_report("--no-maps", scattered_ore(shape, "block 25 25 1\nslope 70"), """
    {heading}
        1          24    -106.00          24    -106.00      0        0        0.00
        2          24      35.00          24      35.00      0        0        0.00
        3          22     -47.00          22     -47.00      0        0        0.00
        4          22      77.00          22      77.00      0        0        0.00
        5          22     -16.00          22     -16.00      0        0        0.00
        6          22     109.00          22     109.00      0        0        0.00
        7          21     -29.00          21     -29.00      0        0        0.00
        8          21     -15.00          21     -15.00      0        0        0.00
        9          20     111.00          20     111.00      0        0        0.00
       10          20     161.00          20     161.00      0        0        0.00
       11          20      74.00          20      74.00      0        0        0.00
       12          20     -24.00          20     -24.00      0        0        0.00
       13          19       0.00          19       0.00      0        0        0.00
       14          19      20.00          19      20.00      0        0        0.00
       15          19     119.00          19     119.00      0        0        0.00
       16          19     128.00          19     128.00      0        0        0.00
       17          18     -67.00          18     -67.00      0        0        0.00
       18          18     -18.00          18     -18.00      0        0        0.00
       19          18      86.00          18      86.00      0        0        0.00
       20          17      92.00          17      92.00      0        0        0.00
       21          16      90.00          16      90.00      0        0        0.00
       22          16       7.00          16       7.00      0        0        0.00
       23          16      -2.00          16      -2.00      0        0        0.00
       24          16      63.00          16      63.00      0        0        0.00
       25          16     -47.00          16     -47.00      0        0        0.00
       26          16     165.00          16     165.00      0        0        0.00
       27          15     -22.00          15     -22.00      0        0        0.00
       28          15     189.00          15     189.00      0        0        0.00
       29          13      -1.00          13      -1.00      0        0        0.00
       30          13     -65.00          13     -65.00      0        0        0.00
       31          13     -65.00          13     -65.00      0        0        0.00
       32          13      61.00          13      61.00      0        0        0.00
       33          13      14.00          13      14.00      0        0        0.00
       34          13     156.00          13     156.00      0        0        0.00
       35          11     -55.00          11     -55.00      0        0        0.00
       36          11      10.00          11      10.00      0        0        0.00
       37          11       7.00          11       7.00      0        0        0.00
       38          11      -4.00          11      -4.00      0        0        0.00
       39          11     -11.00          11     -11.00      0        0        0.00
       40          10       6.00          10       6.00      0        0        0.00
       41          10      52.00          10      52.00      0        0        0.00
       42          10      83.00          10      83.00      0        0        0.00
       43          10       3.00          10       3.00      0        0        0.00
       44          10     115.00          10     115.00      0        0        0.00
       45           9     -25.00           9     -25.00      0        0        0.00
       46           9     -45.00           9     -45.00      0        0        0.00
       47           9     130.00           9     130.00      0        0        0.00
       48           8     118.00           8     118.00      0        0        0.00
       49           8      14.00           8      14.00      0        0        0.00
       50           8      41.00           8      41.00      0        0        0.00
       51           8     -10.00           8     -10.00      0        0        0.00
       52           8      90.00           8      90.00      0        0        0.00
       53           8     -27.00           8     -27.00      0        0        0.00
       54           8     -40.00           8     -40.00      0        0        0.00
       55           8     124.00           8     124.00      0        0        0.00
       56           7     -35.00           7     -35.00      0        0        0.00
       57           7      62.00           7      62.00      0        0        0.00
       58           7     -23.00           7     -23.00      0        0        0.00
       59           7      34.00           7      34.00      0        0        0.00
       60           7      75.00           7      75.00      0        0        0.00
       61           6      33.00           6      33.00      0        0        0.00
       62           6     -30.00           6     -30.00      0        0        0.00
       63           6     -30.00           6     -30.00      0        0        0.00
       64           6     -30.00           6     -30.00      0        0        0.00
       65           6     -30.00           6     -30.00      0        0        0.00
       66           6     117.00           6     117.00      0        0        0.00
       67           5      62.00           5      62.00      0        0        0.00
       68           4      57.00           4      57.00      0        0        0.00
       69           4     123.00           4     123.00      0        0        0.00
       70           3     -15.00           3     -15.00      0        0        0.00
       71           3     -15.00           3     -15.00      0        0        0.00
       72           3      66.00           3      66.00      0        0        0.00
       73           2     -10.00           2     -10.00      0        0        0.00
       74           2      82.00           2      82.00      0        0        0.00
       75           2      61.00           2      61.00      0        0        0.00
       76           2     -10.00           2     -10.00      0        0        0.00
       77           2     140.00           2     140.00      0        0        0.00
       78           0       0.00           0       0.00      0        0        0.00
       79           0       0.00           0       0.00      0        0        0.00
       80           0       0.00           0       0.00      0        0        0.00
    Total         908   2,493.00         908   2,493.00      0        0        0.00

    The new pit is worth 2,493.00, which is the same as the old pit.
    Warning: the model is too narrow to reach 18 ore blocks, worth 1,057.00.

    """)
}

test "scattered ore is dug on many thin levels" with scenarios {
  shape = Shape { columns: 8, rows: 8, levels: 40 }
  expect_report("--no-maps", scattered_ore(shape, "block 20 20 2\nslope 70"), """
    {heading}
        1          53     -96.00          53     -96.00      0        0        0.00
        2          52      84.00          52      84.00      0        0        0.00
        3          51     130.00          51     130.00      0        0        0.00
        4          47     298.00          47     298.00      0        0        0.00
        5          45      59.00          45      59.00      0        0        0.00
        6          43     140.00          43     140.00      0        0        0.00
        7          39     123.00          39     123.00      0        0        0.00
        8          38     250.00          38     250.00      0        0        0.00
        9          35      73.00          35      73.00      0        0        0.00
       10          34     141.00          34     141.00      0        0        0.00
       11          32     349.00          32     349.00      0        0        0.00
       12          30     -66.00          30     -66.00      0        0        0.00
       13          30     224.00          30     224.00      0        0        0.00
       14          27      59.00          27      59.00      0        0        0.00
       15          26      -5.00          26      -5.00      0        0        0.00
       16          25     109.00          25     109.00      0        0        0.00
       17          22     107.00          22     107.00      0        0        0.00
       18          21      67.00          21      67.00      0        0        0.00
       19          20     210.00          20     210.00      0        0        0.00
       20          19      48.00          19      48.00      0        0        0.00
       21          19      48.00          19      48.00      0        0        0.00
       22          18     192.00          18     192.00      0        0        0.00
       23          16      86.00          16      86.00      0        0        0.00
       24          15     298.00          15     298.00      0        0        0.00
       25          13      45.00          13      45.00      0        0        0.00
       26          13      22.00          13      22.00      0        0        0.00
       27          13     249.00          13     249.00      0        0        0.00
       28          11     284.00          11     284.00      0        0        0.00
       29           8     157.00           8     157.00      0        0        0.00
       30           8      35.00           8      35.00      0        0        0.00
       31           8      52.00           8      52.00      0        0        0.00
       32           7      52.00           7      52.00      0        0        0.00
       33           5     -25.00           5     -25.00      0        0        0.00
       34           5     203.00           5     203.00      0        0        0.00
       35           3     -15.00           3     -15.00      0        0        0.00
       36           3      71.00           3      71.00      0        0        0.00
       37           3      69.00           3      69.00      0        0        0.00
       38           2      71.00           2      71.00      0        0        0.00
       39           2      89.00           2      89.00      0        0        0.00
       40           0       0.00           0       0.00      0        0        0.00
    Total         861   4,287.00         861   4,287.00      0        0        0.00

    The new pit is worth 4,287.00, which is the same as the old pit.
    Warning: the model is too narrow to reach 35 ore blocks, worth 1,685.00.

    """)
}

test "scattered ore shares its cover, where the cones are wider" with scenarios {
  shape = Shape { columns: 12, rows: 12, levels: 14 }
  expect_report("--no-maps", scattered_ore(shape, "block 10 10 2.5\nslope 55"), """
    {heading}
        1          98     100.00         104      70.00      6        0      -30.00
        2          83     539.00          91     499.00      8        0      -40.00
        3          71     417.00          80     372.00      9        0      -45.00
        4          62     473.00          69     438.00      7        0      -35.00
        5          51     613.00          58     578.00      7        0      -35.00
        6          37     337.00          44     302.00      7        0      -35.00
        7          30     165.00          35     140.00      5        0      -25.00
        8          23     409.00          28     384.00      5        0      -25.00
        9          14     100.00          17      85.00      3        0      -15.00
       10          12     212.00          15     355.00      3        0     +143.00
       11           8     151.00          10     141.00      2        0      -10.00
       12           6     204.00           8     282.00      2        0      +78.00
       13           4     248.00           5     243.00      1        0       -5.00
       14           2     123.00           3     213.00      1        0      +90.00
    Total         501   4,091.00         567   4,102.00     66        0      +11.00

    The new pit is worth 4,102.00, which is 11.00 more than the old pit.
    Warning: the model is too narrow to reach 34 ore blocks, worth 1,662.00.

    """)
}

test "scattered ore is dug in a cross-section with air and protected ground" with scenarios {
  model = """
    size 30 1 16
    block 10 10 2
    slope 60
    slope 45 from 9
    ~ ~ ~ ~ ~ ~ -5 -5 -5 -5 -5 -5 -5 -5 -5 -5 -5 -5 -5 -5 X -5 9 -5 -5 -5 34 49 -5 -5
    ~ ~ ~ ~ -5 -5 -5 -5 -5 -5 -5 -5 -5 -5 -5 -5 -5 -5 -5 57 -5 -5 -5 -5 -5 -5 -5 -5 -5 -5
    ~ ~ -5 -5 -5 -5 -5 -5 -5 -5 -5 -5 58 -5 -5 -5 -5 -5 -5 52 -5 -5 -5 84 -5 -5 -5 -5 36 -5
    -5 -5 -5 -5 -5 -5 -5 -5 -5 -5 -5 -5 -5 -5 -5 65 -5 -5 -5 -5 -5 -5 -5 -5 -5 -5 -5 -5 -5 -5
    -5 -5 -5 -5 19 -5 -5 -5 -5 25 15 -5 -5 -5 -5 -5 -5 -5 -5 22 -5 -5 -5 -5 -5 -5 88 -5 -5 44
    -5 -5 -5 -5 -5 -5 -5 -5 -5 -5 -5 -5 -5 44 -5 -5 22 -5 -5 -5 -5 -5 -5 -5 -5 -5 -5 -5 -5 -5
    -5 -5 -5 -5 -5 -5 -5 -5 -5 -5 85 -5 -5 -5 -5 -5 -5 -5 -5 -5 -5 -5 -5 -5 -5 -5 -5 -5 -5 -5
    39 -5 -5 -5 78 -5 -5 -5 -5 79 -5 -5 -5 -5 -5 21 -5 -5 -5 -5 -5 -5 -5 -5 -5 -5 -5 -5 85 -5
    -5 -5 -5 22 66 -5 42 -5 -5 -5 -5 -5 -5 56 -5 -5 -5 -5 -5 -5 -5 -5 -5 -5 -5 -5 -5 -5 -5 -5
    83 -5 -5 -5 20 -5 -5 -5 -5 -5 -5 -5 -5 -5 -5 -5 -5 -5 -5 -5 -5 -5 -5 -5 -5 -5 -5 -5 71 -5
    -5 -5 -5 -5 -5 -5 -5 -5 -5 -5 -5 -5 -5 -5 -5 -5 24 -5 61 -5 -5 -5 -5 -5 -5 -5 -5 -5 29 -5
    -5 -5 -5 -5 -5 -5 -5 -5 -5 -5 -5 -5 -5 -5 -5 -5 -5 -5 -5 76 -5 -5 -5 -5 -5 -5 -5 -5 -5 86
    -5 -5 -5 -5 85 -5 -5 -5 -5 28 -5 -5 -5 -5 -5 -5 -5 -5 -5 -5 -5 -5 21 -5 -5 41 -5 -5 47 60
    -5 -5 55 -5 -5 -5 -5 -5 -5 -5 -5 -5 -5 -5 -5 -5 -5 -5 -5 -5 -5 -5 -5 -5 -5 -5 -5 -5 -5 -5
    18 -5 -5 -5 -5 -5 -5 -5 -5 -5 -5 -5 5 -5 -5 -5 67 -5 -5 -5 -5 -5 -5 -5 -5 -5 -5 -5 -5 -5
    -5 -5 -5 -5 -5 69 -5 -5 -5 -5 -5 -5 -5 -5 -5 -5 -5 -5 63 -5 -5 -5 29 18 -5 57 -5 -5 41 -5
    """
  expect_report("", model, """
    Level  Old pit                         New pit                         Difference
        1  ~~~~~~##.##.##.#...#X.$#..$$##  ~~~~~~##.##.##.#...#X.$#..$$##  ......==.==.==.=...=..==..====
        2  ~~~~####.##.##.#...$...#..####  ~~~~####.##.##.#...$...#..####  ....====.==.==.=...=...=..====
        3  ~~.#####.##.$#.#...$...$..##$#  ~~.#####.##.$#.#...$...$..##$#  ...=====.==.==.=...=...=..====
        4  #..####..##..#.$...#......####  #..####..##..#.$...#......####  =..====..==..=.=...=......====
        5  #..#$##..$$..#.#...$......$##$  #..#$##..$$..#.#...$......$##$  =..====..==..=.=...=......====
        6  #..####..##..$.#o..........###  #..####..##..$.#o..........###  =..====..==..=.=...........===
        7  #..####..#$..#.#...........###  #..####..#$..#.#...........###  =..====..==..=.=...........===
        8  $..#$##..$...#.$............$.  $..#$##..$...#.$............$.  =..====..=...=.=............=.
        9  ...$$#$......$..............#.  ...$$#$......$..............#.  ...====......=..............=.
       10  o...$##.....................$.  o...$##.....................$.  ....===.....................=.
       11  ....###.........o.o.........$.  ....###.........o.o.........$.  ....===.....................=.
       12  ....##.............o........#o  ....##.............o........#o  ....==......................=.
       13  ....$#...o............o..o..$o  ....$#...o............o..o..$o  ....==......................=.
       14  ..o..#........................  ..o..#........................  .....=........................
       15  o....#......o...o.............  o....#......o...o.............  .....=........................
       16  .....$............o...oo.o..o.  .....$............o...oo.o..o.  .....=........................

    {legend_with_air}

    {heading}
        1          14      37.00          14      37.00      0        0        0.00
        2          15     -13.00          15     -13.00      0        0        0.00
        3          16     170.00          16     170.00      0        0        0.00
        4          14       0.00          14       0.00      0        0        0.00
        5          14     173.00          14     173.00      0        0        0.00
        6          12     -11.00          12     -11.00      0        0        0.00
        7          12      30.00          12      30.00      0        0        0.00
        8           9     282.00           9     282.00      0        0        0.00
        9           6     176.00           6     176.00      0        0        0.00
       10           4      81.00           4      81.00      0        0        0.00
       11           4      14.00           4      14.00      0        0        0.00
       12           3     -15.00           3     -15.00      0        0        0.00
       13           3     127.00           3     127.00      0        0        0.00
       14           1      -5.00           1      -5.00      0        0        0.00
       15           1      -5.00           1      -5.00      0        0        0.00
       16           1      69.00           1      69.00      0        0        0.00
    Total         129   1,110.00         129   1,110.00      0        0        0.00

    The new pit is worth 1,110.00, which is the same as the old pit.
    Warning: the model is too narrow to reach 5 ore blocks, worth 288.00.

    """)
}

// Takes a model from its file to the printed page, which has to show each method's own pit.
fn audited_pits(model: Model, seed: u64) -> PrintedPits {
  run = run_command("", input: written(model, seed))
  expect run.exit_code == 0 and run.stderr == ""

  pits = surveyor.audit(model, run.stdout)
  expect pits.old_pit == old_module.propose_pit(model) and pits.new_pit == min_cut.solve(model).dug
  pits
}

test "the printed pits are safe, and add up to the printed figures" (kind: Kind, seed: u64)
    with scenarios {
  with_tool(() => {
    marginal = marginal_model(kind, seed)
    for model in [medium_model(kind, seed), marginal, at_the_limit(marginal, seed)] {
      _ = audited_pits(model, seed)
    }
  })
}

test "air is never printed as dug, or counted" (kind: Kind, seed: u64) with scenarios {
  with_tool(() => {
    marginal = with_air(marginal_model(kind, seed), seed)
    for model in [
      with_air(medium_model(kind, seed), seed),
      marginal,
      at_the_limit(marginal, seed),
    ] {
      _ = audited_pits(model, seed)
    }
  })
}

test "a deep mine is printed in full, with blocks added and dropped" with scenarios {
  with_tool(() => {
    model = random_model(Shape { columns: 30, rows: 22, levels: 11 }, each(Kind.all), 4)
    PrintedPits { old_pit, new_pit } = audited_pits(model, 0)
    blocks = List.filled_by(model.blocks.size, block => block)
    expect blocks.any(block => new_pit[block] and not old_pit[block])
    expect blocks.any(block => old_pit[block] and not new_pit[block])
  })
}

test "a comment may be in any encoding" with scenarios {
  with_tool(() => {
    write_file("latin", concat(["# In ", [0xa3], "\n", shared_cost]))
    expect run_command("latin") == run_command("mine")
  })
}

test "a bad model exits with 1, and a bad command line with 2" with scenarios {
  with_tool(() => {
    expect run_command("", input: "size 2 1 1\nslope five\n7") == CommandResult {
      exit_code: 1,
      stderr: "pit: line 3: the row has 1 block, but the size calls for 2\n",
    }

    expect run_command("x")
      == CommandResult { exit_code: 2, stderr: "pit: \"x\": no such file or folder\n" }
    expect run_command("--deeper mine").exit_code == 2
    expect run_command("--help").stdout.contains("usage")
  })
}

test "lost output exits with 3" with scenarios {
  with_tool(() => {
    process = start_command("mine")
    process.close_output()
    expect process.wait_for_exit(1m) == 3
  })
}

test "an unsafe old pit exits with 4, and isn't printed" with scenarios {
  old_module.OldModule.dig_cones.answer_next(List.filled(10, true))
  with_tool(() => {
    expect run_command("mine") == CommandResult {
      exit_code: 4,
      stderr: "pit: the old module's pit isn't safe, so it can't be compared\n",
    }
  })
}
