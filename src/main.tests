// These tests run the real main on a simulated machine.
import server/scenarios { CommandResult, run_command }

const hut = """
  floor Ground
  wall 0 0 4000 0 200
  wall 4000 0 4000 3000 200
  wall 4000 3000 0 3000 200
  wall 0 3000 0 0 200

  """

fn with_tool(scene: fn()) {
  scenarios.run(main, autostart: false, files: [("hut.plan", hut)], scene)
}

fn expect_schedule(arguments: Str, input: Str, exit_code: u8, stdout: Str) {
  with_tool(() => {
    expect run_command(arguments, input: input) == CommandResult { exit_code, stdout: "{stdout}\n" }
  })
}

const readme: [u8] = embed "../README.md"
const lodge: [u8] = embed "../examples/lodge.plan"

test "README.md's first example runs as shown" with scenarios {
  with_tool(() => {
    printed = run_command("", input: lodge.utf8_lossy())
    expect printed.exit_code == 0
    expect readme.contains(lodge) and readme.contains("```\n{printed.stdout}```")
  })
}

test "rooms, an unlabeled space and a void, on two floors" with scenarios {
  input = hut
    + "wall 1000 0 1000 3000 100\nroom 2000 2000 Living room\nvoid 3000 1000 5000 2000\n"
    + hut.replace("Ground", "First")
    + "room 500 500 Loft\nwall 7 7 7 7 100"
  expect_schedule("", input, 0, """
    Floor: Ground
    Room               At (mm)       Net m²  Gross m²  Voids m²
    Living room        (2000, 2000)    7.08      8.82      1.10
    (unlabeled space)  (100, 100)      2.38      3.52      0.00
    Total                              9.46     12.34      1.10
    Outline 13.44 m² = 12.34 gross + 1.10 voids
    Ignored 0.90 m² of the void at (3000, 1000), which is outside the outline

    Floor: First
    Room   At (mm)     Net m²  Gross m²  Voids m²
    Loft   (500, 500)   10.64     13.44      0.00
    Total               10.64     13.44      0.00
    Outline 13.44 m² = 13.44 gross + 0.00 voids
    Ignored a wall of no length at (7, 7)

    All floors: 20.10 m² net, 25.78 m² gross, 1.10 m² voids
    """)
}

test "rooms that can't be measured are flagged, and get no area" with scenarios {
  input = hut
    + "wall 2000 0 2000 2000 100\nroom 500 500 Bed\nroom 3000 500 Bed\n"
    + "room 9000 0 Porch\nroom 0 500 Hall"
  expect_schedule("-", input, 1, """
    Floor: Ground
    Room               At (mm)      Net m²  Gross m²  Voids m²
    Bed                (500, 500)        -         -         -  NOT ENCLOSED: open to another room, in the space at (100, 100)
    Bed                (3000, 500)       -         -         -  NOT ENCLOSED: open to another room, in the space at (100, 100)
    Hall               (0, 500)          -         -         -  NOT MEASURED: the label is inside a wall
    Porch              (9000, 0)         -         -         -  NOT ENCLOSED: open to the outside
    (undivided space)  (100, 100)    10.45     13.44      0.00
    Total                            10.45     13.44      0.00
    Outline 13.44 m² = 13.44 gross + 0.00 voids
    Any wall beside a room that's open to the outside is counted as an outside wall
    """)
}

test "what rounding adds is shown, so the figures add up on paper" with scenarios {
  with_tool(() => {
    printed = run_command("", input: hut + "void 1000 1000 1100 1050").stdout
    expect printed.ends_with("Outline 13.44 m² = 13.44 gross + 0.01 voids - 0.01 rounding\n")
  })
}

test "a void can be a polygon, and a flag on any floor gives exit code 1" with scenarios {
  input = hut + "room 500 500 Hut\nvoid 1000 1000 3000 1000 1000 2500\nfloor Roof\nroom 0 0 Deck"
  expect_schedule("", input, 1, """
    Floor: Ground
    Room   At (mm)     Net m²  Gross m²  Voids m²
    Hut    (500, 500)    9.14     11.94      1.50
    Total                9.14     11.94      1.50
    Outline 13.44 m² = 11.94 gross + 1.50 voids

    Floor: Roof
    Room   At (mm)  Net m²  Gross m²  Voids m²
    Deck   (0, 0)        -         -         -  NOT ENCLOSED: open to the outside
    Total             0.00      0.00      0.00
    Outline 0.00 m² = 0.00 gross + 0.00 voids

    All floors: 9.14 m² net, 11.94 m² gross, 1.50 m² voids
    """)
}

test "a floor with no walls has an empty schedule" with scenarios {
  expect_schedule("", "floor Roof", 0, """
    Floor: Roof
    Room   At (mm)  Net m²  Gross m²  Voids m²
    Total             0.00      0.00      0.00
    Outline 0.00 m² = 0.00 gross + 0.00 voids
    """)
}

fn refusal(message: Str) -> CommandResult {
  CommandResult { exit_code: 2, stderr: "areas: {message}\n" }
}

test "input that can't be used prints no schedule" with scenarios {
  with_tool(() => {
    expect run_command("hut.plan").exit_code == 0
    expect run_command("x") == refusal("\"x\": no such file or folder")
    expect run_command("", input: "# empty") == refusal("the plan has no floors")
    expect run_command("", input: hut + "wall 1 2")
      == refusal("line 6: expected: wall X1 Y1 X2 Y2 THICKNESS")
  })
}

test "a gap is closed and reported only if it's within the tolerance" with scenarios {
  input = hut.replace("wall 0 0 4000", "wall 125 0 4000") + "room 500 500 Hut"
  expect_schedule("--tolerance 25", input, 0, """
    Floor: Ground
    Room   At (mm)     Net m²  Gross m²  Voids m²
    Hut    (500, 500)   10.64     13.44      0.00
    Total               10.64     13.44      0.00
    Outline 13.44 m² = 13.44 gross + 0.00 voids
    Closed a gap of 25 mm at (112.5, 0)
    """)
  expect_schedule(each("-t 24.999", ""), input, 1, """
    Floor: Ground
    Room   At (mm)     Net m²  Gross m²  Voids m²
    Hut    (500, 500)       -         -         -  NOT ENCLOSED: open to the outside
    Total                0.00      0.00      0.00
    Outline 0.00 m² = 0.00 gross + 0.00 voids
    """)
}

test "a tolerance has to be a length" with scenarios {
  with_tool(() => {
    expect run_command(each("-t -1 hut.plan", "-t wide hut.plan")).exit_code == 2
  })
}

test "a room is measured just when its only gap is reported closed" with scenarios {
  input = """
    floor G
    wall 80 2 2999 59 200
    wall 2503 -154 7018 -863 200
    wall 7018 -863 6920 4136 200
    wall 6920 4136 -78 3999 200
    wall -78 3999 0 0 200
    room 2000 2000 Studio
    """
  expect_schedule("", input, 0, """
    Floor: G
    Room    At (mm)       Net m²  Gross m²  Voids m²
    Studio  (2000, 2000)   28.34     33.05      0.00
    Total                  28.34     33.05      0.00
    Outline 33.05 m² = 33.05 gross + 0.00 voids
    Closed a gap of 4.808 mm at (2518.466, -52.807)
    """)
  expect_schedule("--tolerance 4", input, 1, """
    Floor: G
    Room    At (mm)       Net m²  Gross m²  Voids m²
    Studio  (2000, 2000)       -         -         -  NOT ENCLOSED: open to the outside
    Total                   0.00      0.00      0.00
    Outline 0.00 m² = 0.00 gross + 0.00 voids
    """)
}

test "a leaf whose ends are reported closed is in the gross area" with scenarios {
  input = """
    floor G
    wall 80 -5 4909 -331 200
    wall 488 -188 4479 -458 100
    wall 4989 -337 5258 3654 200
    wall 5258 3654 269 3991 200
    wall 269 3991 0 0 200
    room 2000 2000 Studio
    """
  expect_schedule("", input, 0, """
    Floor: G
    Room    At (mm)       Net m²  Gross m²  Voids m²
    Studio  (2000, 2000)   18.24     22.26      0.00
    Total                  18.24     22.26      0.00
    Outline 22.26 m² = 22.26 gross + 0.00 voids
    Closed a gap of 5.103 mm at (491.547, -135.568)
    Closed a gap of 5.674 mm at (4482.566, -405.283)
    """)
}

test "a lap whose ends are reported closed is in the gross area" with scenarios {
  input = """
    floor G
    wall 50 0 3000 15 200
    wall 2501 -193 4951 -181 200
    wall 5001 -181 4980 4024 200
    wall 4980 4024 -20 4000 200
    wall -20 4000 0 0 200
    room 2000 2000 Studio
    """
  expect_schedule("", input, 0, """
    Floor: G
    Room    At (mm)       Net m²  Gross m²  Voids m²
    Studio  (2000, 2000)   18.63     22.37      0.00
    Total                  18.63     22.37      0.00
    Outline 22.37 m² = 22.37 gross + 0.00 voids
    Closed a gap of 5.46 mm at (2500.496, -90.271)
    Closed a gap of 5.553 mm at (3000.522, -87.775)
    """)
}

const studio = """
  floor G
  wall 0 0 5000 0 200
  wall 5000 0 5000 4000 200
  wall 5000 4000 0 4000 200
  wall 0 4000 0 0 200
  room 2000 2000 Studio

  """

test "a file's lines can end in a bare CR" with scenarios {
  stdout = """
    Floor: G
    Room    At (mm)       Net m²  Gross m²  Voids m²
    Studio  (2000, 2000)   18.24     21.84      0.00
    Total                  18.24     21.84      0.00
    Outline 21.84 m² = 21.84 gross + 0.00 voids

    """
  scenarios.run(
    main,
    autostart: false,
    files: [("studio.plan", studio.replace("\n", "\r"))],
    () => {
      expect run_command("studio.plan") == CommandResult { exit_code: 0, stdout }
    },
  )
}

test "a bare CR ends a comment" with scenarios {
  input = studio + "# stair\rvoid 3000 2000 4000 3000\r\n"
  expect_schedule("", input, 0, """
    Floor: G
    Room    At (mm)       Net m²  Gross m²  Voids m²
    Studio  (2000, 2000)   17.24     20.84      1.00
    Total                  17.24     20.84      1.00
    Outline 21.84 m² = 20.84 gross + 1.00 voids
    """)
}

test "a bare CR counts toward an error's line number" with scenarios {
  input = "floor G\r\nwall 0 0 5000 0 200\n\r# east side\rwall 5000 0 5000\r"
  with_tool(() => {
    expect run_command("", input: input) == refusal("line 5: expected: wall X1 Y1 X2 Y2 THICKNESS")
  })
}

test "openings are measured as walls, and listed" with scenarios {
  input = """
    floor G
    wall 0 0 3000 0 300
    wall 4000 0 8000 0 200
    wall 8000 0 8000 5000 300
    wall 8000 5000 5000 5000 300
    wall 3000 5000 0 5000 300
    wall 0 5000 0 0 300
    room 2000 2500 Office
    room 7000 2500 Store
    opening 3000 0 4000 0
    opening 4000 0 3000 0
    opening 3000 5000 4994 5000
    opening 0 1000 0 2200
    opening 6100 0 6100 5000 80
    """
  expect_schedule("", input, 0, """
    Floor: G
    Room    At (mm)       Net m²  Gross m²  Voids m²
    Office  (2000, 2500)   27.93     32.97      0.00
    Store   (7000, 2500)    8.12     10.76      0.00
    Total                  36.05     43.73      0.00
    Outline 43.73 m² = 43.73 gross + 0.00 voids
    Closed a gap of 6 mm at (4997, 4850)
    Opening of 1200 mm at (0, 1600), 300 mm thick
    Opening of 1000 mm at (3500, 0), 200 mm thick
    Opening of 1994 mm at (3997, 5000), 300 mm thick
    Opening of 5000 mm at (6100, 2500), 80 mm thick
    """)
}

test "an opening that continues no wall is noted last, and changes nothing" with scenarios {
  input = hut + "opening 0 500 0 1500\nwall 7 7 7 7 100\n"
  with_tool(() => {
    stdout = run_command("", input: input).stdout
      + "Ignored an opening at (1000, 1500), which continues no wall\n"
      + "Ignored an opening at (2000, 1000), which continues no wall\n"
    expect run_command("", input: input + "opening 0 1000 4000 1000\nopening 1000 0 1000 3000")
      == CommandResult { exit_code: 0, stdout }
  })
}

test "a flat with doors, windows and an open-plan kitchen" with scenarios {
  input = """
    floor Flat
    wall 0 0 4500 0 300
    wall 5450 0 10000 0 300
    wall 10000 0 10000 8000 300
    wall 10000 8000 8600 8000 300
    wall 6200 8000 2800 8000 300
    wall 1300 8000 0 8000 300
    wall 0 8000 0 0 300
    wall 4400 0 4400 1500 100
    wall 4400 2260 4400 3500 100
    wall 4400 4340 4400 8000 100
    wall 5500 0 5500 1200 100
    wall 5500 2040 5500 4500 100
    wall 0 2500 4400 2500 100
    wall 5500 3200 10000 3200 100
    wall 0 4500 4400 4500 100
    wall 4400 4500 4530 4500 100
    wall 5370 4500 5500 4500 100
    wall 3500 0 3500 1000 100
    wall 3500 1000 3650 1000 100
    wall 4250 1000 4400 1000 100
    room 1500 1200 Bathroom
    room 3950 500 Cupboard
    room 4950 2500 Hall
    room 2000 3500 Study
    room 2000 6000 Bedroom
    room 8000 1500 Bedroom 2
    room 8000 4000 Kitchen
    room 7000 6500 Living
    opening 4500 0 5450 0
    opening 8600 8000 6200 8000
    opening 2800 8000 1300 8000
    opening 4400 1500 4400 2260
    opening 4400 3500 4400 4340
    opening 5500 1200 5500 2040
    opening 4530 4500 5370 4500
    opening 3650 1000 4250 1000
    divider 5500 4500 5500 5600
    divider 5500 5600 10000 5600
    """
  expect_schedule("", input, 0, """
    Floor: Flat
    Room       At (mm)       Net m²  Gross m²  Voids m²
    Bathroom   (1500, 1200)    8.85     11.02      0.00
    Bedroom    (2000, 6000)   13.86     16.61      0.00
    Bedroom 2  (8000, 1500)   12.90     15.58      0.00
    Cupboard   (3950, 500)     0.64      1.04      0.00
    Hall       (4950, 2500)    4.30      5.12      0.00
    Kitchen    (8000, 4000)   10.16     11.16      0.00
    Living     (7000, 6500)   13.25     15.87      0.00
    Study      (2000, 3500)    7.98      9.10      0.00
    Total                     71.94     85.50      0.00
    Outline 85.49 m² = 85.50 gross + 0.00 voids - 0.01 rounding
    Opening of 1500 mm at (2050, 8000), 300 mm thick
    Opening of 600 mm at (3950, 1000), 100 mm thick
    Opening of 760 mm at (4400, 1880), 100 mm thick
    Opening of 840 mm at (4400, 3920), 100 mm thick
    Opening of 840 mm at (4950, 4500), 100 mm thick
    Opening of 950 mm at (4975, 0), 300 mm thick
    Opening of 840 mm at (5500, 1620), 100 mm thick
    Opening of 2400 mm at (7400, 8000), 300 mm thick
    """)
}

const open_plan = """
  floor G
  wall 0 0 8000 0 300
  wall 8000 0 8000 5000 300
  wall 8000 5000 0 5000 300
  wall 0 5000 0 0 300

  """

test "a divider of no length is refused" with scenarios {
  with_tool(() => {
    expect run_command("", input: open_plan + "divider 3150 2000 3150 2000\n")
      == refusal("line 6: the two ends have to be different points")
  })
}

test "a slanted divider splits a room, and one that cuts off a thin strip is ignored"
    with scenarios {
  input = open_plan + """
    room 800 600 Entry
    room 5000 3000 Living
    divider 4150 150 150 2150
    divider 7800 0 7800 5000
    """
  expect_schedule("", input, 0, """
    Floor: G
    Room    At (mm)       Net m²  Gross m²  Voids m²
    Entry   (800, 600)      4.00      5.89      0.00
    Living  (5000, 3000)   32.19     38.10      0.00
    Total                  36.19     43.99      0.00
    Outline 43.99 m² = 43.99 gross + 0.00 voids
    Ignored a divider at (7800, 2500), which divides nothing
    """)
}

test "a divider encloses nothing, and a label on one is flagged" with scenarios {
  input = """
    floor G
    wall 0 0 3000 0 300
    wall 4000 0 8000 0 300
    wall 8000 0 8000 5000 300
    wall 8000 5000 0 5000 300
    wall 0 5000 0 0 300
    room 2000 2500 Shop
    divider 3000 0 4000 0
    floor First
    wall 0 0 8000 0 300
    wall 8000 0 8000 5000 300
    wall 8000 5000 0 5000 300
    wall 0 5000 0 0 300
    divider 3150 0 3150 5000
    room 1500 2500 Kitchen
    room 3150 2500 Dining
    """
  expect_schedule("", input, 1, """
    Floor: G
    Room   At (mm)       Net m²  Gross m²  Voids m²
    Shop   (2000, 2500)       -         -         -  NOT ENCLOSED: open to the outside
    Total                  0.00      0.00      0.00
    Outline 0.00 m² = 0.00 gross + 0.00 voids
    Ignored a divider at (3500, 0), which divides nothing

    Floor: First
    Room               At (mm)       Net m²  Gross m²  Voids m²
    Dining             (3150, 2500)       -         -         -  NOT MEASURED: the label is on a divider
    Kitchen            (1500, 2500)   14.10     17.49      0.00
    (unlabeled space)  (3150, 150)    22.09     26.50      0.00
    Total                             36.19     43.99      0.00
    Outline 43.99 m² = 43.99 gross + 0.00 voids

    All floors: 36.19 m² net, 43.99 m² gross, 0.00 m² voids
    """)
}

test "a divider's gap is closed and reported, and a void is split by it" with scenarios {
  input = open_plan + """
    room 1500 2500 Kitchen
    room 6000 2500 Living
    void 2650 1000 4150 2000
    divider 3150 -500 3150 4842
    """
  expect_schedule("", input, 0, """
    Floor: G
    Room     At (mm)       Net m²  Gross m²  Voids m²
    Kitchen  (1500, 2500)   13.60     16.99      0.50
    Living   (6000, 2500)   21.09     25.50      1.00
    Total                   34.69     42.49      1.50
    Outline 43.99 m² = 42.49 gross + 1.50 voids
    Closed a gap of 8 mm at (3150, 4846)
    """)
}

test "loose ends show a doorway whose opening is ignored" with scenarios {
  input = """
    floor G
    wall 0 0 3000 0 300
    wall 4000 0 8000 0 300
    wall 8000 0 8000 5000 300
    wall 8000 5000 0 5000 300
    wall 0 5000 0 0 300
    room 2000 2500 Shop
    opening 3000 150 4000 150
    """
  expect_schedule("--loose-ends", input, 1, """
    Floor: G
    Room   At (mm)       Net m²  Gross m²  Voids m²
    Shop   (2000, 2500)       -         -         -  NOT ENCLOSED: open to the outside
    Total                  0.00      0.00      0.00
    Outline 0.00 m² = 0.00 gross + 0.00 voids
    Ignored an opening at (3500, 150), which continues no wall
    Loose end at (3000, 0)
    Loose end at (4000, 0)
    """)
}

test "loose ends show a divider that stops short" with scenarios {
  input = open_plan + """
    room 1500 2500 Kitchen
    room 6000 2500 Living
    void 2650 1000 4150 2000
    divider 3150 -500 3150 4842
    """
  expect_schedule("--tolerance 5 --loose-ends", input, 1, """
    Floor: G
    Room               At (mm)       Net m²  Gross m²  Voids m²
    Kitchen            (1500, 2500)       -         -         -  NOT ENCLOSED: open to another room, in the space at (150, 150)
    Living             (6000, 2500)       -         -         -  NOT ENCLOSED: open to another room, in the space at (150, 150)
    (undivided space)  (150, 150)     34.69     42.49      1.50
    Total                             34.69     42.49      1.50
    Outline 43.99 m² = 42.49 gross + 1.50 voids
    Ignored a divider at (3150, 2171), which divides nothing
    Loose end at (3150, -500)
    Loose end at (3150, 4842)
    """)
}

const cloister = """
  floor G
  wall 0 0 12000 0 300
  wall 12000 0 12000 10000 300
  wall 12000 10000 0 10000 300
  wall 0 10000 0 0 300
  wall 4000 3000 8000 3000 300
  wall 8000 3000 8000 7000 300
  wall 8000 7000 4000 7000 300
  wall 4000 7000 4000 3000 300

  """

const wings = """
  wall 5000 0 5000 3000 100
  wall 5000 7000 5000 10000 100
  room 2000 5000 West
  room 10000 5000 East

  """

test "a marked courtyard has no row, and its walls are counted whole" with scenarios {
  expect_schedule("", cloister + wings + "outside 6000 5000", 0, """
    Floor: G
    Room   At (mm)        Net m²  Gross m²  Voids m²
    East   (10000, 5000)   52.63     63.10      0.00
    West   (2000, 5000)    41.83     49.90      0.00
    Total                  94.46    113.00      0.00
    Outline 113.00 m² = 113.00 gross + 0.00 voids
    Outside at (6000, 5000)
    """)
}

test "a courtyard with a window, a garden wall and part of a void" with scenarios {
  input = cloister.replace("4000 7000 4000 3000", "4000 7000 4000 6000") + wings + """
    opening 4000 6000 4000 4000
    wall 4000 4000 4000 3000 300
    wall 6000 3000 6000 4500 200
    void 7000 4000 9000 5000
    outside 5000 6000
    """
  expect_schedule("--loose-ends", input, 0, """
    Floor: G
    Room   At (mm)        Net m²  Gross m²  Voids m²
    East   (10000, 5000)   51.78     61.95      1.15
    West   (2000, 5000)    41.83     49.90      0.00
    Total                  93.61    111.85      1.15
    Outline 113.00 m² = 111.85 gross + 1.15 voids
    Ignored 0.85 m² of the void at (7000, 4000), which is outside the outline
    Opening of 2000 mm at (4000, 5000), 300 mm thick
    Outside at (5000, 6000)
    Loose end at (6000, 4500)
    """)
}

test "marks are listed once each, in order, with those in walls last" with scenarios {
  input = cloister + wings + """
    outside 7000 4000
    outside 6000 5000
    outside 50 5000
    outside -2000 500
    outside 6000 5000
    """
  expect_schedule("", input, 0, """
    Floor: G
    Room   At (mm)        Net m²  Gross m²  Voids m²
    East   (10000, 5000)   52.63     63.10      0.00
    West   (2000, 5000)    41.83     49.90      0.00
    Total                  94.46    113.00      0.00
    Outline 113.00 m² = 113.00 gross + 0.00 voids
    Outside at (-2000, 500)
    Outside at (6000, 5000)
    Outside at (7000, 4000)
    Ignored an outside mark at (50, 5000), which is inside a wall
    """)
}

test "a mark is only for its own floor" with scenarios {
  input = cloister.replace("floor G", "floor Ground")
    + "room 2000 5000 Shop\nroom 6000 5000 Store\n"
    + cloister.replace("floor G", "floor First")
    + "room 2000 5000 Office\noutside 6000 5000"
  expect_schedule("", input, 0, """
    Floor: Ground
    Room   At (mm)       Net m²  Gross m²  Voids m²
    Shop   (2000, 5000)   95.00    110.69      0.00
    Store  (6000, 5000)   13.69     16.00      0.00
    Total                108.69    126.69      0.00
    Outline 126.69 m² = 126.69 gross + 0.00 voids

    Floor: First
    Room    At (mm)       Net m²  Gross m²  Voids m²
    Office  (2000, 5000)   95.00    113.00      0.00
    Total                  95.00    113.00      0.00
    Outline 113.00 m² = 113.00 gross + 0.00 voids
    Outside at (6000, 5000)

    All floors: 203.69 m² net, 239.69 m² gross, 0.00 m² voids
    """)
}

test "a mark in a cavity is ignored" with scenarios {
  input = """
    floor G
    wall 0 0 8000 0 300
    wall 8000 0 8000 5900 300
    wall 8000 5900 0 5900 300
    wall 0 5900 0 0 300
    wall 3912.5 0 3912.5 5900 125
    wall 4087.5 0 4087.5 5900 125
    room 2000 3000 A
    room 6000 3000 B
    outside 4000 3000
    """
  expect_schedule("", input, 0, """
    Floor: G
    Room   At (mm)       Net m²  Gross m²  Voids m²
    A      (2000, 3000)   20.72     25.73      0.00
    B      (6000, 3000)   20.72     25.73      0.00
    Total                 41.44     51.46      0.00
    Outline 51.46 m² = 51.46 gross + 0.00 voids
    Ignored an outside mark at (4000, 3000), which is inside a wall
    """)
}

test "a mark with one number is refused" with scenarios {
  with_tool(() => {
    expect run_command("", input: open_plan + "outside 4000\n")
      == refusal("line 6: expected: outside X Y")
  })
}

const studios = """
  floor G
  wall 0 0 8000 0 300
  wall 8000 0 8000 6000 300
  wall 8000 6000 0 6000 300
  wall 0 6000 0 0 300
  divider 0 3250 8000 3250
  room 2000 1000 A
  room 6000 1000 B
  room 4000 5000 C

  """

test "a wall that stops just short of a divider's side is joined to it" with scenarios {
  expect_schedule("", studios + "wall 4000 0 4000 3245 100", 0, """
    Floor: G
    Room   At (mm)       Net m²  Gross m²  Voids m²
    A      (2000, 1000)   11.78     14.11      0.00
    B      (6000, 1000)   11.78     14.11      0.00
    C      (4000, 5000)   20.02     24.07      0.00
    Total                 43.58     52.29      0.00
    Outline 52.29 m² = 52.29 gross + 0.00 voids
    Closed a gap of 5 mm at (4000, 3247.5)
    """)
}

test "a wall that stops more than the tolerance short of a divider's side is loose" with scenarios {
  expect_schedule("--loose-ends", studios + "wall 4000 0 4000 3239 100", 1, """
    Floor: G
    Room               At (mm)       Net m²  Gross m²  Voids m²
    A                  (2000, 1000)       -         -         -  NOT ENCLOSED: open to another room, in the space at (150, 150)
    B                  (6000, 1000)       -         -         -  NOT ENCLOSED: open to another room, in the space at (150, 150)
    C                  (4000, 5000)   20.02     24.07      0.00
    (undivided space)  (150, 150)     23.56     28.22      0.00
    Total                             43.58     52.29      0.00
    Outline 52.29 m² = 52.29 gross + 0.00 voids
    Loose end at (4000, 3239)
    """)
}

test "a 100 mm cavity is wall when the building is turned" with scenarios {
  input = """
    floor G
    wall 0 0 4330.127 2500 100
    wall 4330.127 2500 2330.127 5964.102 100
    wall 2330.127 5964.102 -2000 3464.102 100
    wall -2000 3464.102 0 0 100
    wall -73.205 -273.205 4603.332 2426.795 100
    wall 4603.332 2426.795 2403.332 6237.307 100
    wall 2403.332 6237.307 -2273.205 3537.307 100
    wall -2273.205 3537.307 -73.205 -273.205 100
    room 366.025 1366.025 A
    """
  expect_schedule("", input, 0, """
    Floor: G
    Room   At (mm)              Net m²  Gross m²  Voids m²
    A      (366.025, 1366.025)   19.11     24.75      0.00
    Total                        19.11     24.75      0.00
    Outline 24.75 m² = 24.75 gross + 0.00 voids
    """)
}

test "a 100 mm cavity that branches between two rooms is wall" with scenarios {
  input = """
    floor G
    wall 0 0 4000 0 100
    wall 4000 0 4000 3900 100
    wall 4000 3900 0 3900 100
    wall 0 3900 0 0 100
    wall 4200 0 7200 0 100
    wall 7200 0 7200 3900 100
    wall 7200 3900 4200 3900 100
    wall 4200 3900 4200 0 100
    wall -200 -200 7400 -200 100
    wall 7400 -200 7400 4100 100
    wall 7400 4100 -200 4100 100
    wall -200 4100 -200 -200 100
    room 1000 1000 A
    room 6000 1000 B
    """
  expect_schedule("", input, 0, """
    Floor: G
    Room   At (mm)       Net m²  Gross m²  Voids m²
    A      (1000, 1000)   14.82     19.14      0.00
    B      (6000, 1000)   11.02     14.74      0.00
    Total                 25.84     33.88      0.00
    Outline 33.88 m² = 33.88 gross + 0.00 voids
    """)
}

test "a cavity is up to 105 mm wide" with scenarios {
  input = """
    floor 105
    wall 0 0 5000 0 100
    wall 5000 0 5000 4000 100
    wall 5000 4000 0 4000 100
    wall 0 4000 0 0 100
    wall -205 -205 5205 -205 100
    wall 5205 -205 5205 4205 100
    wall 5205 4205 -205 4205 100
    wall -205 4205 -205 -205 100
    room 1000 1000 A
    floor 106
    wall 0 0 5000 0 100
    wall 5000 0 5000 4000 100
    wall 5000 4000 0 4000 100
    wall 0 4000 0 0 100
    wall -206 -206 5206 -206 100
    wall 5206 -206 5206 4206 100
    wall 5206 4206 -206 4206 100
    wall -206 4206 -206 -206 100
    room 1000 1000 A
    """
  expect_schedule("", input, 0, """
    Floor: 105
    Room   At (mm)       Net m²  Gross m²  Voids m²
    A      (1000, 1000)   19.11     24.85      0.00
    Total                 19.11     24.85      0.00
    Outline 24.85 m² = 24.85 gross + 0.00 voids

    Floor: 106
    Room               At (mm)       Net m²  Gross m²  Voids m²
    A                  (1000, 1000)   19.11     20.00      0.00
    (unlabeled space)  (-156, -156)    2.00      4.87      0.00
    Total                             21.11     24.87      0.00
    Outline 24.87 m² = 24.87 gross + 0.00 voids

    All floors: 40.22 m² net, 49.72 m² gross, 0.00 m² voids
    """)
}

test "tight rounded corners have just their mitred walls" with scenarios {
  input = """
    floor Round
    wall 4800 0 4852 7 400
    wall 4852 7 4900 27 400
    wall 4900 27 4941 59 400
    wall 4941 59 4973 100 400
    wall 4973 100 4993 148 400
    wall 4993 148 5000 200 400
    wall 5000 200 5000 3800 400
    wall 5000 3800 4993 3852 400
    wall 4993 3852 4973 3900 400
    wall 4973 3900 4941 3941 400
    wall 4941 3941 4900 3973 400
    wall 4900 3973 4852 3993 400
    wall 4852 3993 4800 4000 400
    wall 4800 4000 200 4000 400
    wall 200 4000 148 3993 400
    wall 148 3993 100 3973 400
    wall 100 3973 59 3941 400
    wall 59 3941 27 3900 400
    wall 27 3900 7 3852 400
    wall 7 3852 0 3800 400
    wall 0 3800 0 200 400
    wall 0 200 7 148 400
    wall 7 148 27 100 400
    wall 27 100 59 59 400
    wall 59 59 100 27 400
    wall 100 27 148 7 400
    wall 148 7 200 0 400
    wall 200 0 4800 0 400
    room 1000 1000 A
    floor L
    wall 0 0 5030 0 400
    wall 5030 0 5030 2000 400
    wall 5030 2000 3200 2000 400
    wall 3200 2000 3123 2015 400
    wall 3123 2015 3059 2059 400
    wall 3059 2059 3015 2123 400
    wall 3015 2123 3000 2200 400
    wall 3000 2200 3000 4000 400
    wall 3000 4000 0 4000 400
    wall 0 4000 0 0 400
    room 1000 1000 A
    """
  expect_schedule("", input, 0, """
    Floor: Round
    Room   At (mm)       Net m²  Gross m²  Voids m²
    A      (1000, 1000)   16.56     23.62      0.00
    Total                 16.56     23.62      0.00
    Outline 23.62 m² = 23.62 gross + 0.00 voids

    Floor: L
    Room   At (mm)       Net m²  Gross m²  Voids m²
    A      (1000, 1000)   12.64     19.83      0.00
    Total                 12.64     19.83      0.00
    Outline 19.83 m² = 19.83 gross + 0.00 voids

    All floors: 29.20 m² net, 43.45 m² gross, 0.00 m² voids
    """)
}

test "a lined wall keeps its corner when the building is turned" with scenarios {
  input = """
    floor G
    wall 0 0 4924 868 400
    wall 4924 868 4229 4807 400
    wall 4229 4807 -695 3939 400
    wall 0 0 -660 3742 400
    wall 246 43 -414 3786 100
    room 1622 2317 A
    """
  expect_schedule("", input, 0, """
    Floor: G
    Room   At (mm)       Net m²  Gross m²  Voids m²
    A      (1622, 2317)   16.20     23.76      0.00
    Total                 16.20     23.76      0.00
    Outline 23.76 m² = 23.76 gross + 0.00 voids
    """)
}

test "a cavity wall around a terrace is a garden wall, however long" with scenarios {
  input = """
    floor Long
    wall 0 0 15000 0 100
    wall 15000 0 15000 4000 100
    wall 15000 4000 0 4000 100
    wall 0 4000 0 0 100
    wall -150 -150 15150 -150 100
    wall 15150 -150 15150 4150 100
    wall 15150 4150 -150 4150 100
    wall -150 4150 -150 -150 100
    wall 5000 0 5000 4000 100
    room 1000 1000 Flat
    outside 7000 2000
    floor Short
    wall 0 0 13000 0 100
    wall 13000 0 13000 4000 100
    wall 13000 4000 0 4000 100
    wall 0 4000 0 0 100
    wall -150 -150 13150 -150 100
    wall 13150 -150 13150 4150 100
    wall 13150 4150 -150 4150 100
    wall -150 4150 -150 -150 100
    wall 5000 0 5000 4000 100
    room 1000 1000 Flat
    outside 7000 2000
    """
  expect_schedule("", input, 0, """
    Floor: Long
    Room   At (mm)       Net m²  Gross m²  Voids m²
    Flat   (1000, 1000)   19.11     23.10      0.00
    Total                 19.11     23.10      0.00
    Outline 23.10 m² = 23.10 gross + 0.00 voids
    Outside at (7000, 2000)

    Floor: Short
    Room   At (mm)       Net m²  Gross m²  Voids m²
    Flat   (1000, 1000)   19.11     23.10      0.00
    Total                 19.11     23.10      0.00
    Outline 23.10 m² = 23.10 gross + 0.00 voids
    Outside at (7000, 2000)

    All floors: 38.22 m² net, 46.20 m² gross, 0.00 m² voids
    """)
}

test "a cavity wall that runs on from a corner is a garden wall" with scenarios {
  input = """
    floor G
    wall 0 0 5000 0 100
    wall 5000 0 5000 4000 100
    wall 5000 4000 0 4000 100
    wall 0 4000 0 0 100
    wall 5150 0 5150 4150 100
    wall 5150 4150 -150 4150 100
    wall -150 4150 -150 -150 100
    wall -150 -150 12000 -150 100
    wall 12000 -150 12000 0 100
    wall 12000 0 5000 0 100
    room 1000 1000 A
    """
  expect_schedule("", input, 0, """
    Floor: G
    Room   At (mm)       Net m²  Gross m²  Voids m²
    A      (1000, 1000)   19.11     23.76      0.00
    Total                 19.11     23.76      0.00
    Outline 23.76 m² = 23.76 gross + 0.00 voids
    """)
}

test "a label in a wall and an open room are flagged, and the other spaces are measured"
    with scenarios {
  input = """
    floor G
    wall 0 0 9000 0 200
    wall 0 4000 9000 4000 200
    wall 0 0 0 4000 200
    wall 3000 0 3000 4000 100
    wall 6000 0 6000 4000 100
    wall 7000 1000 7000 1000 100
    room 1000 1000 Bedroom
    room 3020 2000 Hall
    room 8000 2000 Store
    """
  expect_schedule("", input, 1, """
    Floor: G
    Room               At (mm)       Net m²  Gross m²  Voids m²
    Bedroom            (1000, 1000)   10.83     13.02      0.00
    Hall               (3020, 2000)       -         -         -  NOT MEASURED: the label is inside a wall
    Store              (8000, 2000)       -         -         -  NOT ENCLOSED: open to the outside
    (unlabeled space)  (3050, 100)    11.02     12.81      0.00
    Total                             21.85     25.83      0.00
    Outline 25.83 m² = 25.83 gross + 0.00 voids
    Any wall beside a room that's open to the outside is counted as an outside wall
    Ignored a wall of no length at (7000, 1000)
    """)
}

test "a floor that's named again keeps its place, and its voids may overlap or cross a wall"
    with scenarios {
  input = """
    floor Upper
    wall 0 0 8000 0 200
    wall 8000 0 8000 5000 200
    wall 8000 5000 0 5000 200
    wall 0 5000 0 0 200
    wall 4000 0 4000 5000 200
    floor Lower
    wall 0 0 6000 0 215
    wall 6000 0 6000 3000 215
    wall 6000 3000 0 3000 215
    wall 0 3000 0 0 215
    wall 2000 0 2000 3000 100
    wall 4000 0 4000 3000 100
    room 5000 1000 Store
    room 1000 1000 Store
    room 3000 1000 Plant
    floor Upper
    room 500 500 Landing
    room 5000 500 Study
    void 1000 1000 2000 3000
    void 1500 2000 2500 3000
    void 3500 4000 5000 4500
    void 6000 1000 7000 1000 6000 2000
    """
  expect_schedule("", input, 0, """
    Floor: Upper
    Room     At (mm)      Net m²  Gross m²  Voids m²
    Landing  (500, 500)    15.54     18.57      2.75
    Study    (5000, 500)   17.29     20.32      1.00
    Total                  32.83     38.89      3.75
    Outline 42.64 m² = 38.89 gross + 3.75 voids

    Floor: Lower
    Room   At (mm)       Net m²  Gross m²  Voids m²
    Plant  (3000, 1000)    5.29      6.43      0.00
    Store  (1000, 1000)    5.13      6.78      0.00
    Store  (5000, 1000)    5.13      6.78      0.00
    Total                 15.55     19.99      0.00
    Outline 19.98 m² = 19.99 gross + 0.00 voids - 0.01 rounding

    All floors: 48.38 m² net, 58.88 m² gross, 3.75 m² voids
    """)
}

test "a window in two leaves has to be marked in both, or the outer leaf isn't counted"
    with scenarios {
  input = """
    floor Each
    wall 0 0 1000 0 100
    wall 2000 0 5000 0 100
    wall 5000 0 5000 4000 100
    wall 5000 4000 0 4000 100
    wall 0 4000 0 0 100
    wall -150 -150 1000 -150 100
    wall 2000 -150 5150 -150 100
    wall 5150 -150 5150 4150 100
    wall 5150 4150 -150 4150 100
    wall -150 4150 -150 -150 100
    room 1000 1000 A
    opening 1000 0 2000 0
    opening 1000 -150 2000 -150
    floor Whole
    wall 0 0 1000 0 100
    wall 2000 0 5000 0 100
    wall 5000 0 5000 4000 100
    wall 5000 4000 0 4000 100
    wall 0 4000 0 0 100
    wall -150 -150 1000 -150 100
    wall 2000 -150 5150 -150 100
    wall 5150 -150 5150 4150 100
    wall 5150 4150 -150 4150 100
    wall -150 4150 -150 -150 100
    room 1000 1000 A
    opening 1000 -75 2000 -75 250
    floor Inner
    wall 0 0 1000 0 100
    wall 2000 0 5000 0 100
    wall 5000 0 5000 4000 100
    wall 5000 4000 0 4000 100
    wall 0 4000 0 0 100
    wall -150 -150 1000 -150 100
    wall 2000 -150 5150 -150 100
    wall 5150 -150 5150 4150 100
    wall 5150 4150 -150 4150 100
    wall -150 4150 -150 -150 100
    room 1000 1000 A
    opening 1000 0 2000 0
    """
  expect_schedule("--loose-ends", input, 0, """
    Floor: Each
    Room   At (mm)       Net m²  Gross m²  Voids m²
    A      (1000, 1000)   19.11     23.76      0.00
    Total                 19.11     23.76      0.00
    Outline 23.76 m² = 23.76 gross + 0.00 voids
    Opening of 1000 mm at (1500, -150), 100 mm thick
    Opening of 1000 mm at (1500, 0), 100 mm thick

    Floor: Whole
    Room   At (mm)       Net m²  Gross m²  Voids m²
    A      (1000, 1000)   19.11     23.76      0.00
    Total                 19.11     23.76      0.00
    Outline 23.76 m² = 23.76 gross + 0.00 voids
    Opening of 1000 mm at (1500, -75), 250 mm thick

    Floor: Inner
    Room   At (mm)       Net m²  Gross m²  Voids m²
    A      (1000, 1000)   19.11     20.91      0.00
    Total                 19.11     20.91      0.00
    Outline 20.91 m² = 20.91 gross + 0.00 voids
    Opening of 1000 mm at (1500, 0), 100 mm thick
    Loose end at (1000, -150)
    Loose end at (2000, -150)

    All floors: 57.33 m² net, 68.43 m² gross, 0.00 m² voids
    """)
}

test "a garden wall whose cavity is open at its far end costs the building its outer leaf"
    with scenarios {
  input = """
    floor G
    wall 0 0 5000 0 100
    wall 5000 0 5000 4000 100
    wall 5000 4000 0 4000 100
    wall 0 4000 0 0 100
    wall 5150 0 5150 4150 100
    wall 5150 4150 -150 4150 100
    wall -150 4150 -150 -150 100
    wall -150 -150 12000 -150 100
    wall 12000 0 5000 0 100
    room 1000 1000 A
    """
  expect_schedule("--loose-ends", input, 0, """
    Floor: G
    Room   At (mm)       Net m²  Gross m²  Voids m²
    A      (1000, 1000)   19.11     20.91      0.00
    Total                 19.11     20.91      0.00
    Outline 20.91 m² = 20.91 gross + 0.00 voids
    Loose end at (12000, -150)
    Loose end at (12000, 0)
    """)
}

test "a divider and a void are measured beside a cavity wall that runs on around a terrace"
    with scenarios {
  input = """
    floor G
    wall 0 0 15000 0 100
    wall 15000 0 15000 4000 100
    wall 15000 4000 0 4000 100
    wall 0 4000 0 0 100
    wall -150 -150 15150 -150 100
    wall 15150 -150 15150 4150 100
    wall 15150 4150 -150 4150 100
    wall -150 4150 -150 -150 100
    wall 5000 0 5000 4000 100
    divider 2050 0 2050 4000
    void 4050 -900 9000 1050
    room 1000 2000 Kitchen
    room 3000 2000 Living room
    outside 7000 2000
    """
  expect_schedule("", input, 0, """
    Floor: G
    Room         At (mm)       Net m²  Gross m²  Voids m²
    Kitchen      (1000, 2000)    7.80      9.90      0.00
    Living room  (3000, 2000)   10.41     11.95      1.25
    Total                       18.21     21.85      1.25
    Outline 23.10 m² = 21.85 gross + 1.25 voids
    Ignored 8.40 m² of the void at (4050, -900), which is outside the outline
    Outside at (7000, 2000)
    """)
}

test "a thin space is a cavity unless it has a label" with scenarios {
  input = """
    floor Bare
    wall 0 0 4000 0 200
    wall 4000 0 4000 3000 200
    wall 4000 3000 0 3000 200
    wall 0 3000 0 0 200
    wall 900 0 900 3000 100
    wall 1100 0 1100 3000 100
    room 500 500 Store
    room 2000 500 Office
    floor Labeled
    wall 0 0 4000 0 200
    wall 4000 0 4000 3000 200
    wall 4000 3000 0 3000 200
    wall 0 3000 0 0 200
    wall 900 0 900 3000 100
    wall 1100 0 1100 3000 100
    room 500 500 Store
    room 2000 500 Office
    room 1000 1000 Duct
    """
  expect_schedule("", input, 0, """
    Floor: Bare
    Room    At (mm)      Net m²  Gross m²  Voids m²
    Office  (2000, 500)    7.70      9.92      0.00
    Store   (500, 500)     2.10      3.52      0.00
    Total                  9.80     13.44      0.00
    Outline 13.44 m² = 13.44 gross + 0.00 voids

    Floor: Labeled
    Room    At (mm)       Net m²  Gross m²  Voids m²
    Duct    (1000, 1000)    0.28      0.64      0.00
    Office  (2000, 500)     7.70      9.60      0.00
    Store   (500, 500)      2.10      3.20      0.00
    Total                  10.08     13.44      0.00
    Outline 13.44 m² = 13.44 gross + 0.00 voids

    All floors: 19.88 m² net, 26.88 m² gross, 0.00 m² voids
    """)
}

test "a garden wall leaves a sharp corner whole" with scenarios {
  input = """
    floor G
    wall 0 0 8000 0 200
    wall 8000 0 0 6000 200
    wall 0 6000 0 0 200
    wall 8000 0 12000 -1000 100
    room 1000 1000 Studio
    """
  expect_schedule("", input, 0, """
    Floor: G
    Room    At (mm)       Net m²  Gross m²  Voids m²
    Studio  (1000, 1000)   21.66     26.46      0.00
    Total                  21.66     26.46      0.00
    Outline 26.46 m² = 26.46 gross + 0.00 voids
    """)
}

test "a wall of no thickness is refused" with scenarios {
  input = """
    floor G
    wall 0 0 4000 0 200
    wall 4000 0 4000 3000 0
    """
  with_tool(() => {
    expect run_command("", input: input)
      == refusal("line 3: a wall has to be at least 0.001 mm thick")
  })
}
