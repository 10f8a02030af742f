// What the command asks about a line's dishes and quantities, and what the answers do.
import server/scenarios { CommandResult, run_command }
import ./command { with_tool }

test "plates that differ are asked about one at a time, and each gets its own answer"
    with scenarios {
  with_tool(() => {
    input = "3 bgr -on\n1\nr\nwd\n"
    result = run_command("diner.menu --ask", input: input)
    expect result.exit_code == 0 and result.stderr.contains("temperature")
    expect result.stdout == """
      == GRILL =======================
      A  2 x BURGER
           well done
           fries (from Fryer)
           NO onion
      B  1 x BURGER
           rare
           fries (from Fryer)
           NO onion

      == FRYER =======================
      A  2 x FRIES
           for burger (Grill)
      B  1 x FRIES
           for burger (Grill)

      Read back: Three burgers with no onion, two of them well done, another one rare.
      Order: 3 bgr -on (2 wd) (1 r)


      """
  })
}

test "a misspelled dish, and then subgroups with too many plates, are asked about in turn"
    with scenarios {
  with_tool(() => {
    input = "3 brg mr (3 +ch) (1 +bac)\n1\n1\n"
    result = run_command("diner.menu --ask", input: input)
    expect result.exit_code == 0 and result.stderr.contains("subgroups")
    expect result.stdout == """
      == GRILL =======================
      A  3 x BURGER
           medium rare
           fries (from Fryer)
           ADD cheese
      B  1 x BURGER
           medium rare
           fries (from Fryer)
           ADD bacon

      == FRYER =======================
      A  3 x FRIES
           for burger (Grill)
      B  1 x FRIES
           for burger (Grill)

      Read back: Four burgers medium rare, three of them with cheese, another one with bacon.
      Order: 4 bgr mr (3 +ch) (1 +bac)


      """
  })
}

test "leaving out a stray sign keeps the number after it" with scenarios {
  with_tool(() => {
    input = "#12 - 3 bgr mr\n1\nbgr mr, add 2 cola\n1\n4 bgr mr (1 +ch + 2 !nut)\n1\n"
    result = run_command("diner.menu --ask", input: input)
    expect result.exit_code == 0
    expect result.stdout == """
      == GRILL / TABLE 12 ============
      A  3 x BURGER
           medium rare
           fries (from Fryer)

      == FRYER / TABLE 12 ============
      A  3 x FRIES
           for burger (Grill)

      Read back: Three burgers medium rare.
      Order: #12 3 bgr mr

      == GRILL =======================
      A  1 x BURGER
           medium rare
           fries (from Fryer)

      == FRYER =======================
      A  1 x FRIES
           for burger (Grill)

      == BAR =========================
      B  2 x COLA

      Read back: One burger medium rare and two colas.
      Order: 1 bgr mr, 2 cola

      == GRILL =======================
      A  2 x BURGER
           *** ALLERGY: NUTS ***
           medium rare
           fries (from Fryer)
      B  1 x BURGER
           medium rare
           fries (from Fryer)
      C  1 x BURGER
           medium rare
           fries (from Fryer)
           ADD cheese

      == FRYER =======================
      A  2 x FRIES
           *** ALLERGY: NUTS ***
           for burger (Grill)
      B  1 x FRIES
           for burger (Grill)
      C  1 x FRIES
           for burger (Grill)

      Read back: Four burgers medium rare, two of them (allergy to nuts), another one with cheese.
      Order: 4 bgr mr (2 !nut) (1 +ch)


      """
  })
}

test "a code that's both a dish and a side is whichever the server says" with scenarios {
  with_tool(() => {
    input = "bgr mr sal\n1\nbgr mr sal\n2\nranch\n"
    result = run_command("diner.menu --ask", input: input)
    expect result.exit_code == 0 and result.stderr.contains("dressing")
    expect result.stdout == """
      == GRILL =======================
      A  1 x BURGER
           medium rare
           SUB salad for fries (from Pantry)
           salad: vinaigrette

      == PANTRY ======================
      A  1 x SALAD
           salad: vinaigrette
           for burger (Grill)

      Read back: One burger medium rare with salad instead of fries.
      Order: 1 bgr mr sub sal

      == GRILL =======================
      A  1 x BURGER
           medium rare
           fries (from Fryer)

      == FRYER =======================
      A  1 x FRIES
           for burger (Grill)

      == PANTRY ======================
      B  1 x HOUSE SALAD
           ranch

      Read back: One burger medium rare and one house salad with ranch.
      Order: 1 bgr mr, 1 sal ranch


      """
  })
}

test "an answer about a side doesn't turn a dish into its topping" with scenarios {
  with_tool(() => {
    input = "stk mr chili +on\nbp\nbut\nbgr mr chili, sub bp\n1\nbut\n"
    result = run_command("chili.menu --ask", input: input)
    expect result.exit_code == 0 and result.stderr.contains("topping")
    expect result.stdout == """
      == GRILL =======================
      A  1 x STEAK
           medium rare
           baked potato (from Fryer)
           baked potato: butter

      == FRYER =======================
      A  1 x BAKED POTATO
           baked potato: butter
           for steak (Grill)

      == PANTRY ======================
      B  1 x BOWL OF CHILI
           ADD onion

      Read back: One steak medium rare with baked potato (butter) and one bowl of chili with onion.
      Order: 1 stk mr bp [but], 1 chili +on

      == GRILL =======================
      A  1 x BURGER
           medium rare
           SUB baked potato for fries (from Fryer)
           baked potato: butter

      == FRYER =======================
      A  1 x BAKED POTATO
           baked potato: butter
           for burger (Grill)

      == PANTRY ======================
      B  1 x BOWL OF CHILI

      Read back: One burger medium rare with baked potato (butter) instead of fries and one bowl of chili.
      Order: 1 bgr mr sub bp [but], 1 chili


      """
  })
}

test "an unknown dish's modifier can't be passed to another dish" with scenarios {
  with_tool(() => {
    result = run_command("cafe.menu --ask 'bgr mr pizza +mush'", input: "1\n")
    expect (result.exit_code, result.stdout) == (1, "")
    expect result.stderr.contains("pizza") and result.stderr.contains("retype")
  })
}

test "a word of a dish's name suggests the dish, and not only the side" with scenarios {
  with_tool(() => {
    result = run_command("cafe.menu 'cola, fries'")
    expect (result.exit_code, result.stdout) == (1, "") and result.stderr.contains("basket")
  })
}
