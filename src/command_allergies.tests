// What the command does about allergies: their names, whose they are, and modifiers that move.
import server/scenarios { CommandResult, run_command }
import ./command { with_tool }

test "an allergy isn't narrowed to the name of an ingredient" with scenarios {
  with_tool(() => {
    expect run_command("cafe.menu 'bgr mr !on !egg'") == CommandResult {
      stdout: """
        == GRILL =======================
        A  1 x BURGER
             *** ALLERGY: EGG ***
             *** ALLERGY: ONION ***
             medium rare
             fries (from Fryer)

        == FRYER =======================
        A  1 x FRIES
             *** ALLERGY: EGG ***
             *** ALLERGY: ONION ***
             for burger (Grill)

        Read back: One burger medium rare (allergy to egg and onion).
        Order: 1 bgr mr !egg !on


        """,
    }

    expect run_command("cafe.menu 'bgr mr !\"pea\" !\"fried egg\"'") == CommandResult {
      stdout: """
        == GRILL =======================
        A  1 x BURGER
             *** ALLERGY: FRIED EGG ***
             *** ALLERGY: PEA ***
             medium rare
             fries (from Fryer)

        == FRYER =======================
        A  1 x FRIES
             *** ALLERGY: FRIED EGG ***
             *** ALLERGY: PEA ***
             for burger (Grill)

        Read back: One burger medium rare (allergy to fried egg and pea).
        Order: 1 bgr mr !"fried egg" !"pea"


        """,
    }
  })
}

test "a word after an allergy is a part of it, or a further one" with scenarios {
  with_tool(() => {
    result = run_command("cafe.menu --ask", input: "bgr mr !sea bass\n1\nbgr mr !nut kiwi\n2\n")
    expect result.exit_code == 0
    expect result.stdout == """
      == GRILL =======================
      A  1 x BURGER
           *** ALLERGY: SEA BASS ***
           medium rare
           fries (from Fryer)

      == FRYER =======================
      A  1 x FRIES
           *** ALLERGY: SEA BASS ***
           for burger (Grill)

      Read back: One burger medium rare (allergy to sea bass).
      Order: 1 bgr mr !"sea bass"

      == GRILL =======================
      A  1 x BURGER
           *** ALLERGY: KIWI ***
           *** ALLERGY: NUTS ***
           medium rare
           fries (from Fryer)

      == FRYER =======================
      A  1 x FRIES
           *** ALLERGY: KIWI ***
           *** ALLERGY: NUTS ***
           for burger (Grill)

      Read back: One burger medium rare (allergy to kiwi and nuts).
      Order: 1 bgr mr !kiwi !nut


      """
  })
}

test "a word that's joined to an allergy isn't taken for a modifier" with scenarios {
  line = each("bgr mr !nut+mush", "bgr mr !green-on")
  with_tool(() => {
    result = run_command("diner.menu", input: line)
    expect (result.exit_code, result.stdout) == (1, "")
  })
}

test "a word after an allergy and a sign or a comma is a part of it, or a further one"
    with scenarios {
  with_tool(() => {
    input = "bgr mr !nut+mush\n2\nbgr mr !egg-mayo\n1\ncola, bgr mr !nut, kiwi\n2\n2 bgr mr (1 !nut, kiwi)\n2\n"
    result = run_command("diner.menu --ask", input: input)
    expect result.exit_code == 0
    expect result.stdout == """
      == GRILL =======================
      A  1 x BURGER
           *** ALLERGY: MUSHROOMS ***
           *** ALLERGY: NUTS ***
           medium rare
           fries (from Fryer)

      == FRYER =======================
      A  1 x FRIES
           *** ALLERGY: MUSHROOMS ***
           *** ALLERGY: NUTS ***
           for burger (Grill)

      Read back: One burger medium rare (allergy to mushrooms and nuts).
      Order: 1 bgr mr !mush !nut

      == GRILL =======================
      A  1 x BURGER
           *** ALLERGY: EGG MAYO ***
           medium rare
           fries (from Fryer)

      == FRYER =======================
      A  1 x FRIES
           *** ALLERGY: EGG MAYO ***
           for burger (Grill)

      Read back: One burger medium rare (allergy to egg mayo).
      Order: 1 bgr mr !"egg mayo"

      == GRILL =======================
      A  1 x BURGER
           *** ALLERGY: KIWI ***
           *** ALLERGY: NUTS ***
           medium rare
           fries (from Fryer)

      == FRYER =======================
      A  1 x FRIES
           *** ALLERGY: KIWI ***
           *** ALLERGY: NUTS ***
           for burger (Grill)

      == BAR =========================
      B  1 x COLA

      Read back: One burger medium rare (allergy to kiwi and nuts); and one cola.
      Order: 1 bgr mr !kiwi !nut, 1 cola

      == GRILL =======================
      A  1 x BURGER
           medium rare
           fries (from Fryer)
      B  1 x BURGER
           *** ALLERGY: KIWI ***
           *** ALLERGY: NUTS ***
           medium rare
           fries (from Fryer)

      == FRYER =======================
      A  1 x FRIES
           for burger (Grill)
      B  1 x FRIES
           *** ALLERGY: KIWI ***
           *** ALLERGY: NUTS ***
           for burger (Grill)

      Read back: Two burgers medium rare, one of them (allergy to kiwi and nuts).
      Order: 2 bgr mr (1 !kiwi !nut)


      """
  })
}

test "a number that's joined to an allergy is a part of it, or else a quantity" with scenarios {
  with_tool(() => {
    input = "cola !red-40\n1\ncae !nut+2 cola\n1\ncae !nut-2 cola\n3\n"
    result = run_command("diner.menu --ask", input: input)
    expect result.exit_code == 0
    expect result.stdout == """
      == BAR =========================
      A  1 x COLA
           *** ALLERGY: RED 40 ***

      Read back: One cola (allergy to red 40).
      Order: 1 cola !"red 40"

      == PANTRY ======================
      A  1 x CAESAR SALAD
           *** ALLERGY: NUTS ***

      == BAR =========================
      B  2 x COLA

      Read back: One Caesar salad (allergy to nuts) and two colas.
      Order: 1 cae !nut, 2 cola

      == PANTRY ======================
      A  1 x CAESAR SALAD
           *** ALLERGY: NUTS ***

      == BAR =========================
      B  2 x COLA

      Read back: One Caesar salad (allergy to nuts) and two colas.
      Order: 1 cae !nut, 2 cola


      """
  })
}

test "each of two doubtful allergies is asked about" with scenarios {
  with_tool(() => {
    result = run_command("--ask diner.menu 'bgr mr cola !nut !gf'", input: "2\n3\n")
    expect result.stderr.contains("Which plates does the allergy to gluten apply to?")
    expect result.stdout.contains("Order: 1 bgr mr !gf, 1 cola !gf !nut\n")
  })
}

test "an allergy on one of the drinks is asked about, since that guest may have food too"
    with scenarios {
  with_tool(() => {
    unasked = run_command("cafe.menu '2 bgr mr 2 cola (1 !nut)'")
    expect (unasked.exit_code, unasked.stdout) == (1, "") and unasked.stderr.contains("allergy")

    input = "2 bgr mr 2 cola (1 !nut)\n1\n2 bgr mr 2 cola (1 !nut)\n2\n"
    result = run_command("cafe.menu --ask", input: input)
    expect result.exit_code == 0
    expect result.stdout == """
      == GRILL =======================
      A  2 x BURGER
           medium rare
           fries (from Fryer)

      == FRYER =======================
      A  2 x FRIES
           for burger (Grill)

      == BAR =========================
      B  1 x COLA
      C  1 x COLA
           *** ALLERGY: NUTS ***

      Read back: Two burgers medium rare; and two colas, one of them (allergy to nuts).
      Order: 2 bgr mr, 2 cola (1 !nut)

      == GRILL =======================
      A  2 x BURGER
           *** ALLERGY: NUTS ***
           medium rare
           fries (from Fryer)

      == FRYER =======================
      A  2 x FRIES
           *** ALLERGY: NUTS ***
           for burger (Grill)

      == BAR =========================
      B  1 x COLA
      C  1 x COLA
           *** ALLERGY: NUTS ***

      Read back: Two burgers medium rare (allergy to nuts); and two colas, one of them (allergy to nuts).
      Order: 2 bgr mr !nut, 2 cola (1 !nut)


      """
  })
}

test "an allergy on a drink isn't asked about if some of the food has it, or a comma parts them"
    with scenarios {
  with_tool(() => {
    expect run_command("cafe.menu '2 bgr mr, 2 cola (1 !nut)'").exit_code == 0
    expect run_command("cafe.menu '2 bgr mr (1 !nut) 2 cola (1 !nut)'") == CommandResult {
      stdout: """
        == GRILL =======================
        A  1 x BURGER
             medium rare
             fries (from Fryer)
        B  1 x BURGER
             *** ALLERGY: NUTS ***
             medium rare
             fries (from Fryer)

        == FRYER =======================
        A  1 x FRIES
             for burger (Grill)
        B  1 x FRIES
             *** ALLERGY: NUTS ***
             for burger (Grill)

        == BAR =========================
        C  1 x COLA
        D  1 x COLA
             *** ALLERGY: NUTS ***

        Read back: Two burgers medium rare, one of them (allergy to nuts); and two colas, one of them (allergy to nuts).
        Order: 2 bgr mr (1 !nut), 2 cola (1 !nut)


        """,
    }
  })
}

test "an answer about an allergy doesn't get in a modifier's way, or last into the next order"
    with scenarios {
  with_tool(() => {
    line = "2 bgr 2 cola (1 !nut) mr"
    result = run_command("--ask diner.menu", input: "{line}\n1\n{line}\n2\n")
    expect result.exit_code == 0
    expect result.stdout.lines().filter(row => row.starts_with("Order: "))
      == ["Order: 2 bgr mr, 2 cola (1 !nut)", "Order: 2 bgr mr !nut, 2 cola (1 !nut)"]
  })
}

test "a modifier doesn't move away from an allergy unasked" with scenarios {
  line = each(
    "cola sub sal !nut bgr mr",
    "cola sub sal [ranch] !nut bgr mr",
    "cola sub rings !nut bgr mr",
    "cola !nut sub rings bgr mr",
    "cola -on !on bgr mr",
  )
  with_tool(() => {
    result = run_command("diner.menu", input: line)
    expect (result.exit_code, result.stdout) == (1, "")
  })
}

test "if the server says that a modifier moves, its new dish gets the allergy too" with scenarios {
  with_tool(() => {
    input = "cola sub sal !nut bgr mr\n1\nbgr mr, cola sub rings !gf\n1\n"
    result = run_command("diner.menu --ask", input: input)
    expect result.exit_code == 0
    expect result.stdout == """
      == GRILL =======================
      A  1 x BURGER
           *** ALLERGY: NUTS ***
           medium rare
           SUB salad for fries (from Pantry)
           salad: vinaigrette

      == PANTRY ======================
      A  1 x SALAD
           *** ALLERGY: NUTS ***
           salad: vinaigrette
           for burger (Grill)

      == BAR =========================
      B  1 x COLA
           *** ALLERGY: NUTS ***

      Read back: One burger medium rare with salad instead of fries (allergy to nuts) and one cola (allergy to nuts).
      Order: 1 bgr mr sub sal !nut, 1 cola !nut

      == GRILL =======================
      A  1 x BURGER
           *** ALLERGY: GLUTEN ***
           medium rare
           SUB onion rings for fries (from Fryer)

      == FRYER =======================
      A  1 x ONION RINGS
           *** ALLERGY: GLUTEN ***
           for burger (Grill)

      == BAR =========================
      B  1 x COLA
           *** ALLERGY: GLUTEN ***

      Read back: One burger medium rare with onion rings instead of fries (allergy to gluten) and one cola (allergy to gluten).
      Order: 1 bgr mr sub rings !gf, 1 cola !gf


      """
  })
}

test "an allergy goes along with a modifier, and not to the dish that it passes" with scenarios {
  with_tool(() => {
    input = "cola -on !nut cae bgr mr\n1\n"
    result = run_command("diner.menu --ask", input: input)
    expect result.exit_code == 0 and result.stderr.contains("along")
    expect result.stdout == """
      == GRILL =======================
      A  1 x BURGER
           *** ALLERGY: NUTS ***
           medium rare
           fries (from Fryer)
           NO onion

      == FRYER =======================
      A  1 x FRIES
           *** ALLERGY: NUTS ***
           for burger (Grill)

      == PANTRY ======================
      B  1 x CAESAR SALAD

      == BAR =========================
      C  1 x COLA
           *** ALLERGY: NUTS ***

      Read back: One burger medium rare with no onion (allergy to nuts), one Caesar salad and one cola (allergy to nuts).
      Order: 1 bgr mr -on !nut, 1 cae, 1 cola !nut


      """
  })
}

test "a move to an earlier dish asks only whose the allergy is" with scenarios {
  with_tool(() => {
    input = "bgr mr cola -on !nut\n2\nbgr mr cola -on !nut\n3\n"
    result = run_command("diner.menu --ask", input: input)
    expect result.exit_code == 0
    expect result.stdout == """
      == GRILL =======================
      A  1 x BURGER
           medium rare
           fries (from Fryer)
           NO onion

      == FRYER =======================
      A  1 x FRIES
           for burger (Grill)

      == BAR =========================
      B  1 x COLA
           *** ALLERGY: NUTS ***

      Note: "-on" went to the burger.
      Read back: One burger medium rare with no onion and one cola (allergy to nuts).
      Order: 1 bgr mr -on, 1 cola !nut

      == GRILL =======================
      A  1 x BURGER
           *** ALLERGY: NUTS ***
           medium rare
           fries (from Fryer)
           NO onion

      == FRYER =======================
      A  1 x FRIES
           *** ALLERGY: NUTS ***
           for burger (Grill)

      == BAR =========================
      B  1 x COLA
           *** ALLERGY: NUTS ***

      Note: "-on" went to the burger.
      Read back: One burger medium rare with no onion (allergy to nuts) and one cola (allergy to nuts).
      Order: 1 bgr mr -on !nut, 1 cola !nut


      """
  })
}
