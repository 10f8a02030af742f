// What the command does about sides: their modifiers and choices, and sides that move.
import server/scenarios { CommandResult, run_command }
import ./command { with_tool }

test "a side's brackets in a subgroup reach three stations" with scenarios {
  with_tool(() => {
    result = run_command("tavern.menu '3 bgr mr -on (1 +ch sub sal [ranch -tom +bac] !nut)'")
    expect result.exit_code == 0
    expect result.stdout == """
      == GRILL =======================
      A  2 x BURGER
           medium rare
           fries (from Fryer)
           NO onion
      B  1 x BURGER
           *** ALLERGY: NUTS ***
           medium rare
           SUB salad for fries (from Pantry)
           salad: ranch
           salad: NO tomato
           salad: ADD bacon (from Fryer)
           NO onion
           ADD cheese

      == FRYER =======================
      A  2 x FRIES
           for burger (Grill)
      B  1 x BACON FOR SALAD
           *** ALLERGY: NUTS ***
           for burger (Grill)

      == PANTRY ======================
      B  1 x SALAD
           *** ALLERGY: NUTS ***
           salad: ranch
           salad: NO tomato
           salad: ADD bacon (from Fryer)
           for burger (Grill)

      Read back: Three burgers medium rare with no onion, one of them with cheese and salad (with ranch, bacon and no tomato) instead of fries (allergy to nuts).
      Order: 3 bgr mr -on (1 +ch sub sal [ranch -tom +bac] !nut)


      """
  })
}

test "a modifier that could be for either goes to the dish, the side or both, as the server says"
    with scenarios {
  with_tool(() => {
    result = run_command(
      "tavern.menu --ask",
      input: "bgr mr sub sal ranch -tom\n1\nbgr mr sub sal ranch -tom\n2\nbgr mr sub sal ranch -tom\n3\n",
    )
    expect result.exit_code == 0
    expect result.stdout == """
      == GRILL =======================
      A  1 x BURGER
           medium rare
           SUB salad for fries (from Pantry)
           salad: ranch
           NO tomato

      == PANTRY ======================
      A  1 x SALAD
           salad: ranch
           for burger (Grill)

      Read back: One burger medium rare with salad (with ranch) instead of fries and no tomato.
      Order: 1 bgr mr -tom sub sal [ranch]

      == GRILL =======================
      A  1 x BURGER
           medium rare
           SUB salad for fries (from Pantry)
           salad: ranch
           salad: NO tomato

      == PANTRY ======================
      A  1 x SALAD
           salad: ranch
           salad: NO tomato
           for burger (Grill)

      Read back: One burger medium rare with salad (with ranch and no tomato) instead of fries.
      Order: 1 bgr mr sub sal [ranch -tom]

      == GRILL =======================
      A  1 x BURGER
           medium rare
           SUB salad for fries (from Pantry)
           salad: ranch
           salad: NO tomato
           NO tomato

      == PANTRY ======================
      A  1 x SALAD
           salad: ranch
           salad: NO tomato
           for burger (Grill)

      Read back: One burger medium rare with salad (with ranch and no tomato) instead of fries and no tomato.
      Order: 1 bgr mr -tom sub sal [ranch -tom]


      """
  })
}

test "a side's missing choice is asked for" with scenarios {
  with_tool(() => {
    result = run_command("tavern.menu --ask 'bgr mr -tom sub sal -crou +ch'", input: "vin\n")
    expect result.exit_code == 0 and result.stderr.contains("dressing")
    expect result.stdout == """
      == GRILL =======================
      A  1 x BURGER
           medium rare
           SUB salad for fries (from Pantry)
           salad: vinaigrette
           salad: NO croutons
           NO tomato
           ADD cheese

      == PANTRY ======================
      A  1 x SALAD
           salad: vinaigrette
           salad: NO croutons
           for burger (Grill)

      Read back: One burger medium rare with cheese, salad (with vinaigrette and no croutons) instead of fries and no tomato.
      Order: 1 bgr mr -tom +ch sub sal [vin -crou]


      """
  })
}

test "a modifier that only the standard side allows goes there, with a note" with scenarios {
  with_tool(() => {
    result = run_command("tavern.menu 'bgr mr +ch +gravy'")
    expect result.exit_code == 0
    expect result.stdout == """
      == GRILL =======================
      A  1 x BURGER
           medium rare
           fries (from Fryer)
           fries: ADD gravy
           ADD cheese

      == FRYER =======================
      A  1 x FRIES
           fries: ADD gravy
           for burger (Grill)

      Note: "+gravy" went to the fries.
      Read back: One burger medium rare with cheese and fries (with gravy).
      Order: 1 bgr mr +ch sub ff [+gravy]


      """
  })
}

test "a subgroup adds to the same side's modifiers, and identical plates are combined"
    with scenarios {
  with_tool(() => {
    result = run_command(
      "tavern.menu '6 bgr mr sub sal [ranch -crou] (2 sub sal [vin]) (1 sub ff), bgr mr sub sal -crou ranch'"
    )
    expect result.exit_code == 0
    expect result.stdout == """
      == GRILL =======================
      A  4 x BURGER
           medium rare
           SUB salad for fries (from Pantry)
           salad: ranch
           salad: NO croutons
      B  2 x BURGER
           medium rare
           SUB salad for fries (from Pantry)
           salad: vinaigrette
           salad: NO croutons
      C  1 x BURGER
           medium rare
           fries (from Fryer)

      == FRYER =======================
      C  1 x FRIES
           for burger (Grill)

      == PANTRY ======================
      A  4 x SALAD
           salad: ranch
           salad: NO croutons
           for burger (Grill)
      B  2 x SALAD
           salad: vinaigrette
           salad: NO croutons
           for burger (Grill)

      Read back: Seven burgers medium rare, four of them with salad (with ranch and no croutons) instead of fries, another two with salad (with vinaigrette and no croutons) instead of fries.
      Order: 7 bgr mr (4 sub sal [ranch -crou]) (2 sub sal [vin -crou])


      """
  })
}

test "an allergy in brackets is for the whole plate, and a subgroup's modifier moves to its side"
    with scenarios {
  with_tool(() => {
    result = run_command("tavern.menu '3 bgr mr sub sal [vin !nut] -tom (1 ranch)'")
    expect result.exit_code == 0
    expect result.stdout == """
      == GRILL =======================
      A  2 x BURGER
           *** ALLERGY: NUTS ***
           medium rare
           SUB salad for fries (from Pantry)
           salad: vinaigrette
           NO tomato
      B  1 x BURGER
           *** ALLERGY: NUTS ***
           medium rare
           SUB salad for fries (from Pantry)
           salad: ranch
           NO tomato

      == PANTRY ======================
      A  2 x SALAD
           *** ALLERGY: NUTS ***
           salad: vinaigrette
           for burger (Grill)
      B  1 x SALAD
           *** ALLERGY: NUTS ***
           salad: ranch
           for burger (Grill)

      Note: "ranch" went to the salad.
      Read back: Three burgers medium rare with no tomato (allergy to nuts), two of them with salad (with vinaigrette) instead of fries, another one with salad (with ranch) instead of fries.
      Order: 3 bgr mr -tom !nut (2 sub sal [vin]) (1 sub sal [ranch])


      """
  })
}

test "a doubt about a side keeps the order from the kitchen" with scenarios {
  with_tool(() => {
    for (line, question) in [
      ("bgr mr sub sal", "Which dressing"),
      ("bgr mr sub sal [ranch -on]", "allow \"-on\" on the salad"),
      ("bgr mr [ranch]", "right after a side"),
      ("bgr mr sub sal [ranch vin]", "already \"ranch\" on the salad"),
      ("bgr mr sub sal [ranch +tom]", "change nothing on the salad"),
      ("bgr mr sub sal [ranch] cola -tom", "It's for the salad with the burger"),
      ("2 bgr mr ranch (1 sub sal)", "allow \"ranch\" on the 2 burgers"),
      ("2 bgr mr sub ff [+gravy] (2 sub sal [vin])", "No plate is left"),
      ("2 bgr mr sub sal ranch (1 -tom)", "for the burger or the salad?"),
    ] {
      result = run_command("tavern.menu", input: line)
      expect (result.exit_code, result.stdout) == (1, "") and result.stderr.contains(question)
    }
  })
}

test "a menu with a side that isn't an option is refused" with scenarios {
  with_tool(() => {
    result = run_command("slaw.menu cola")
    expect (result.exit_code, result.stdout) == (2, "") and result.stderr.contains("\"slaw\"")
  })
}

test "a modifier after a side that moves doesn't go to a dish unasked" with scenarios {
  line = each("bgr mr cae sub sal -crou", "cae sub sal -crou bgr mr")
  with_tool(() => {
    result = run_command("diner.menu", input: line)
    expect (result.exit_code, result.stdout) == (1, "")
  })
}

test "a modifier after a side that moved goes to the dish or the side, as the server says"
    with scenarios {
  with_tool(() => {
    input = "bgr mr, cae sub sal -crou\n1\n1\nbgr mr, cae sub sal -crou\n1\n2\n"
    result = run_command("diner.menu --ask", input: input)
    expect result.exit_code == 0
    expect result.stdout == """
      == GRILL =======================
      A  1 x BURGER
           medium rare
           SUB salad for fries (from Pantry)
           salad: vinaigrette

      == PANTRY ======================
      A  1 x SALAD
           salad: vinaigrette
           for burger (Grill)
      B  1 x CAESAR SALAD
           NO croutons

      Read back: One burger medium rare with salad instead of fries and one Caesar salad with no croutons.
      Order: 1 bgr mr sub sal, 1 cae -crou

      == GRILL =======================
      A  1 x BURGER
           medium rare
           SUB salad for fries (from Pantry)
           salad: vinaigrette
           salad: NO croutons

      == PANTRY ======================
      A  1 x SALAD
           salad: vinaigrette
           salad: NO croutons
           for burger (Grill)
      B  1 x CAESAR SALAD

      Read back: One burger medium rare with salad (with no croutons) instead of fries and one Caesar salad.
      Order: 1 bgr mr sub sal [-crou], 1 cae


      """
  })
}

test "a modifier in parentheses may be for a side that has moved" with scenarios {
  with_tool(() => {
    input = "bgr mr cae sub sal (-crou)\n2\n"
    result = run_command("diner.menu --ask", input: input)
    expect result.exit_code == 0
    expect result.stdout == """
      == GRILL =======================
      A  1 x BURGER
           medium rare
           SUB salad for fries (from Pantry)
           salad: vinaigrette
           salad: NO croutons

      == PANTRY ======================
      A  1 x SALAD
           salad: vinaigrette
           salad: NO croutons
           for burger (Grill)
      B  1 x CAESAR SALAD

      Note: "sal" went to the burger.
      Read back: One burger medium rare with salad (with no croutons) instead of fries and one Caesar salad.
      Order: 1 bgr mr sub sal [-crou], 1 cae


      """
  })
}
