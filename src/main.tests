// These tests run the real main on a simulated machine.
import server/scenarios { CommandResult, becomes_true, run_command, start_command }
import ./samples

// Leaving off any of its ingredients looks like one of the command's options.
const deli_file = """
  stations = Deli
  [ingredients]
  h = ham
  hh = half and half
  help = second helping
  ask = ask sauce
  [dish sw]
  name = sandwich
  station = Deli
  comes with = h hh help ask
  """

fn with_tool(scene: fn()) {
  slaw_file = samples.tavern_file.replace("[option side ff]", "[option side slaw]")
  ranch_file = samples.canteen_file.replace("ready = ff slaw sal pot", "ready = ff ranch")
  chili_file = samples.chili_file()
  files: List<(Str, [u8])> = [
    ("diner.menu", samples.diner_file),
    ("cafe.menu", samples.cafe_file.bytes),
    ("tavern.menu", samples.tavern_file.bytes),
    ("slaw.menu", slaw_file.bytes),
    ("canteen.menu", samples.canteen_file.bytes),
    ("ranch.menu", ranch_file.bytes),
    ("chili.menu", chili_file.bytes),
    ("deli.menu", deli_file.bytes),
    ("bad.menu", "\nonion".bytes),
  ]
  scenarios.run(main, autostart: false, files: files, scene)
}

test "a menu that can't be used ends the command with 2" with scenarios {
  with_tool(() => {
    expect run_command("diner.menu") == CommandResult {}
    expect run_command("x")
      == CommandResult { exit_code: 2, stderr: "shorthand: \"x\": no such file or folder\n" }
    expect run_command("bad.menu") == CommandResult {
      exit_code: 2,
      stderr: "shorthand: bad.menu:2: expected a line such as \"on = onion\"\n",
    }
  })
}

test "an order on the command line may be one argument or several" with scenarios {
  with_tool(() => {
    result = run_command("diner.menu '2 cola -ice'")
    expect result.exit_code == 0 and result.stdout.contains("A  2 x COLA\n     NO ice\n")
    expect run_command("diner.menu 2 cola -ice") == result
  })
}

test "-h in an order is a modifier" with scenarios {
  with_tool(() => {
    expect run_command("deli.menu sw -h").stdout.contains("A  1 x SANDWICH\n     NO ham\n")
  })
}

test "an order is the same on the command line as on standard input" with scenarios {
  word = each("-h", "-hh", "-help", "-ask", "-x", "help", "++h", "-")
  line = each("{word} sw", "sw {word}", "2 sw {word} sw")
  with_tool(() => {
    expect run_command("deli.menu {line}") == run_command("deli.menu", input: line)
  })
}

test "--ask may come before or after the menu, and -- may come before the order" with scenarios {
  command = each(
    "--ask diner.menu bgr",
    "diner.menu --ask bgr",
    "diner.menu bgr --ask",
    "--ask diner.menu -- bgr",
  )
  with_tool(() => {
    expect run_command(command, input: "mr\n").stdout == run_command("diner.menu bgr mr").stdout
  })
}

test "no part of an unclear order is sent, and the next lines still are" with scenarios {
  with_tool(() => {
    expect run_command("diner.menu", input: "cola, sal\r\n\n \nff") == CommandResult {
      exit_code: 1,
      stdout: run_command("diner.menu ff").stdout,
      stderr: """
          cola, sal
                ^^^
        Which dressing for the house salad?
          ranch  ranch
          vin    vinaigrette
        This order was not sent.


        """,
    }
  })
}

test "tickets that can't be written end the command with 3" with scenarios {
  with_tool(() => {
    process = start_command("diner.menu")
    process.close_output()
    process.type_text("cola\n")
    expect process.wait_for_exit(1m) == 3
  })
}

test "the spec's order gives tickets, a sentence and a normalized line" with scenarios {
  with_tool(() => {
    expect run_command("diner.menu '3 bgr cola mr, bgr mr -on +ch sub sal'").stdout
      .contains("\n\nNote: \"mr\" went to the 3 burgers.\nRead back: Four burgers")
    expect run_command("diner.menu '3 bgr mr -on (1 +ch sub sal)'") == CommandResult {
      stdout: """
        == GRILL =======================
        A  2 x BURGER
             medium rare
             fries (from Fryer)
             NO onion
        B  1 x BURGER
             medium rare
             SUB salad for fries (from Pantry)
             salad: vinaigrette
             NO onion
             ADD cheese

        == FRYER =======================
        A  2 x FRIES
             for burger (Grill)

        == PANTRY ======================
        B  1 x SALAD
             salad: vinaigrette
             for burger (Grill)

        Read back: Three burgers medium rare with no onion, one of them with cheese and salad instead of fries.
        Order: 3 bgr mr -on (1 +ch sub sal)


        """,
    }
  })
}

test "at a terminal, nothing is printed for the kitchen until the questions are answered"
    with scenarios {
  with_tool(() => {
    process = start_command("diner.menu", has_terminal: true)
    process.type_text("cola, 2 bgr (1 +ch)\n")
    expect becomes_true(1s, () => process.terminal_output().contains("for the burger?"))
    process.type_text("wd\n")
    expect becomes_true(1s, () => process.terminal_output().contains("for the other burger?"))
    expect not process.terminal_output().contains("==")
    process.type_text("mr\n")
    expect becomes_true(
      1s,
      () => process.terminal_output().contains("Order: 2 bgr (1 mr) (1 wd +ch), 1 cola"),
    )
  })
}

test "a reply that isn't an answer is asked for again" with scenarios {
  with_tool(() => {
    result = run_command("--ask diner.menu bgr", input: "cola\nMR\n")
    expect (result.exit_code, result.stdout) == (0, run_command("diner.menu bgr mr").stdout)
    expect result.stderr.starts_with("  bgr\n  ^^^\n")
    expect result.stderr.count("That isn't one of the answers.") == 1
  })
}

test "an order is dropped whole by a blank reply, a malformed line or the end of the input"
    with scenarios {
  with_tool(() => {
    result = run_command("--ask diner.menu", input: "cola bgr\n\ncola (\nff\ncola stk\nr\n")
    expect (result.exit_code, result.stdout) == (1, run_command("diner.menu ff").stdout)
    expect result.stderr.count("This order was not sent.") == 3
  })
}

test "each of two doubtful allergies is asked about" with scenarios {
  with_tool(() => {
    result = run_command("--ask diner.menu 'bgr mr cola !nut !gf'", input: "2\n3\n")
    expect result.stderr.contains("Which plates does the allergy to gluten apply to?")
    expect result.stdout.contains("Order: 1 bgr mr !gf, 1 cola !gf !nut\n")
  })
}

test "an allergy on one of the drinks is asked about, since that guest may have food too"
    with scenarios {
  with_tool(() => {
    unasked = run_command("cafe.menu '2 bgr mr 2 cola (1 !nut)'")
    expect (unasked.exit_code, unasked.stdout) == (1, "") and unasked.stderr.contains("allergy")

    input = "2 bgr mr 2 cola (1 !nut)\n1\n2 bgr mr 2 cola (1 !nut)\n2\n"
    result = run_command("cafe.menu --ask", input: input)
    expect result.exit_code == 0
    expect result.stdout == """
      == GRILL =======================
      A  2 x BURGER
           medium rare
           fries (from Fryer)

      == FRYER =======================
      A  2 x FRIES
           for burger (Grill)

      == BAR =========================
      B  1 x COLA
      C  1 x COLA
           *** ALLERGY: NUTS ***

      Read back: Two burgers medium rare; and two colas, one of them (allergy to nuts).
      Order: 2 bgr mr, 2 cola (1 !nut)

      == GRILL =======================
      A  2 x BURGER
           *** ALLERGY: NUTS ***
           medium rare
           fries (from Fryer)

      == FRYER =======================
      A  2 x FRIES
           *** ALLERGY: NUTS ***
           for burger (Grill)

      == BAR =========================
      B  1 x COLA
      C  1 x COLA
           *** ALLERGY: NUTS ***

      Read back: Two burgers medium rare (allergy to nuts); and two colas, one of them (allergy to nuts).
      Order: 2 bgr mr !nut, 2 cola (1 !nut)


      """
  })
}

test "it isn't if some of the food has it too, or a comma comes between them" with scenarios {
  with_tool(() => {
    expect run_command("cafe.menu '2 bgr mr, 2 cola (1 !nut)'").exit_code == 0
    expect run_command("cafe.menu '2 bgr mr (1 !nut) 2 cola (1 !nut)'") == CommandResult {
      stdout: """
        == GRILL =======================
        A  1 x BURGER
             medium rare
             fries (from Fryer)
        B  1 x BURGER
             *** ALLERGY: NUTS ***
             medium rare
             fries (from Fryer)

        == FRYER =======================
        A  1 x FRIES
             for burger (Grill)
        B  1 x FRIES
             *** ALLERGY: NUTS ***
             for burger (Grill)

        == BAR =========================
        C  1 x COLA
        D  1 x COLA
             *** ALLERGY: NUTS ***

        Read back: Two burgers medium rare, one of them (allergy to nuts); and two colas, one of them (allergy to nuts).
        Order: 2 bgr mr (1 !nut), 2 cola (1 !nut)


        """,
    }
  })
}

test "an answer about an allergy doesn't get in a modifier's way, or last into the next order"
    with scenarios {
  with_tool(() => {
    line = "2 bgr 2 cola (1 !nut) mr"
    result = run_command("--ask diner.menu", input: "{line}\n1\n{line}\n2\n")
    expect result.exit_code == 0
    expect result.stdout.lines().filter(row => row.starts_with("Order: "))
      == ["Order: 2 bgr mr, 2 cola (1 !nut)", "Order: 2 bgr mr !nut, 2 cola (1 !nut)"]
  })
}

test "an allergy isn't narrowed to the name of an ingredient" with scenarios {
  with_tool(() => {
    expect run_command("cafe.menu 'bgr mr !on !egg'") == CommandResult {
      stdout: """
        == GRILL =======================
        A  1 x BURGER
             *** ALLERGY: EGG ***
             *** ALLERGY: ONION ***
             medium rare
             fries (from Fryer)

        == FRYER =======================
        A  1 x FRIES
             *** ALLERGY: EGG ***
             *** ALLERGY: ONION ***
             for burger (Grill)

        Read back: One burger medium rare (allergy to egg and onion).
        Order: 1 bgr mr !egg !on


        """,
    }

    expect run_command("cafe.menu 'bgr mr !\"pea\" !\"fried egg\"'") == CommandResult {
      stdout: """
        == GRILL =======================
        A  1 x BURGER
             *** ALLERGY: FRIED EGG ***
             *** ALLERGY: PEA ***
             medium rare
             fries (from Fryer)

        == FRYER =======================
        A  1 x FRIES
             *** ALLERGY: FRIED EGG ***
             *** ALLERGY: PEA ***
             for burger (Grill)

        Read back: One burger medium rare (allergy to fried egg and pea).
        Order: 1 bgr mr !"fried egg" !"pea"


        """,
    }
  })
}

test "a word after an allergy is a part of it, or a further one" with scenarios {
  with_tool(() => {
    result = run_command("cafe.menu --ask", input: "bgr mr !sea bass\n1\nbgr mr !nut kiwi\n2\n")
    expect result.exit_code == 0
    expect result.stdout == """
      == GRILL =======================
      A  1 x BURGER
           *** ALLERGY: SEA BASS ***
           medium rare
           fries (from Fryer)

      == FRYER =======================
      A  1 x FRIES
           *** ALLERGY: SEA BASS ***
           for burger (Grill)

      Read back: One burger medium rare (allergy to sea bass).
      Order: 1 bgr mr !"sea bass"

      == GRILL =======================
      A  1 x BURGER
           *** ALLERGY: KIWI ***
           *** ALLERGY: NUTS ***
           medium rare
           fries (from Fryer)

      == FRYER =======================
      A  1 x FRIES
           *** ALLERGY: KIWI ***
           *** ALLERGY: NUTS ***
           for burger (Grill)

      Read back: One burger medium rare (allergy to kiwi and nuts).
      Order: 1 bgr mr !kiwi !nut


      """
  })
}

test "an unknown dish's modifier can't be passed to another dish" with scenarios {
  with_tool(() => {
    result = run_command("cafe.menu --ask 'bgr mr pizza +mush'", input: "1\n")
    expect (result.exit_code, result.stdout) == (1, "")
    expect result.stderr.contains("pizza") and result.stderr.contains("retype")
  })
}

test "a word of a dish's name suggests the dish, and not only the side" with scenarios {
  with_tool(() => {
    result = run_command("cafe.menu 'cola, fries'")
    expect (result.exit_code, result.stdout) == (1, "") and result.stderr.contains("basket")
  })
}

test "a side's brackets in a subgroup reach three stations" with scenarios {
  with_tool(() => {
    result = run_command("tavern.menu '3 bgr mr -on (1 +ch sub sal [ranch -tom +bac] !nut)'")
    expect result.exit_code == 0
    expect result.stdout == """
      == GRILL =======================
      A  2 x BURGER
           medium rare
           fries (from Fryer)
           NO onion
      B  1 x BURGER
           *** ALLERGY: NUTS ***
           medium rare
           SUB salad for fries (from Pantry)
           salad: ranch
           salad: NO tomato
           salad: ADD bacon (from Fryer)
           NO onion
           ADD cheese

      == FRYER =======================
      A  2 x FRIES
           for burger (Grill)
      B  1 x BACON FOR SALAD
           *** ALLERGY: NUTS ***
           for burger (Grill)

      == PANTRY ======================
      B  1 x SALAD
           *** ALLERGY: NUTS ***
           salad: ranch
           salad: NO tomato
           salad: ADD bacon (from Fryer)
           for burger (Grill)

      Read back: Three burgers medium rare with no onion, one of them with cheese and salad (with ranch, bacon and no tomato) instead of fries (allergy to nuts).
      Order: 3 bgr mr -on (1 +ch sub sal [ranch -tom +bac] !nut)


      """
  })
}

test "a modifier that could be for either goes to the dish, the side or both, as the server says"
    with scenarios {
  with_tool(() => {
    result = run_command(
      "tavern.menu --ask",
      input: "bgr mr sub sal ranch -tom\n1\nbgr mr sub sal ranch -tom\n2\nbgr mr sub sal ranch -tom\n3\n",
    )
    expect result.exit_code == 0
    expect result.stdout == """
      == GRILL =======================
      A  1 x BURGER
           medium rare
           SUB salad for fries (from Pantry)
           salad: ranch
           NO tomato

      == PANTRY ======================
      A  1 x SALAD
           salad: ranch
           for burger (Grill)

      Read back: One burger medium rare with salad (with ranch) instead of fries and no tomato.
      Order: 1 bgr mr -tom sub sal [ranch]

      == GRILL =======================
      A  1 x BURGER
           medium rare
           SUB salad for fries (from Pantry)
           salad: ranch
           salad: NO tomato

      == PANTRY ======================
      A  1 x SALAD
           salad: ranch
           salad: NO tomato
           for burger (Grill)

      Read back: One burger medium rare with salad (with ranch and no tomato) instead of fries.
      Order: 1 bgr mr sub sal [ranch -tom]

      == GRILL =======================
      A  1 x BURGER
           medium rare
           SUB salad for fries (from Pantry)
           salad: ranch
           salad: NO tomato
           NO tomato

      == PANTRY ======================
      A  1 x SALAD
           salad: ranch
           salad: NO tomato
           for burger (Grill)

      Read back: One burger medium rare with salad (with ranch and no tomato) instead of fries and no tomato.
      Order: 1 bgr mr -tom sub sal [ranch -tom]


      """
  })
}

test "a side's missing choice is asked for" with scenarios {
  with_tool(() => {
    result = run_command("tavern.menu --ask 'bgr mr -tom sub sal -crou +ch'", input: "vin\n")
    expect result.exit_code == 0 and result.stderr.contains("dressing")
    expect result.stdout == """
      == GRILL =======================
      A  1 x BURGER
           medium rare
           SUB salad for fries (from Pantry)
           salad: vinaigrette
           salad: NO croutons
           NO tomato
           ADD cheese

      == PANTRY ======================
      A  1 x SALAD
           salad: vinaigrette
           salad: NO croutons
           for burger (Grill)

      Read back: One burger medium rare with cheese, salad (with vinaigrette and no croutons) instead of fries and no tomato.
      Order: 1 bgr mr -tom +ch sub sal [vin -crou]


      """
  })
}

test "a modifier that only the standard side allows goes there, with a note" with scenarios {
  with_tool(() => {
    result = run_command("tavern.menu 'bgr mr +ch +gravy'")
    expect result.exit_code == 0
    expect result.stdout == """
      == GRILL =======================
      A  1 x BURGER
           medium rare
           fries (from Fryer)
           fries: ADD gravy
           ADD cheese

      == FRYER =======================
      A  1 x FRIES
           fries: ADD gravy
           for burger (Grill)

      Note: "+gravy" went to the fries.
      Read back: One burger medium rare with cheese and fries (with gravy).
      Order: 1 bgr mr +ch sub ff [+gravy]


      """
  })
}

test "a subgroup adds to the same side's modifiers, and identical plates are combined"
    with scenarios {
  with_tool(() => {
    result = run_command(
      "tavern.menu '6 bgr mr sub sal [ranch -crou] (2 sub sal [vin]) (1 sub ff), bgr mr sub sal -crou ranch'"
    )
    expect result.exit_code == 0
    expect result.stdout == """
      == GRILL =======================
      A  4 x BURGER
           medium rare
           SUB salad for fries (from Pantry)
           salad: ranch
           salad: NO croutons
      B  2 x BURGER
           medium rare
           SUB salad for fries (from Pantry)
           salad: vinaigrette
           salad: NO croutons
      C  1 x BURGER
           medium rare
           fries (from Fryer)

      == FRYER =======================
      C  1 x FRIES
           for burger (Grill)

      == PANTRY ======================
      A  4 x SALAD
           salad: ranch
           salad: NO croutons
           for burger (Grill)
      B  2 x SALAD
           salad: vinaigrette
           salad: NO croutons
           for burger (Grill)

      Read back: Seven burgers medium rare, four of them with salad (with ranch and no croutons) instead of fries, another two with salad (with vinaigrette and no croutons) instead of fries.
      Order: 7 bgr mr (4 sub sal [ranch -crou]) (2 sub sal [vin -crou])


      """
  })
}

test "an allergy in brackets is for the whole plate, and a subgroup's modifier moves to its side"
    with scenarios {
  with_tool(() => {
    result = run_command("tavern.menu '3 bgr mr sub sal [vin !nut] -tom (1 ranch)'")
    expect result.exit_code == 0
    expect result.stdout == """
      == GRILL =======================
      A  2 x BURGER
           *** ALLERGY: NUTS ***
           medium rare
           SUB salad for fries (from Pantry)
           salad: vinaigrette
           NO tomato
      B  1 x BURGER
           *** ALLERGY: NUTS ***
           medium rare
           SUB salad for fries (from Pantry)
           salad: ranch
           NO tomato

      == PANTRY ======================
      A  2 x SALAD
           *** ALLERGY: NUTS ***
           salad: vinaigrette
           for burger (Grill)
      B  1 x SALAD
           *** ALLERGY: NUTS ***
           salad: ranch
           for burger (Grill)

      Note: "ranch" went to the salad.
      Read back: Three burgers medium rare with no tomato (allergy to nuts), two of them with salad (with vinaigrette) instead of fries, another one with salad (with ranch) instead of fries.
      Order: 3 bgr mr -tom !nut (2 sub sal [vin]) (1 sub sal [ranch])


      """
  })
}

test "a doubt about a side keeps the order from the kitchen" with scenarios {
  with_tool(() => {
    for (line, question) in [
      ("bgr mr sub sal", "Which dressing"),
      ("bgr mr sub sal [ranch -on]", "allow \"-on\" on the salad"),
      ("bgr mr [ranch]", "right after a side"),
      ("bgr mr sub sal [ranch vin]", "already \"ranch\" on the salad"),
      ("bgr mr sub sal [ranch +tom]", "change nothing on the salad"),
      ("bgr mr sub sal [ranch] cola -tom", "It's for the salad with the burger"),
      ("2 bgr mr ranch (1 sub sal)", "allow \"ranch\" on the 2 burgers"),
      ("2 bgr mr sub ff [+gravy] (2 sub sal [vin])", "No plate is left"),
      ("2 bgr mr sub sal ranch (1 -tom)", "for the burger or the salad?"),
    ] {
      result = run_command("tavern.menu", input: line)
      expect (result.exit_code, result.stdout) == (1, "") and result.stderr.contains(question)
    }
  })
}

test "a menu with a side that isn't an option is refused" with scenarios {
  with_tool(() => {
    result = run_command("slaw.menu cola")
    expect (result.exit_code, result.stdout) == (2, "") and result.stderr.contains("\"slaw\"")
  })
}

test "a station with nothing but what's kept ready gets no ticket" with scenarios {
  with_tool(() => {
    expect run_command("canteen.menu '#4 2 bgr mr +ch'") == CommandResult {
      stdout: """
        == GRILL / TABLE 4 =============
        A  2 x BURGER
             medium rare
             fries (from Fryer)
             fries: ketchup
             ADD cheese

        Read back: Two burgers medium rare with cheese.
        Order: #4 2 bgr mr +ch


        """,
    }
  })
}

test "a substitution may be kept ready, a dish is always printed, and the letters stay"
    with scenarios {
  with_tool(() => {
    expect run_command("canteen.menu '6 bgr mr (2 sub rings) (1 sub slaw), ff, cola'")
      == CommandResult {
        stdout: """
          == GRILL =======================
          A  3 x BURGER
               medium rare
               fries (from Fryer)
               fries: ketchup
          B  2 x BURGER
               medium rare
               SUB onion rings for fries (from Fryer)
          C  1 x BURGER
               medium rare
               SUB coleslaw for fries (from Pantry)

          == FRYER =======================
          B  2 x ONION RINGS
               for burger (Grill)
          D  1 x BASKET OF FRIES

          == BAR =========================
          E  1 x COLA

          Read back: Six burgers medium rare, two of them with onion rings instead of fries, another one with coleslaw instead of fries; one basket of fries; and one cola.
          Order: 6 bgr mr (2 sub rings) (1 sub slaw), 1 ff, 1 cola


          """,
      }
  })
}

test "an entry with anything to make is printed in full" with scenarios {
  with_tool(() => {
    expect run_command("canteen.menu '6 bgr wd (2 +bac) (1 sub ff [+gravy])'") == CommandResult {
      stdout: """
        == GRILL =======================
        A  3 x BURGER
             well done
             fries (from Fryer)
             fries: ketchup
        B  2 x BURGER
             well done
             fries (from Fryer)
             fries: ketchup
             ADD bacon (from Fryer)
        C  1 x BURGER
             well done
             fries (from Fryer)
             fries: ketchup
             fries: ADD gravy

        == FRYER =======================
        B  2 x FRIES + BACON
             fries: ketchup
             for burger (Grill)
        C  1 x FRIES
             fries: ketchup
             fries: ADD gravy
             for burger (Grill)

        Read back: Six burgers well done, two of them with bacon, another one with fries (with gravy).
        Order: 6 bgr wd (2 +bac) (1 sub ff [+gravy])


        """,
    }
  })
}

test "a side is made to order with a choice that isn't the standard, though that option is ready"
    with scenarios {
  with_tool(() => {
    expect run_command("canteen.menu '3 bgr mr sub ff [ket] (1 sub ff [aioli])'") == CommandResult {
      stdout: """
        == GRILL =======================
        A  2 x BURGER
             medium rare
             fries (from Fryer)
             fries: ketchup
        B  1 x BURGER
             medium rare
             fries (from Fryer)
             fries: SUB aioli for ketchup (from Pantry)

        == FRYER =======================
        B  1 x FRIES
             fries: SUB aioli for ketchup (from Pantry)
             for burger (Grill)

        Read back: Three burgers medium rare, one of them with fries (with aioli instead of ketchup).
        Order: 3 bgr mr (1 sub ff [sub aioli])


        """,
    }
  })
}

test "a side's required choice, and its part from a third station, are made to order"
    with scenarios {
  with_tool(() => {
    expect run_command("canteen.menu '3 bgr mr sub pot (1 sub sal [vin])'") == CommandResult {
      stdout: """
        == GRILL =======================
        A  2 x BURGER
             medium rare
             SUB baked potato for fries (from Fryer)
             baked potato: sour cream (from Pantry)
        B  1 x BURGER
             medium rare
             SUB salad for fries (from Pantry)
             salad: vinaigrette

        == PANTRY ======================
        A  2 x SOUR CREAM FOR BAKED POTATO
             for burger (Grill)
        B  1 x SALAD
             salad: vinaigrette
             for burger (Grill)

        Read back: Three burgers medium rare, two of them with baked potato instead of fries, another one with salad (with vinaigrette) instead of fries.
        Order: 3 bgr mr (2 sub pot) (1 sub sal [vin])


        """,
    }
  })
}

test "a side that lacks an ingredient is made to order" with scenarios {
  with_tool(() => {
    expect run_command("canteen.menu", input: "3 club (1 sub ff)\nbgr wd sub pot [-sc]\n")
      == CommandResult {
        stdout: """
          == PANTRY ======================
          A  2 x CLUB SANDWICH
               coleslaw
          B  1 x CLUB SANDWICH
               SUB fries for coleslaw (from Fryer)
               fries: ketchup

          Read back: Three club sandwiches, one of them with fries instead of coleslaw.
          Order: 3 club (1 sub ff)

          == GRILL =======================
          A  1 x BURGER
               well done
               SUB baked potato for fries (from Fryer)
               baked potato: NO sour cream

          == FRYER =======================
          A  1 x BAKED POTATO
               baked potato: NO sour cream
               for burger (Grill)

          Read back: One burger well done with baked potato (with no sour cream) instead of fries.
          Order: 1 bgr wd sub pot [-sc]


          """,
      }
  })
}

test "a menu that keeps another choice's option ready is refused" with scenarios {
  with_tool(() => {
    result = run_command("ranch.menu cola")
    expect (result.exit_code, result.stdout) == (2, "") and result.stderr.contains("\"ranch\"")
  })
}

test "a modifier doesn't move away from an allergy unasked" with scenarios {
  line = each(
    "cola sub sal !nut bgr mr",
    "cola sub sal [ranch] !nut bgr mr",
    "cola sub rings !nut bgr mr",
    "cola !nut sub rings bgr mr",
    "cola -on !on bgr mr",
  )
  with_tool(() => {
    result = run_command("diner.menu", input: line)
    expect (result.exit_code, result.stdout) == (1, "")
  })
}

test "if the server says that it moves, its new dish gets the allergy too" with scenarios {
  with_tool(() => {
    input = "cola sub sal !nut bgr mr\n1\nbgr mr, cola sub rings !gf\n1\n"
    result = run_command("diner.menu --ask", input: input)
    expect result.exit_code == 0
    expect result.stdout == """
      == GRILL =======================
      A  1 x BURGER
           *** ALLERGY: NUTS ***
           medium rare
           SUB salad for fries (from Pantry)
           salad: vinaigrette

      == PANTRY ======================
      A  1 x SALAD
           *** ALLERGY: NUTS ***
           salad: vinaigrette
           for burger (Grill)

      == BAR =========================
      B  1 x COLA
           *** ALLERGY: NUTS ***

      Read back: One burger medium rare with salad instead of fries (allergy to nuts) and one cola (allergy to nuts).
      Order: 1 bgr mr sub sal !nut, 1 cola !nut

      == GRILL =======================
      A  1 x BURGER
           *** ALLERGY: GLUTEN ***
           medium rare
           SUB onion rings for fries (from Fryer)

      == FRYER =======================
      A  1 x ONION RINGS
           *** ALLERGY: GLUTEN ***
           for burger (Grill)

      == BAR =========================
      B  1 x COLA
           *** ALLERGY: GLUTEN ***

      Read back: One burger medium rare with onion rings instead of fries (allergy to gluten) and one cola (allergy to gluten).
      Order: 1 bgr mr sub rings !gf, 1 cola !gf


      """
  })
}

test "a word that's joined to an allergy isn't taken for a modifier" with scenarios {
  line = each("bgr mr !nut+mush", "bgr mr !green-on")
  with_tool(() => {
    result = run_command("diner.menu", input: line)
    expect (result.exit_code, result.stdout) == (1, "")
  })
}

test "a word after an allergy and a sign or a comma is a part of it, or a further one"
    with scenarios {
  with_tool(() => {
    input = "bgr mr !nut+mush\n2\nbgr mr !egg-mayo\n1\ncola, bgr mr !nut, kiwi\n2\n2 bgr mr (1 !nut, kiwi)\n2\n"
    result = run_command("diner.menu --ask", input: input)
    expect result.exit_code == 0
    expect result.stdout == """
      == GRILL =======================
      A  1 x BURGER
           *** ALLERGY: MUSHROOMS ***
           *** ALLERGY: NUTS ***
           medium rare
           fries (from Fryer)

      == FRYER =======================
      A  1 x FRIES
           *** ALLERGY: MUSHROOMS ***
           *** ALLERGY: NUTS ***
           for burger (Grill)

      Read back: One burger medium rare (allergy to mushrooms and nuts).
      Order: 1 bgr mr !mush !nut

      == GRILL =======================
      A  1 x BURGER
           *** ALLERGY: EGG MAYO ***
           medium rare
           fries (from Fryer)

      == FRYER =======================
      A  1 x FRIES
           *** ALLERGY: EGG MAYO ***
           for burger (Grill)

      Read back: One burger medium rare (allergy to egg mayo).
      Order: 1 bgr mr !"egg mayo"

      == GRILL =======================
      A  1 x BURGER
           *** ALLERGY: KIWI ***
           *** ALLERGY: NUTS ***
           medium rare
           fries (from Fryer)

      == FRYER =======================
      A  1 x FRIES
           *** ALLERGY: KIWI ***
           *** ALLERGY: NUTS ***
           for burger (Grill)

      == BAR =========================
      B  1 x COLA

      Read back: One burger medium rare (allergy to kiwi and nuts); and one cola.
      Order: 1 bgr mr !kiwi !nut, 1 cola

      == GRILL =======================
      A  1 x BURGER
           medium rare
           fries (from Fryer)
      B  1 x BURGER
           *** ALLERGY: KIWI ***
           *** ALLERGY: NUTS ***
           medium rare
           fries (from Fryer)

      == FRYER =======================
      A  1 x FRIES
           for burger (Grill)
      B  1 x FRIES
           *** ALLERGY: KIWI ***
           *** ALLERGY: NUTS ***
           for burger (Grill)

      Read back: Two burgers medium rare, one of them (allergy to kiwi and nuts).
      Order: 2 bgr mr (1 !kiwi !nut)


      """
  })
}

test "a modifier after a side that moves doesn't go to a dish unasked" with scenarios {
  line = each("bgr mr cae sub sal -crou", "cae sub sal -crou bgr mr")
  with_tool(() => {
    result = run_command("diner.menu", input: line)
    expect (result.exit_code, result.stdout) == (1, "")
  })
}

test "it goes to the dish or to the side that moved, as the server says" with scenarios {
  with_tool(() => {
    input = "bgr mr, cae sub sal -crou\n1\n1\nbgr mr, cae sub sal -crou\n1\n2\n"
    result = run_command("diner.menu --ask", input: input)
    expect result.exit_code == 0
    expect result.stdout == """
      == GRILL =======================
      A  1 x BURGER
           medium rare
           SUB salad for fries (from Pantry)
           salad: vinaigrette

      == PANTRY ======================
      A  1 x SALAD
           salad: vinaigrette
           for burger (Grill)
      B  1 x CAESAR SALAD
           NO croutons

      Read back: One burger medium rare with salad instead of fries and one Caesar salad with no croutons.
      Order: 1 bgr mr sub sal, 1 cae -crou

      == GRILL =======================
      A  1 x BURGER
           medium rare
           SUB salad for fries (from Pantry)
           salad: vinaigrette
           salad: NO croutons

      == PANTRY ======================
      A  1 x SALAD
           salad: vinaigrette
           salad: NO croutons
           for burger (Grill)
      B  1 x CAESAR SALAD

      Read back: One burger medium rare with salad (with no croutons) instead of fries and one Caesar salad.
      Order: 1 bgr mr sub sal [-crou], 1 cae


      """
  })
}

test "leaving out a stray sign keeps the number after it" with scenarios {
  with_tool(() => {
    input = "#12 - 3 bgr mr\n1\nbgr mr, add 2 cola\n1\n4 bgr mr (1 +ch + 2 !nut)\n1\n"
    result = run_command("diner.menu --ask", input: input)
    expect result.exit_code == 0
    expect result.stdout == """
      == GRILL / TABLE 12 ============
      A  3 x BURGER
           medium rare
           fries (from Fryer)

      == FRYER / TABLE 12 ============
      A  3 x FRIES
           for burger (Grill)

      Read back: Three burgers medium rare.
      Order: #12 3 bgr mr

      == GRILL =======================
      A  1 x BURGER
           medium rare
           fries (from Fryer)

      == FRYER =======================
      A  1 x FRIES
           for burger (Grill)

      == BAR =========================
      B  2 x COLA

      Read back: One burger medium rare and two colas.
      Order: 1 bgr mr, 2 cola

      == GRILL =======================
      A  2 x BURGER
           *** ALLERGY: NUTS ***
           medium rare
           fries (from Fryer)
      B  1 x BURGER
           medium rare
           fries (from Fryer)
      C  1 x BURGER
           medium rare
           fries (from Fryer)
           ADD cheese

      == FRYER =======================
      A  2 x FRIES
           *** ALLERGY: NUTS ***
           for burger (Grill)
      B  1 x FRIES
           for burger (Grill)
      C  1 x FRIES
           for burger (Grill)

      Read back: Four burgers medium rare, two of them (allergy to nuts), another one with cheese.
      Order: 4 bgr mr (2 !nut) (1 +ch)


      """
  })
}

test "an answer about a side doesn't turn a dish into its topping" with scenarios {
  with_tool(() => {
    input = "stk mr chili +on\nbp\nbut\nbgr mr chili, sub bp\n1\nbut\n"
    result = run_command("chili.menu --ask", input: input)
    expect result.exit_code == 0 and result.stderr.contains("topping")
    expect result.stdout == """
      == GRILL =======================
      A  1 x STEAK
           medium rare
           baked potato (from Fryer)
           baked potato: butter

      == FRYER =======================
      A  1 x BAKED POTATO
           baked potato: butter
           for steak (Grill)

      == PANTRY ======================
      B  1 x BOWL OF CHILI
           ADD onion

      Read back: One steak medium rare with baked potato (butter) and one bowl of chili with onion.
      Order: 1 stk mr bp [but], 1 chili +on

      == GRILL =======================
      A  1 x BURGER
           medium rare
           SUB baked potato for fries (from Fryer)
           baked potato: butter

      == FRYER =======================
      A  1 x BAKED POTATO
           baked potato: butter
           for burger (Grill)

      == PANTRY ======================
      B  1 x BOWL OF CHILI

      Read back: One burger medium rare with baked potato (butter) instead of fries and one bowl of chili.
      Order: 1 bgr mr sub bp [but], 1 chili


      """
  })
}

test "plates that differ are asked about one at a time, and each gets its own answer"
    with scenarios {
  with_tool(() => {
    input = "3 bgr -on\n1\nr\nwd\n"
    result = run_command("diner.menu --ask", input: input)
    expect result.exit_code == 0 and result.stderr.contains("temperature")
    expect result.stdout == """
      == GRILL =======================
      A  2 x BURGER
           well done
           fries (from Fryer)
           NO onion
      B  1 x BURGER
           rare
           fries (from Fryer)
           NO onion

      == FRYER =======================
      A  2 x FRIES
           for burger (Grill)
      B  1 x FRIES
           for burger (Grill)

      Read back: Three burgers with no onion, two of them well done, another one rare.
      Order: 3 bgr -on (2 wd) (1 r)


      """
  })
}

test "a misspelled dish, and then subgroups with too many plates, are asked about in turn"
    with scenarios {
  with_tool(() => {
    input = "3 brg mr (3 +ch) (1 +bac)\n1\n1\n"
    result = run_command("diner.menu --ask", input: input)
    expect result.exit_code == 0 and result.stderr.contains("subgroups")
    expect result.stdout == """
      == GRILL =======================
      A  3 x BURGER
           medium rare
           fries (from Fryer)
           ADD cheese
      B  1 x BURGER
           medium rare
           fries (from Fryer)
           ADD bacon

      == FRYER =======================
      A  3 x FRIES
           for burger (Grill)
      B  1 x FRIES
           for burger (Grill)

      Read back: Four burgers medium rare, three of them with cheese, another one with bacon.
      Order: 4 bgr mr (3 +ch) (1 +bac)


      """
  })
}

test "a code that's both a dish and a side is whichever the server says" with scenarios {
  with_tool(() => {
    input = "bgr mr sal\n1\nbgr mr sal\n2\nranch\n"
    result = run_command("diner.menu --ask", input: input)
    expect result.exit_code == 0 and result.stderr.contains("dressing")
    expect result.stdout == """
      == GRILL =======================
      A  1 x BURGER
           medium rare
           SUB salad for fries (from Pantry)
           salad: vinaigrette

      == PANTRY ======================
      A  1 x SALAD
           salad: vinaigrette
           for burger (Grill)

      Read back: One burger medium rare with salad instead of fries.
      Order: 1 bgr mr sub sal

      == GRILL =======================
      A  1 x BURGER
           medium rare
           fries (from Fryer)

      == FRYER =======================
      A  1 x FRIES
           for burger (Grill)

      == PANTRY ======================
      B  1 x HOUSE SALAD
           ranch

      Read back: One burger medium rare and one house salad with ranch.
      Order: 1 bgr mr, 1 sal ranch


      """
  })
}

test "a move to an earlier dish asks only whose the allergy is" with scenarios {
  with_tool(() => {
    input = "bgr mr cola -on !nut\n2\nbgr mr cola -on !nut\n3\n"
    result = run_command("diner.menu --ask", input: input)
    expect result.exit_code == 0
    expect result.stdout == """
      == GRILL =======================
      A  1 x BURGER
           medium rare
           fries (from Fryer)
           NO onion

      == FRYER =======================
      A  1 x FRIES
           for burger (Grill)

      == BAR =========================
      B  1 x COLA
           *** ALLERGY: NUTS ***

      Note: "-on" went to the burger.
      Read back: One burger medium rare with no onion and one cola (allergy to nuts).
      Order: 1 bgr mr -on, 1 cola !nut

      == GRILL =======================
      A  1 x BURGER
           *** ALLERGY: NUTS ***
           medium rare
           fries (from Fryer)
           NO onion

      == FRYER =======================
      A  1 x FRIES
           *** ALLERGY: NUTS ***
           for burger (Grill)

      == BAR =========================
      B  1 x COLA
           *** ALLERGY: NUTS ***

      Note: "-on" went to the burger.
      Read back: One burger medium rare with no onion (allergy to nuts) and one cola (allergy to nuts).
      Order: 1 bgr mr -on !nut, 1 cola !nut


      """
  })
}

test "an allergy goes along with a modifier, and not to the dish that it passes" with scenarios {
  with_tool(() => {
    input = "cola -on !nut cae bgr mr\n1\n"
    result = run_command("diner.menu --ask", input: input)
    expect result.exit_code == 0 and result.stderr.contains("along")
    expect result.stdout == """
      == GRILL =======================
      A  1 x BURGER
           *** ALLERGY: NUTS ***
           medium rare
           fries (from Fryer)
           NO onion

      == FRYER =======================
      A  1 x FRIES
           *** ALLERGY: NUTS ***
           for burger (Grill)

      == PANTRY ======================
      B  1 x CAESAR SALAD

      == BAR =========================
      C  1 x COLA
           *** ALLERGY: NUTS ***

      Read back: One burger medium rare with no onion (allergy to nuts), one Caesar salad and one cola (allergy to nuts).
      Order: 1 bgr mr -on !nut, 1 cae, 1 cola !nut


      """
  })
}

test "a modifier in parentheses may be for a side that has moved" with scenarios {
  with_tool(() => {
    input = "bgr mr cae sub sal (-crou)\n2\n"
    result = run_command("diner.menu --ask", input: input)
    expect result.exit_code == 0
    expect result.stdout == """
      == GRILL =======================
      A  1 x BURGER
           medium rare
           SUB salad for fries (from Pantry)
           salad: vinaigrette
           salad: NO croutons

      == PANTRY ======================
      A  1 x SALAD
           salad: vinaigrette
           salad: NO croutons
           for burger (Grill)
      B  1 x CAESAR SALAD

      Note: "sal" went to the burger.
      Read back: One burger medium rare with salad (with no croutons) instead of fries and one Caesar salad.
      Order: 1 bgr mr sub sal [-crou], 1 cae


      """
  })
}

test "a number that's joined to an allergy is a part of it, or else a quantity" with scenarios {
  with_tool(() => {
    input = "cola !red-40\n1\ncae !nut+2 cola\n1\ncae !nut-2 cola\n3\n"
    result = run_command("diner.menu --ask", input: input)
    expect result.exit_code == 0
    expect result.stdout == """
      == BAR =========================
      A  1 x COLA
           *** ALLERGY: RED 40 ***

      Read back: One cola (allergy to red 40).
      Order: 1 cola !"red 40"

      == PANTRY ======================
      A  1 x CAESAR SALAD
           *** ALLERGY: NUTS ***

      == BAR =========================
      B  2 x COLA

      Read back: One Caesar salad (allergy to nuts) and two colas.
      Order: 1 cae !nut, 2 cola

      == PANTRY ======================
      A  1 x CAESAR SALAD
           *** ALLERGY: NUTS ***

      == BAR =========================
      B  2 x COLA

      Read back: One Caesar salad (allergy to nuts) and two colas.
      Order: 1 cae !nut, 2 cola


      """
  })
}

test "what only an answer writes can't be typed, even after an order that had answers"
    with scenarios {
  with_tool(() => {
    input = "bgr\nmr\nbgr mr sub sal <-tom>\nbgr mr cola <!nut>\ncola, bgr\n\n#7 2 cola -ice\n"
    result = run_command("diner.menu --ask", input: input)
    expect result.exit_code == 1 and result.stderr.contains("shorthand")
    expect result.stdout == """
      == GRILL =======================
      A  1 x BURGER
           medium rare
           fries (from Fryer)

      == FRYER =======================
      A  1 x FRIES
           for burger (Grill)

      Read back: One burger medium rare.
      Order: 1 bgr mr

      == BAR / TABLE 7 ===============
      A  2 x COLA
           NO ice

      Read back: Two colas with no ice.
      Order: #7 2 cola -ice


      """
  })
}
