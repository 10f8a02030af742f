// These tests run the real main on a simulated machine.
import server/scenarios { CommandResult, becomes_true, run_command, start_command }
import ./samples

// Leaving off any of its ingredients looks like one of the command's options.
const deli_file = """
  stations = Deli
  [ingredients]
  h = ham
  hh = half and half
  help = second helping
  ask = ask sauce
  [dish sw]
  name = sandwich
  station = Deli
  comes with = h hh help ask
  """

fn with_tool(scene: fn()) {
  files: List<(Str, [u8])> = [
    ("diner.menu", samples.diner_file),
    ("cafe.menu", samples.cafe_file.bytes),
    ("deli.menu", deli_file.bytes),
    ("bad.menu", "\nonion".bytes),
  ]
  scenarios.run(main, autostart: false, files: files, scene)
}

test "a menu that can't be used ends the command with 2" with scenarios {
  with_tool(() => {
    expect run_command("diner.menu") == CommandResult {}
    expect run_command("x")
      == CommandResult { exit_code: 2, stderr: "shorthand: \"x\": no such file or folder\n" }
    expect run_command("bad.menu") == CommandResult {
      exit_code: 2,
      stderr: "shorthand: bad.menu:2: expected a line such as \"on = onion\"\n",
    }
  })
}

test "an order on the command line may be one argument or several" with scenarios {
  with_tool(() => {
    result = run_command("diner.menu '2 cola -ice'")
    expect result.exit_code == 0 and result.stdout.contains("A  2 x COLA\n     NO ice\n")
    expect run_command("diner.menu 2 cola -ice") == result
  })
}

test "-h in an order is a modifier" with scenarios {
  with_tool(() => {
    expect run_command("deli.menu sw -h").stdout.contains("A  1 x SANDWICH\n     NO ham\n")
  })
}

test "an order is the same on the command line as on standard input" with scenarios {
  word = each("-h", "-hh", "-help", "-ask", "-x", "help", "++h", "-")
  line = each("{word} sw", "sw {word}", "2 sw {word} sw")
  with_tool(() => {
    expect run_command("deli.menu {line}") == run_command("deli.menu", input: line)
  })
}

test "--ask may come before or after the menu, and -- may come before the order" with scenarios {
  command = each(
    "--ask diner.menu bgr",
    "diner.menu --ask bgr",
    "diner.menu bgr --ask",
    "--ask diner.menu -- bgr",
  )
  with_tool(() => {
    expect run_command(command, input: "mr\n").stdout == run_command("diner.menu bgr mr").stdout
  })
}

test "no part of an unclear order is sent, and the next lines still are" with scenarios {
  with_tool(() => {
    expect run_command("diner.menu", input: "cola, sal\r\n\n \nff") == CommandResult {
      exit_code: 1,
      stdout: run_command("diner.menu ff").stdout,
      stderr: """
          cola, sal
                ^^^
        Which dressing for the house salad?
          ranch  ranch
          vin    vinaigrette
        This order was not sent.


        """,
    }
  })
}

test "tickets that can't be written end the command with 3" with scenarios {
  with_tool(() => {
    process = start_command("diner.menu")
    process.close_output()
    process.type_text("cola\n")
    expect process.wait_for_exit(1m) == 3
  })
}

test "the spec's order gives tickets, a sentence and a normalized line" with scenarios {
  with_tool(() => {
    expect run_command("diner.menu '3 bgr cola mr, bgr mr -on +ch sub sal'").stdout
      .contains("\n\nNote: \"mr\" went to the 3 burgers.\nRead back: Four burgers")
    expect run_command("diner.menu '3 bgr mr -on (1 +ch sub sal)'") == CommandResult {
      stdout: """
        == GRILL =======================
        A  2 x BURGER
             medium rare
             fries (from Fryer)
             NO onion
        B  1 x BURGER
             medium rare
             SUB salad for fries (from Pantry)
             salad: vinaigrette
             NO onion
             ADD cheese

        == FRYER =======================
        A  2 x FRIES
             for burger (Grill)

        == PANTRY ======================
        B  1 x SALAD
             salad: vinaigrette
             for burger (Grill)

        Read back: Three burgers medium rare with no onion, one of them with cheese and salad instead of fries.
        Order: 3 bgr mr -on (1 +ch sub sal)


        """,
    }
  })
}

test "at a terminal, nothing is printed for the kitchen until the questions are answered"
    with scenarios {
  with_tool(() => {
    process = start_command("diner.menu", has_terminal: true)
    process.type_text("cola, 2 bgr (1 +ch)\n")
    expect becomes_true(1s, () => process.terminal_output().contains("for the burger?"))
    process.type_text("wd\n")
    expect becomes_true(1s, () => process.terminal_output().contains("for the other burger?"))
    expect not process.terminal_output().contains("==")
    process.type_text("mr\n")
    expect becomes_true(
      1s,
      () => process.terminal_output().contains("Order: 2 bgr (1 mr) (1 wd +ch), 1 cola"),
    )
  })
}

test "a reply that isn't an answer is asked for again" with scenarios {
  with_tool(() => {
    result = run_command("--ask diner.menu bgr", input: "cola\nMR\n")
    expect (result.exit_code, result.stdout) == (0, run_command("diner.menu bgr mr").stdout)
    expect result.stderr.starts_with("  bgr\n  ^^^\n")
    expect result.stderr.count("That isn't one of the answers.") == 1
  })
}

test "an order is dropped whole by a blank reply, a malformed line or the end of the input"
    with scenarios {
  with_tool(() => {
    result = run_command("--ask diner.menu", input: "cola bgr\n\ncola (\nff\ncola stk\nr\n")
    expect (result.exit_code, result.stdout) == (1, run_command("diner.menu ff").stdout)
    expect result.stderr.count("This order was not sent.") == 3
  })
}

test "each of two doubtful allergies is asked about" with scenarios {
  with_tool(() => {
    result = run_command("--ask diner.menu 'bgr mr cola !nut !gf'", input: "2\n3\n")
    expect result.stderr.contains("Which plates does the allergy to gluten apply to?")
    expect result.stdout.contains("Order: 1 bgr mr !gf, 1 cola !gf !nut\n")
  })
}

test "an allergy on one of the drinks is asked about, since that guest may have food too"
    with scenarios {
  with_tool(() => {
    unasked = run_command("cafe.menu '2 bgr mr 2 cola (1 !nut)'")
    expect (unasked.exit_code, unasked.stdout) == (1, "") and unasked.stderr.contains("allergy")

    input = "2 bgr mr 2 cola (1 !nut)\n1\n2 bgr mr 2 cola (1 !nut)\n2\n"
    result = run_command("cafe.menu --ask", input: input)
    expect result.exit_code == 0
    expect result.stdout == """
      == GRILL =======================
      A  2 x BURGER
           medium rare
           fries (from Fryer)

      == FRYER =======================
      A  2 x FRIES
           for burger (Grill)

      == BAR =========================
      B  1 x COLA
      C  1 x COLA
           *** ALLERGY: NUTS ***

      Read back: Two burgers medium rare; and two colas, one of them (allergy to nuts).
      Order: 2 bgr mr, 2 cola (1 !nut)

      == GRILL =======================
      A  2 x BURGER
           *** ALLERGY: NUTS ***
           medium rare
           fries (from Fryer)

      == FRYER =======================
      A  2 x FRIES
           *** ALLERGY: NUTS ***
           for burger (Grill)

      == BAR =========================
      B  1 x COLA
      C  1 x COLA
           *** ALLERGY: NUTS ***

      Read back: Two burgers medium rare (allergy to nuts); and two colas, one of them (allergy to nuts).
      Order: 2 bgr mr !nut, 2 cola (1 !nut)


      """
  })
}

test "it isn't if some of the food has it too, or a comma comes between them" with scenarios {
  with_tool(() => {
    expect run_command("cafe.menu '2 bgr mr, 2 cola (1 !nut)'").exit_code == 0
    expect run_command("cafe.menu '2 bgr mr (1 !nut) 2 cola (1 !nut)'") == CommandResult {
      stdout: """
        == GRILL =======================
        A  1 x BURGER
             medium rare
             fries (from Fryer)
        B  1 x BURGER
             *** ALLERGY: NUTS ***
             medium rare
             fries (from Fryer)

        == FRYER =======================
        A  1 x FRIES
             for burger (Grill)
        B  1 x FRIES
             *** ALLERGY: NUTS ***
             for burger (Grill)

        == BAR =========================
        C  1 x COLA
        D  1 x COLA
             *** ALLERGY: NUTS ***

        Read back: Two burgers medium rare, one of them (allergy to nuts); and two colas, one of them (allergy to nuts).
        Order: 2 bgr mr (1 !nut), 2 cola (1 !nut)


        """,
    }
  })
}

test "an answer about an allergy doesn't get in a modifier's way, or last into the next order"
    with scenarios {
  with_tool(() => {
    line = "2 bgr 2 cola (1 !nut) mr"
    result = run_command("--ask diner.menu", input: "{line}\n1\n{line}\n2\n")
    expect result.exit_code == 0
    expect result.stdout.lines().filter(row => row.starts_with("Order: "))
      == ["Order: 2 bgr mr, 2 cola (1 !nut)", "Order: 2 bgr mr !nut, 2 cola (1 !nut)"]
  })
}

test "an allergy isn't narrowed to the name of an ingredient" with scenarios {
  with_tool(() => {
    expect run_command("cafe.menu 'bgr mr !on !egg'") == CommandResult {
      stdout: """
        == GRILL =======================
        A  1 x BURGER
             *** ALLERGY: EGG ***
             *** ALLERGY: ONION ***
             medium rare
             fries (from Fryer)

        == FRYER =======================
        A  1 x FRIES
             *** ALLERGY: EGG ***
             *** ALLERGY: ONION ***
             for burger (Grill)

        Read back: One burger medium rare (allergy to egg and onion).
        Order: 1 bgr mr !egg !on


        """,
    }

    expect run_command("cafe.menu 'bgr mr !\"pea\" !\"fried egg\"'") == CommandResult {
      stdout: """
        == GRILL =======================
        A  1 x BURGER
             *** ALLERGY: FRIED EGG ***
             *** ALLERGY: PEA ***
             medium rare
             fries (from Fryer)

        == FRYER =======================
        A  1 x FRIES
             *** ALLERGY: FRIED EGG ***
             *** ALLERGY: PEA ***
             for burger (Grill)

        Read back: One burger medium rare (allergy to fried egg and pea).
        Order: 1 bgr mr !"fried egg" !"pea"


        """,
    }
  })
}

test "a word after an allergy is a part of it, or a further one" with scenarios {
  with_tool(() => {
    result = run_command("cafe.menu --ask", input: "bgr mr !sea bass\n1\nbgr mr !nut kiwi\n2\n")
    expect result.exit_code == 0
    expect result.stdout == """
      == GRILL =======================
      A  1 x BURGER
           *** ALLERGY: SEA BASS ***
           medium rare
           fries (from Fryer)

      == FRYER =======================
      A  1 x FRIES
           *** ALLERGY: SEA BASS ***
           for burger (Grill)

      Read back: One burger medium rare (allergy to sea bass).
      Order: 1 bgr mr !"sea bass"

      == GRILL =======================
      A  1 x BURGER
           *** ALLERGY: KIWI ***
           *** ALLERGY: NUTS ***
           medium rare
           fries (from Fryer)

      == FRYER =======================
      A  1 x FRIES
           *** ALLERGY: KIWI ***
           *** ALLERGY: NUTS ***
           for burger (Grill)

      Read back: One burger medium rare (allergy to kiwi and nuts).
      Order: 1 bgr mr !kiwi !nut


      """
  })
}

test "an unknown dish's modifier can't be passed to another dish" with scenarios {
  with_tool(() => {
    result = run_command("cafe.menu --ask 'bgr mr pizza +mush'", input: "1\n")
    expect (result.exit_code, result.stdout) == (1, "")
    expect result.stderr.contains("pizza") and result.stderr.contains("retype")
  })
}

test "a word of a dish's name suggests the dish, and not only the side" with scenarios {
  with_tool(() => {
    result = run_command("cafe.menu 'cola, fries'")
    expect (result.exit_code, result.stdout) == (1, "") and result.stderr.contains("basket")
  })
}
