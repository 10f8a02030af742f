// The command's own behavior: its arguments, its input, how it asks, and its exit codes. The
// command_*.tests files run it on orders of each kind.
import server/scenarios { CommandResult, becomes_true, run_command, start_command }
import ./command { with_tool }

test "the spec's order gives tickets, a sentence and a normalized line" with scenarios {
  with_tool(() => {
    expect run_command("diner.menu '3 bgr cola mr, bgr mr -on +ch sub sal'").stdout
      .contains("\n\nNote: \"mr\" went to the 3 burgers.\nRead back: Four burgers")
    expect run_command("diner.menu '3 bgr mr -on (1 +ch sub sal)'") == CommandResult {
      stdout: """
        == GRILL =======================
        A  2 x BURGER
             medium rare
             fries (from Fryer)
             NO onion
        B  1 x BURGER
             medium rare
             SUB salad for fries (from Pantry)
             salad: vinaigrette
             NO onion
             ADD cheese

        == FRYER =======================
        A  2 x FRIES
             for burger (Grill)

        == PANTRY ======================
        B  1 x SALAD
             salad: vinaigrette
             for burger (Grill)

        Read back: Three burgers medium rare with no onion, one of them with cheese and salad instead of fries.
        Order: 3 bgr mr -on (1 +ch sub sal)


        """,
    }
  })
}

test "an order on the command line may be one argument or several" with scenarios {
  with_tool(() => {
    result = run_command("diner.menu '2 cola -ice'")
    expect result.exit_code == 0 and result.stdout.contains("A  2 x COLA\n     NO ice\n")
    expect run_command("diner.menu 2 cola -ice") == result
  })
}

test "-h in an order is a modifier" with scenarios {
  with_tool(() => {
    expect run_command("deli.menu sw -h").stdout.contains("A  1 x SANDWICH\n     NO ham\n")
  })
}

test "an order is the same on the command line as on standard input" with scenarios {
  word = each("-h", "-hh", "-help", "-ask", "-x", "help", "++h", "-")
  line = each("{word} sw", "sw {word}", "2 sw {word} sw")
  with_tool(() => {
    expect run_command("deli.menu {line}") == run_command("deli.menu", input: line)
  })
}

test "--ask may come before or after the menu, and -- may come before the order" with scenarios {
  command = each(
    "--ask diner.menu bgr",
    "diner.menu --ask bgr",
    "diner.menu bgr --ask",
    "--ask diner.menu -- bgr",
  )
  with_tool(() => {
    expect run_command(command, input: "mr\n").stdout == run_command("diner.menu bgr mr").stdout
  })
}

test "no part of an unclear order is sent, and the next lines still are" with scenarios {
  with_tool(() => {
    expect run_command("diner.menu", input: "cola, sal\r\n\n \nff") == CommandResult {
      exit_code: 1,
      stdout: run_command("diner.menu ff").stdout,
      stderr: """
          cola, sal
                ^^^
        Which dressing for the house salad?
          ranch  ranch
          vin    vinaigrette
        This order was not sent.


        """,
    }
  })
}

test "at a terminal, nothing is printed for the kitchen until the questions are answered"
    with scenarios {
  with_tool(() => {
    process = start_command("diner.menu", has_terminal: true)
    process.type_text("cola, 2 bgr (1 +ch)\n")
    expect becomes_true(1s, () => process.terminal_output().contains("for the burger?"))
    process.type_text("wd\n")
    expect becomes_true(1s, () => process.terminal_output().contains("for the other burger?"))
    expect not process.terminal_output().contains("==")
    process.type_text("mr\n")
    expect becomes_true(
      1s,
      () => process.terminal_output().contains("Order: 2 bgr (1 mr) (1 wd +ch), 1 cola"),
    )
  })
}

test "a reply that isn't an answer is asked for again" with scenarios {
  with_tool(() => {
    result = run_command("--ask diner.menu bgr", input: "cola\nMR\n")
    expect (result.exit_code, result.stdout) == (0, run_command("diner.menu bgr mr").stdout)
    expect result.stderr.starts_with("  bgr\n  ^^^\n")
    expect result.stderr.count("That isn't one of the answers.") == 1
  })
}

test "an order is dropped whole by a blank reply, a malformed line or the end of the input"
    with scenarios {
  with_tool(() => {
    result = run_command("--ask diner.menu", input: "cola bgr\n\ncola (\nff\ncola stk\nr\n")
    expect (result.exit_code, result.stdout) == (1, run_command("diner.menu ff").stdout)
    expect result.stderr.count("This order was not sent.") == 3
  })
}

test "what only an answer writes can't be typed, even after an order that had answers"
    with scenarios {
  with_tool(() => {
    input = "bgr\nmr\nbgr mr sub sal <-tom>\nbgr mr cola <!nut>\ncola, bgr\n\n#7 2 cola -ice\n"
    result = run_command("diner.menu --ask", input: input)
    expect result.exit_code == 1 and result.stderr.contains("shorthand")
    expect result.stdout == """
      == GRILL =======================
      A  1 x BURGER
           medium rare
           fries (from Fryer)

      == FRYER =======================
      A  1 x FRIES
           for burger (Grill)

      Read back: One burger medium rare.
      Order: 1 bgr mr

      == BAR / TABLE 7 ===============
      A  2 x COLA
           NO ice

      Read back: Two colas with no ice.
      Order: #7 2 cola -ice


      """
  })
}

test "a menu that can't be used ends the command with 2" with scenarios {
  with_tool(() => {
    expect run_command("diner.menu") == CommandResult {}
    expect run_command("x")
      == CommandResult { exit_code: 2, stderr: "shorthand: \"x\": no such file or folder\n" }
    expect run_command("bad.menu") == CommandResult {
      exit_code: 2,
      stderr: "shorthand: bad.menu:2: expected a line such as \"on = onion\"\n",
    }
  })
}

test "tickets that can't be written end the command with 3" with scenarios {
  with_tool(() => {
    process = start_command("diner.menu")
    process.close_output()
    process.type_text("cola\n")
    expect process.wait_for_exit(1m) == 3
  })
}
