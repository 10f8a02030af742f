// Which entries the command leaves out for what's kept ready.
import server/scenarios { CommandResult, run_command }
import ./command { with_tool }

test "a station with nothing but what's kept ready gets no ticket" with scenarios {
  with_tool(() => {
    expect run_command("canteen.menu '#4 2 bgr mr +ch'") == CommandResult {
      stdout: """
        == GRILL / TABLE 4 =============
        A  2 x BURGER
             medium rare
             fries (from Fryer)
             fries: ketchup
             ADD cheese

        Read back: Two burgers medium rare with cheese.
        Order: #4 2 bgr mr +ch


        """,
    }
  })
}

test "a substitution may be kept ready, a dish is always printed, and the letters stay"
    with scenarios {
  with_tool(() => {
    expect run_command("canteen.menu '6 bgr mr (2 sub rings) (1 sub slaw), ff, cola'")
      == CommandResult {
        stdout: """
          == GRILL =======================
          A  3 x BURGER
               medium rare
               fries (from Fryer)
               fries: ketchup
          B  2 x BURGER
               medium rare
               SUB onion rings for fries (from Fryer)
          C  1 x BURGER
               medium rare
               SUB coleslaw for fries (from Pantry)

          == FRYER =======================
          B  2 x ONION RINGS
               for burger (Grill)
          D  1 x BASKET OF FRIES

          == BAR =========================
          E  1 x COLA

          Read back: Six burgers medium rare, two of them with onion rings instead of fries, another one with coleslaw instead of fries; one basket of fries; and one cola.
          Order: 6 bgr mr (2 sub rings) (1 sub slaw), 1 ff, 1 cola


          """,
      }
  })
}

test "an entry with anything to make is printed in full" with scenarios {
  with_tool(() => {
    expect run_command("canteen.menu '6 bgr wd (2 +bac) (1 sub ff [+gravy])'") == CommandResult {
      stdout: """
        == GRILL =======================
        A  3 x BURGER
             well done
             fries (from Fryer)
             fries: ketchup
        B  2 x BURGER
             well done
             fries (from Fryer)
             fries: ketchup
             ADD bacon (from Fryer)
        C  1 x BURGER
             well done
             fries (from Fryer)
             fries: ketchup
             fries: ADD gravy

        == FRYER =======================
        B  2 x FRIES + BACON
             fries: ketchup
             for burger (Grill)
        C  1 x FRIES
             fries: ketchup
             fries: ADD gravy
             for burger (Grill)

        Read back: Six burgers well done, two of them with bacon, another one with fries (with gravy).
        Order: 6 bgr wd (2 +bac) (1 sub ff [+gravy])


        """,
    }
  })
}

test "a side is made to order with a choice that isn't the standard, though that option is ready"
    with scenarios {
  with_tool(() => {
    expect run_command("canteen.menu '3 bgr mr sub ff [ket] (1 sub ff [aioli])'") == CommandResult {
      stdout: """
        == GRILL =======================
        A  2 x BURGER
             medium rare
             fries (from Fryer)
             fries: ketchup
        B  1 x BURGER
             medium rare
             fries (from Fryer)
             fries: SUB aioli for ketchup (from Pantry)

        == FRYER =======================
        B  1 x FRIES
             fries: SUB aioli for ketchup (from Pantry)
             for burger (Grill)

        Read back: Three burgers medium rare, one of them with fries (with aioli instead of ketchup).
        Order: 3 bgr mr (1 sub ff [sub aioli])


        """,
    }
  })
}

test "a side's required choice, and its part from a third station, are made to order"
    with scenarios {
  with_tool(() => {
    expect run_command("canteen.menu '3 bgr mr sub pot (1 sub sal [vin])'") == CommandResult {
      stdout: """
        == GRILL =======================
        A  2 x BURGER
             medium rare
             SUB baked potato for fries (from Fryer)
             baked potato: sour cream (from Pantry)
        B  1 x BURGER
             medium rare
             SUB salad for fries (from Pantry)
             salad: vinaigrette

        == PANTRY ======================
        A  2 x SOUR CREAM FOR BAKED POTATO
             for burger (Grill)
        B  1 x SALAD
             salad: vinaigrette
             for burger (Grill)

        Read back: Three burgers medium rare, two of them with baked potato instead of fries, another one with salad (with vinaigrette) instead of fries.
        Order: 3 bgr mr (2 sub pot) (1 sub sal [vin])


        """,
    }
  })
}

test "a side that lacks an ingredient is made to order" with scenarios {
  with_tool(() => {
    expect run_command("canteen.menu", input: "3 club (1 sub ff)\nbgr wd sub pot [-sc]\n")
      == CommandResult {
        stdout: """
          == PANTRY ======================
          A  2 x CLUB SANDWICH
               coleslaw
          B  1 x CLUB SANDWICH
               SUB fries for coleslaw (from Fryer)
               fries: ketchup

          Read back: Three club sandwiches, one of them with fries instead of coleslaw.
          Order: 3 club (1 sub ff)

          == GRILL =======================
          A  1 x BURGER
               well done
               SUB baked potato for fries (from Fryer)
               baked potato: NO sour cream

          == FRYER =======================
          A  1 x BAKED POTATO
               baked potato: NO sour cream
               for burger (Grill)

          Read back: One burger well done with baked potato (with no sour cream) instead of fries.
          Order: 1 bgr wd sub pot [-sc]


          """,
      }
  })
}

test "a menu that keeps another choice's option ready is refused" with scenarios {
  with_tool(() => {
    result = run_command("ranch.menu cola")
    expect (result.exit_code, result.stdout) == (2, "") and result.stderr.contains("\"ranch\"")
  })
}
