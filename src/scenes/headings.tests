// How the list's columns are found.
import server/scenarios { CommandResult, read_file_bytes, run_command, write_file }
import ../main { with_tool }
import ./helpers { five_trucks, last_line, puzzle, refusal }

fn misnamed_bays(line: Int, heading: Str) -> CommandResult {
  advice = "Rename it to bays, or to something without \"bay\" in it"
  refusal("line {line}: no column is called bays, but one is called \"{heading}\". {advice}")
}

test "a list whose bays column is misnamed is refused" with scenarios {
  with_tool(() => {
    heading = each("Bays needed", "bay", "Bay(s)", "no_of_bays", "Loading bay")
    write_file("day.csv", "pallet,weight,{heading}\nale,300,4\nstout,200,4\n")
    expect run_command("day.csv --weight 1000 --bays 4") == misnamed_bays(1, heading)
  })
}

test "the leftmost misnamed column is shown, on one line, whatever the rows hold" with scenarios {
  with_tool(() => {
    (input, line, shown) = each(
      ("bay,pallet,weight\n4,ale,300\n4,stout,200\n", 1, "bay"),
      ("\n\npallet,weight, NO_OF_BAYS \n", 3, "NO_OF_BAYS"),
      ("pallet,eBay ref,weight,Bay(s)\nale,77,heavy,4\n", 1, "eBay ref"),
      ("pallet,weight,bay\n\"ale,300", 1, "bay"),
      ("pallet,weight,\"Bays\nneeded\"\nale,300,4\n", 1, "Bays needed"),
      ("pallet,weight,\"Bays\r\nneeded\"\r\nale,300,4\r\n", 1, "Bays needed"),
      ("pallet,weight,\"Bays\n\r\t\u{1b}[2J\"\n", 1, "Bays    [2J"),
      ("pallet,weight,\u{1}bays\n", 1, " bays"),
      ("pallet,weight,\"\"\"Bay\"\" \\ é\"\n", 1, "\"Bay\" \\ é"),
    )

    expect run_command("- -w 1000 -b 4", input: input) == misnamed_bays(line, shown)
  })
}

test "missing or repeated headings are reported before a misnamed one" with scenarios {
  with_tool(() => {
    expect run_command("- -w 1000 -b 4", input: "pallet,kg,bay\nale,300,4\n")
      == refusal("line 1: the first row must name the columns pallet and weight")
    expect run_command("- -w 1000 -b 4", input: "bay,pallet,weight,weight\n4,ale,300,300\n")
      == refusal("line 1: two columns have the same name")
  })
}

test "other columns are ignored if there's one for bays, or if none has \"bay\" in it"
    with scenarios {
  with_tool(() => {
    ending = "\n2 pallets in 1 truck. Optimal: it meets the lower bound.\n"
    (input, truck) = each(
      (
        "pallet,Loading bay,weight,Bays\nale,9,300,3\nstout,12,200,1\n",
        "Truck 1: 500 of 1000 kg, 4 of 4 bays\n   300 kg  3 bays  ale\n   200 kg  1 bay   stout\n",
      ),
      (
        "pallet,weight,positions\nbay rum,300,4\nstout,200,4\n",
        "Truck 1: 500 of 1000 kg, 2 of 4 bays\n   300 kg  1 bay   bay rum\n   200 kg  1 bay   stout\n",
      ),
    )

    expect run_command("- -w 1000 -b 4", input: input)
      == CommandResult { stdout: "{truck}{ending}" }
  })
}

test "a misnamed column leaves a saved search as it is" with scenarios {
  with_tool(() => {
    options = "-w 100 -b 26 --save s"
    expect run_command("puzzle {options} --max-steps 1").exit_code == 3
    saved = read_file_bytes("s") else panic("it was saved")
    expect run_command("- {options}", input: puzzle().replace("bays", "bay"))
      == misnamed_bays(1, "bay")
    expect read_file_bytes("s") == saved
    expect last_line(run_command("puzzle {options}")) == five_trucks
  })
}

test "--together ignores case in any alphabet, though orders' names don't" with scenarios {
  with_tool(() => {
    expected = """
      Truck 1: 900 of 1000 kg, 3 of 4 bays
        Order Bär: 600 kg, 2 bays
           400 kg  1 bay   ale
           200 kg  1 bay   soda
        Order BÄR: 300 kg, 1 bay
           300 kg  1 bay   cola

      3 pallets in 1 truck. Optimal: it meets the lower bound.

      """

    (heading, column) = each(("KÄUFER", "käufer"), ("Клиент", "клиент"), ("ΠΕΛΆΤΗΣ", "πελάτης"))
    list = "pallet,weight,{heading}\nale,400,Bär\ncola,300,BÄR\nsoda,200,Bär\n"
    expect run_command("- --weight 1000 --bays 4 --together {column}", input: list)
      == CommandResult { stdout: expected }
  })
}

test "headings that only differ in case are the same, but accents count and ß isn't SS"
    with scenarios {
  with_tool(() => {
    (column, headings, message) = each(
      ("КЛИЕНТ", "Клиент,КЛИЕНТ", "two columns have the same name"),
      ("KÄUFER", "Käufer,KÄUFER", "two columns have the same name"),
      ("SOCIETE", "Société", "no column is called \"SOCIETE\""),
      ("STRASSE", "Straße", "no column is called \"STRASSE\""),
    )

    list = "pallet,weight,{headings}\nale,400,{headings}\n"
    expect run_command("- --weight 1000 --bays 4 --together {column}", input: list)
      == refusal("line 1: {message}")
  })
}

test "a heading's Turkish İ matches only itself" with scenarios {
  with_tool(() => {
    list = "pallet,weight,MÜŞTERİ\nale,400,Crown\n"
    expect run_command("- --weight 1000 --bays 4 --together müşteri", input: list)
      == refusal("line 1: no column is called \"müşteri\"")
  })
}
