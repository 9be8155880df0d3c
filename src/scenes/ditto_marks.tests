// Quotes that would join the list's rows, and those that are just notes.
import server/scenarios { CommandResult, read_file, run_command, write_file }
import ../main { with_tool }
import ./helpers { refusal }

fn joined_rows(line: Int) -> CommandResult {
  refusal("line {line}: a quote joins rows. If it's a ditto mark, write out what it stands for")
}

test "a list whose ditto marks would join rows is refused" with scenarios {
  with_tool(() => {
    (option, input, line) = each(
      ("", "pallet,note,weight\nale,fragile,400\nstout,\",900\ncola,\",300\n", 3),
      ("", "pallet,weight,note\nale,900,fragile\nstout,900,\"\ncola,900,\"\n", 3),
      (
        "",
        "pallet,weight,note\r\nale,400,\"12 High St,\r\nLeeds\"\r\n"
          + "stout,500,\" \r\ncola,300,cold\r\nsoda,200,\"\r\n",
        4,
      ),
      (
        "--together customer",
        "pallet,weight,customer\nale,400,Crown\nstout,300,\"\ncola,200,\"\n",
        3,
      ),
    )

    command = "- --weight 1000 --bays 4 {option}"
    expect run_command(command, input: input) == joined_rows(line)

    write_file("s", "left as it is")
    expect run_command("{command} --save s", input: input) == joined_rows(line)
    expect read_file("s") == "left as it is"
  })
}

test "a note may run over several lines, be a quote or begin with a comma" with scenarios {
  with_tool(() => {
    list =
      "pallet,weight,note\nale,400,\"12 High St,\nLeeds\"\ncola,300,\"\"\"\"\nsoda,200,\", cold\"\n"
    expected = """
      Truck 1: 900 of 1000 kg, 3 of 4 bays
         400 kg  1 bay   ale
         300 kg  1 bay   cola
         200 kg  1 bay   soda

      3 pallets in 1 truck. Optimal: it meets the lower bound.

      """

    expect run_command("- --weight 1000 --bays 4", input: list)
      == CommandResult { stdout: expected }
  })
}
