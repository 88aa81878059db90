// Which output the options choose. command/ has the rest of the whole command's tests, by subject.
import server/scenarios { CommandResult, run_command, write_file }
import ./command/helpers { with_tool }

test "the output is a picture unless text is asked for" with scenarios {
  with_tool(() => {
    output = run_command("orders.csv others.csv").stdout
    expect output.starts_with("<svg ") and output.ends_with("</svg>\n")
  })
}

const example: [u8] = embed "../examples/lab.csv"

test "the same input gives the same picture" with scenarios {
  with_tool(() => {
    write_file("lab.csv", example)
    first = run_command("lab.csv")
    expect first.exit_code == 0 and run_command("lab.csv") == first
  })
}

test "the statement can't be asked for with the report" with scenarios {
  with_tool(() => {
    both = run_command("--pay --text others.csv")
    expect both.exit_code == 2 and both.stdout == "" and both.stderr.contains("not both")
  })
}
