// What `-o` saves, and which files it refuses to replace.
import random
import server/scenarios { CommandResult, run_command, write_file }
import ../paperwork { Kind }
import ./helpers { expected_report, orders, others, with_tool }

// With no operands, the papers come from standard input.
fn expect_kept(contents: [u8], operands: Str = "others.csv") {
  write_file("a.csv", contents)
  expect run_command("-o ./a.csv {operands}", input: orders)
    == CommandResult { exit_code: 2, stderr: "untangle: the output would replace ./a.csv\n" }
  expect scenarios.read_file_bytes("a.csv") == contents
}

fn expect_replaced(contents: [u8]) {
  write_file("out", contents)
  expect run_command("--text orders.csv others.csv -o out") == CommandResult {}
  expect scenarios.read_file("out") == expected_report
}

test "the output can be saved to a new file, if its folder is there" with scenarios {
  with_tool(() => {
    expect run_command("--text orders.csv others.csv -o out") == CommandResult {}
    expect scenarios.read_file("out") == expected_report
    expect run_command("--pay orders.csv -o statement") == CommandResult {}
    expect scenarios.read_file("statement") == "0 invoices: billed 0.00, pay 0.00, hold 0.00\n"
    expect run_command("orders.csv -o nowhere/out").exit_code == 3
  })
}

test "an earlier picture or report can be saved over" with scenarios {
  with_tool(() => {
    for option in ["", "", "--text", "--text"] {
      expect run_command("orders.csv others.csv -o out {option}") == CommandResult {}
    }

    expect scenarios.read_file("out") == expected_report
  })
}

test "an output is known by its start, however large its numbers are" with scenarios {
  with_tool(() => {
    expect_replaced("0 invoices: billed 0.00, pay 0.00, hold 0.00\n1 paid invoice left out\n")
    expect_replaced("12,000 lines on 1,500 documents, in 1,001 clusters\n")
    most = "170{",999".repeat(11)}.99"
    expect_replaced("1,200 invoices: billed {most}, pay {most}, hold {most}\n")
  })
}

test "papers are never saved over, wherever the input comes from" with scenarios {
  papers = each(orders, "\u{feff}Item;Kind;Quantity;Document\r\n", "{others}\nquote,\"")
  operands = each("", "others.csv", "others.csv orders.csv", "a.csv")
  with_tool(() => expect_kept(papers, operands))
}

test "a sheet that can't be read as papers isn't saved over" with scenarios {
  with_tool(() => {
    expect_kept("Lab supplies, 2026\n{orders}")
    expect_kept("kind,document,item,quantity,note,note\norder,PO-1,gloves,10,a,b\n")
    expect_kept(concat([[0xff, 0xfe], orders.bytes.flat_map(byte => [byte, 0])]))  // UTF-16
    expect_kept("PK\u{3}\u{4}[Content_Types].xml")                                 // a workbook
  })
}

test "another program's picture isn't saved over" with scenarios {
  logo = """
    <svg xmlns="http://www.w3.org/2000/svg" width="90" height="60" viewBox="0 0 90 60">
    <title>Logo</title>
    </svg>

    """
  with_tool(() => expect_kept(logo))
}

test "a first line that's only like an output's isn't enough" with scenarios {
  with_tool(() => {
    expect_kept("0 line on 0 document, in 0 cluster")
    expect_kept("1 lines on 1 documents, in 1 clusters\n")
    expect_kept("1 invoice: billed 1,234.50, pay 0.00, hold 1,2\n")
    expect_kept("1 invoice: billed 1,234.50, pay 0.00, hold 1,234.5\n")
  })
}

// A first line without its numbers and plurals.
fn wording(bytes: [u8]) -> List<u8> {
  bytes.cut('\n').0.filter(byte => byte.is_letter() and byte != 's')
}

// Generated bytes can be made from the program's own texts. Those that are worded as an output is
// may well begin as one, and are left to the tests above and below.
test "a file of any other bytes is saved over only if it's empty" (bytes: List<u8>) with scenarios {
  with_tool(() => {
    for option in ["--text", "--pay"] {
      if wording(bytes) == wording(run_command(option, input: orders).stdout) { return }
    }

    if bytes.is_empty() { expect_replaced(bytes) } else { expect_kept(bytes) }
  })
}

test "a file is saved over just if its start is all of an output's" (seed: u64, rest: List<u8>)
    with scenarios {
  var rng = random.new(seed), input = "kind,document,item,quantity,unit_price\n"
  for _ in 0..rng.below(4) {
    kind = Kind.all[rng.below(3)].name
    input.add("{kind},N{rng.below(2)},pen,{rng.below(3)},{rng.below(3000)}.50\n")
  }

  // Any SVG could have the picture's first line.
  (option, line_count) = each(("", 2), ("--text", 1), ("--pay", 1))
  with_tool(() => {
    output = run_command(option, input: input).stdout
    start = output.lines()[..line_count].join("\n").bytes
    expect_replaced(output)
    expect_replaced(concat([start, "\n", rest]))

    at = rng.below(start.size + 1)
    expect_kept(concat([start[..at], "?", output.bytes[at..]]))
    expect_kept(concat([start[..rng.below(start.size - 4)], "\n", rest]))
    expect_kept("Lab supplies\n{output}")
  })
}

test "a file that can't be read isn't saved over" with scenarios {
  with_tool(() => {
    scenarios.main_host().edit_disk(disk => { disk.denied = ["orders.csv"] })
    result = run_command("others.csv -o orders.csv")
    expect result.exit_code == 2 and result.stderr.contains("orders.csv")
  })
}

test "a file that's made while the papers are being read isn't saved over" with scenarios {
  with_tool(() => {
    tool = scenarios.start_command("-o a.csv")
    expect tool.wait_for_exit(1s) is none
    write_file("a.csv", orders)
    tool.type_text(others)
    tool.close_input()
    expect tool.wait_for_exit(1s) == 2 and scenarios.read_file("a.csv") == orders
  })
}
