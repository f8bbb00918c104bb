// These tests run the real main on a simulated machine.
import big { Nat }
import server/scenarios { CommandResult, run_command, start_command }

fn with_tool(scene: fn()) { scenarios.run(main, autostart: false, scene) }

fn expect_output(arguments: Str, stdout: Str) {
  expect run_command(arguments) == CommandResult { stdout }
}

fn expect_refusal(arguments: Str, message: Str) {
  expect run_command(arguments)
    == CommandResult { exit_code: 2, stderr: "bernoulli: {message} (see --help)\n" }
}

const incomplete = `bernoulli: the output is incomplete: "standard output": it's closed`

fn message_when_closed(arguments: Str) -> Text {
  process = start_command(arguments)
  process.close_output()
  expect process.wait_for_exit(1m) == 3
  process.stderr()
}

test "it prints a number in lowest terms" with scenarios {
  with_tool(() => {
    expect_output("number 0", "1\n")
    expect_output("number 1", "-1/2\n")
    expect_output("number 2", "1/6\n")
    expect_output("number 12", "-691/2730\n")
    expect_output("number 50 --threads 2", "495057205241079648212477525/66\n")
    expect_output("number 99999999", "0\n")
  })
}

test "it refuses a bad index or number of threads" with scenarios {
  with_tool(() => {
    expect_refusal("", "a command is needed")
    expect_refusal("number ten", "INDEX has to be an integer")
    expect_refusal("number -2", "INDEX must be 0 to 100000000")
    expect_refusal("number 100000001", "INDEX must be 0 to 100000000")
    expect_refusal("number 2 --threads 0", "--threads must be at least 1")
  })
}

test "it prints a number's remainder modulo a prime" with scenarios {
  with_tool(() => {
    expect_output("number 12 --mod 691", "0\n")
    expect_output("number 0 --mod 2", "1\n")
    expect_output("number 1 --mod 11", "5\n")
    expect_output("number 99999999 --mod 99999989", "0\n")
    expect_output("number 100000000 --mod 1000003", "608205\n")
  })
}

test "there's no remainder if the prime divides the denominator" with scenarios {
  with_tool(() => {
    expect_output("number 1 --mod 2", "undefined\n")
    expect_output("number 12 --mod {each(2, 3, 5, 7, 13)}", "undefined\n")
  })
}

test "it refuses a modulus that isn't a prime within the limit" with scenarios {
  // The last two are the square of a prime, and the first prime past the limit.
  modulus = each(-7, 0, 1, 15, 561, 100_000_000, 1 << 40, 99_460_729, 100_000_007)
  with_tool(() => {
    for request in ["number 10", "table 0 10"] {
      expect_refusal("{request} --mod {modulus}", "--mod: expected a prime from 2 to 100000000")
    }
  })
}

test "a sum takes no modulus" with scenarios {
  with_tool(() => expect_refusal("sum {each("2", "2 10")} --mod 11", "unknown option --mod"))
}

test "it prints a table" with scenarios {
  with_tool(() => {
    expect_output(
      "table 0 12",
      "0 1\n1 -1/2\n2 1/6\n3 0\n4 -1/30\n5 0\n6 1/42\n7 0\n8 -1/30\n9 0\n10 5/66\n11 0\n"
        + "12 -691/2730\n",
    )

    expect_output("table 12 12", "12 -691/2730\n")
    expect_output("table 0 0", "0 1\n")
  })
}

test "a table's steps don't pass its last index" with scenarios {
  with_tool(() => {
    expect_output(
      "--threads 3 table 32 110 --step 36",
      "32 -7709321041217/510\n68 -78773130858718728141909149208474606244347001/30\n"
        + "104 -3195336313638300112871033527961742746711896060782727383271034701628495683655497212"
        + "24053/1590\n",
    )

    expect_output("table 1 100000000 --step 99999998", "1 -1/2\n99999999 0\n")
    expect_output("table 2 100000000 --step 100000000", "2 1/6\n")
  })
}

test "a table may have only numerators, or only denominators" with scenarios {
  with_tool(() => {
    expect_output(
      "table 1 22 --step 3 --only numerator",
      "1 -1\n4 -1\n7 0\n10 5\n13 0\n16 -3617\n19 0\n22 854513\n",
    )

    expect_output("table 0 0 --only numerator", "0 1\n")
    expect_output("table 0 4 --only denominator", "0 1\n1 2\n2 6\n3 1\n4 30\n")
    expect_output("table 0 24 --only denominator --step 12", "0 1\n12 2730\n24 2730\n")
    expect_output(
      "table 99999996 100000000 --only denominator",
      "99999996 54591810\n99999997 1\n99999998 282\n99999999 1\n"
        + "100000000 394815332706046542049668428841497001870\n",
    )
  })
}

test "a table may have remainders modulo a prime" with scenarios {
  with_tool(() => {
    expect_output("table 0 4 --mod 11", "0 1\n1 5\n2 2\n3 0\n4 4\n")
    expect_output("table 28 34 --step 2 --mod 37", "28 29\n30 2\n32 0\n34 2\n")
    expect_output("table 0 3 --mod 2", "0 1\n1 undefined\n2 undefined\n3 0\n")
    expect_output("table 99999999 100000000 --mod 1000003", "99999999 0\n100000000 608205\n")
  })
}

test "a table of small indexes may have remainders modulo the largest prime" with scenarios {
  with_tool(() => {
    expect_output(
      "table 0 12 --mod 99999989",
      "0 1\n1 49999994\n2 16666665\n3 0\n4 96666656\n5 0\n6 59523803\n7 0\n8 96666656\n9 0\n"
        + "10 25757573\n11 0\n12 85677646\n",
    )
  })
}

test "it refuses a bad table" with scenarios {
  with_tool(() => {
    expect_refusal("table 5 4", "FIRST is above LAST")
    expect_refusal("table 5", "too few arguments for FIRST LAST: expected 2")
    expect_refusal("table -1 4", "FIRST must be 0 to 100000000")
    expect_refusal("table 0 100000001", "LAST must be 0 to 100000000")
    expect_refusal("table 0 ten", "LAST has to be an integer")
    expect_refusal("table 0 10 --step {each(-1, 0, 100_000_001)}", "--step must be 1 to 100000000")
    expect_refusal("table 0 10 --only sign", "--only has to be one of numerator, denominator")
    expect_refusal("table 0 4 --mod 11 --only numerator", "--mod can't be used with --only")
    expect_refusal("table 0 4 --only denominator --mod 11", "--mod can't be used with --only")
  })
}

test "it prints a formula, and a total if it's given an n" with scenarios {
  with_tool(() => {
    expect_output("sum 1", "S(n) = 1/2*n^2 + 1/2*n\n")
    expect_output("sum 2 100", "S(n) = 1/3*n^3 + 1/2*n^2 + 1/6*n\nS(100) = 338350\n")
    expect_output("sum 0 0", "S(n) = n\nS(0) = 0\n")

    long = "9".repeat(6_000)
    expect_output("sum 0 {long}", "S(n) = n\nS({long}) = {long}\n")
  })
}

test "it gives a total for an n that the usual spare divides" with scenarios {
  with_tool(() => {
    expect_output("sum 0 281473567424513", "S(n) = n\nS(281473567424513) = 281473567424513\n")
    expect_output("sum 5 0", "S(n) = 1/6*n^6 + 1/2*n^5 + 5/12*n^4 - 1/12*n^2\nS(0) = 0\n")
    expect_output(
      "sum 2 281473567424513",
      "S(n) = 1/3*n^3 + 1/2*n^2 + 1/6*n\n"
        + "S(281473567424513) = 7433470078251046937011134738790623444205569\n",
    )

    expect_output(
      "sum 3 792273691586818658759532871690",
      "S(n) = 1/4*n^4 + 1/2*n^3 + 1/4*n^2\nS(792273691586818658759532871690) = "
        + "98501070008590165420886000396978300950382705168055777261898674533261348598299447960634347"
        + "402280353432293276089581571025\n",
    )
  })
}

test "it refuses a bad exponent or n" with scenarios {
  with_tool(() => {
    expect_refusal("sum -1 10", "K must be 0 to 100000")
    expect_refusal("sum ten", "K has to be an integer")
    expect_refusal("sum 2 -10", "N: expected a whole number, 0 or more")
    expect_refusal("sum 2 1e6", "N: expected a whole number, 0 or more")
  })
}

test "it refuses an exponent above the limit" with scenarios {
  with_tool(() => {
    expect_refusal("sum 100001", "K must be 0 to 100000")
    expect_refusal("sum {"9".repeat(30)}", "K must be 0 to 100000")
    expect_refusal("sum 800000", "K must be 0 to 100000")
    expect_refusal("--threads 1 sum 100000000 5", "K must be 0 to 100000")
  })
}

test "it gives the limit for any exponent above it" (excess: Nat, n: u64?) with scenarios {
  exponent = excess.add(Nat.from_u64(100_001))
  last = if n is some(number) { " {number}" } else { "" }
  with_tool(() => expect_refusal("sum {exponent}{last}", "K must be 0 to 100000"))
}

const total_limit = "K times the count of N's digits must be at most 1000000000"

test "it refuses a total above the limit" with scenarios {
  with_tool(() => {
    expect_refusal("sum 100000 1{"0".repeat(10_000)}", total_limit)
    expect_refusal("--threads 1 sum 62501 {"9".repeat(16_000)}", total_limit)
  })
}

// These would take minutes, so they're only read.
test "a total at the limit is allowed, and one more digit isn't" {
  (exponent, size) = each((100_000, 10_000), (62_500, 16_000), (7_629, 131_078))
  n = "0".repeat(each(0, 300)) + each("1", "9").pad_end(size, '0')
  expect cli.parse<Options>("bernoulli", ["sum", "{exponent}", n]) succeeds
  expect cli.parse<Options>("bernoulli", ["sum", "{exponent}", n + "0"]) fails cli.Error { .. }
}

test "leading zeros don't count" with scenarios {
  expect is_allowed(max_exponent, "0".repeat(131_071))
  with_tool(() => {
    expect_output(
      "sum 2 {"0".repeat(300)}100",
      "S(n) = 1/3*n^3 + 1/2*n^2 + 1/6*n\nS(100) = 338350\n",
    )
  })
}

test "the help gives the total's limit" with scenarios {
  with_tool(() => {
    help = run_command(each("--help", "sum --help")).stdout
    expect help.contains("K times the count of N's digits is at most {max_total_digits}")
  })
}

test "the help gives the exponent's limit" with scenarios {
  with_tool(() => {
    expect run_command(each("--help", "sum --help")).stdout.contains("(K is 0 to {max_exponent})")
  })
}

test "the help describes --mod" with scenarios {
  with_tool(() => {
    expect run_command(each("--help", "number --help", "table --help")).stdout.contains("--mod P")
  })
}

test "it says when its remainders are lost" with scenarios {
  with_tool(() => {
    process = start_command("{each("number 12", "table 0 100000000")} --mod 37")
    process.close_output()
    expect process.wait_for_exit(1m) == 3
  })
}

test "it says when its output is lost" with scenarios {
  with_tool(() => {
    process = start_command(each("number 12", "table 12 12", "table 0 100000000"))
    process.close_output()
    expect process.wait_for_exit(1m) == 3
  })
}

type Small = Int where 0 <= it <= 40

test "any table that can't be written warns of a cut line" (first: Small, more: Small)
    with scenarios {
  options = each("", " --step 3", " --only numerator", " --only denominator", " --mod 37")
  with_tool(() => {
    expect message_when_closed("table {first} {first + more}{options}")
      == "{incomplete}; drop a last line that has no newline\n"
  })
}

test "any other answer that can't be written is just incomplete" with scenarios {
  with_tool(() => {
    expect message_when_closed(each("number 12", "number 12 --mod 37", "sum 2 100"))
      == "{incomplete}\n"
  })
}

expect "{FailedCheck { index: 12, spare: 1_048_583 }}"
  == "B(12) failed its check modulo the spare prime 1048583"

expect "{FailedSum.formula}"
  == "the formula failed its check modulo the spare prime 281473567424513"

expect "{FailedSum.total(101)}" == "the total failed its check modulo the spare prime 101"
