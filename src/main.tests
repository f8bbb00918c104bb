// These tests run the real main on a simulated machine.
import big { Nat }
import server/scenarios { CommandResult, run_command, start_command }
import ./indexes { max_exponent, max_total_digits, total_is_short_enough }

fn with_tool(scene: fn()) { scenarios.run(main, autostart: false, scene) }

fn expect_output(arguments: Str, stdout: Str) {
  expect run_command(arguments) == CommandResult { stdout }
}

fn expect_refusal(arguments: Str, message: Str) {
  expect run_command(arguments)
    == CommandResult { exit_code: 2, stderr: "bernoulli: {message} (see --help)\n" }
}

const incomplete = `bernoulli: the output is incomplete: "standard output": it's closed`
const cut_warning = "{incomplete}; drop a last line that has no newline\n"

fn message_when_closed(arguments: Str) -> Text {
  process = start_command(arguments)
  process.close_output()
  expect process.wait_for_exit(1m) == 3
  process.stderr()
}

test "it prints a number in lowest terms" with scenarios {
  with_tool(() => {
    expect_output("number 0", "1\n")
    expect_output("number 1", "-1/2\n")
    expect_output("number 2", "1/6\n")
    expect_output("number 12", "-691/2730\n")
    expect_output("number 50 --threads 2", "495057205241079648212477525/66\n")
    expect_output("number 99999999", "0\n")
  })
}

test "a denominator may have more than 64 bits" with scenarios {
  with_tool(() => {
    expect_output(
      "number 720",
      "-9422260945644983611335741957770954095262097178435437705517952373091595695957359626671"
        + "00857011740092523505162430659394902259310413320256478122099100726766436332203574903680"
        + "65352456030161857750186884397770323522720474440597772216673886248943355124362951423472"
        + "44597842331918456102570382513725854109997613669765317094988528933154206067073068646875"
        + "85501767487852353170763547383597377327545431136949345200695622044752568331881429482555"
        + "37192615654304184004675422906241335690138676683218751138713431356018006255356863939518"
        + "09922231390039351320964920240363731298974205892664101799106907849283312297252752214094"
        + "93821149851364199183766503442138936756729420100277652818634409500606377563147912224271"
        + "86935468909705563417262257915617289513776896535547537706409066911725359914171333990844"
        + "73870347437944586128322268557414168908971407422900832643191889614716745517706179841877"
        + "05543836076391507907660697315851584084817849246731847966926073355397526839276787152190"
        + "58502369587987110615090810812621107825783301734356484458395569745315259174667373931746"
        + "32693094345010571649251219282674867726556826737780521753433016552550116239291670958338"
        + "408125823041873885411916526616325773880811670448985655804569875199493722473/8860402311"
        + "6809390190\n",
    )
  })
}

test "it refuses a bad index or number of threads" with scenarios {
  with_tool(() => {
    expect_refusal("", "a command is needed")
    expect_refusal("number ten", "INDEX has to be an integer")
    expect_refusal("number -2", "INDEX must be 0 to 100000000")
    expect_refusal("number 100000001", "INDEX must be 0 to 100000000")
    expect_refusal("number 2 --threads 0", "--threads must be at least 1")
  })
}

test "it prints a number's remainder modulo a prime" with scenarios {
  with_tool(() => {
    expect_output("number 12 --mod 691", "0\n")
    expect_output("number 0 --mod 2", "1\n")
    expect_output("number 1 --mod 11", "5\n")
    expect_output("number 99999999 --mod 99999989", "0\n")
    expect_output("number 100000000 --mod 1000003", "608205\n")
  })
}

test "there's no remainder if the prime divides the denominator" with scenarios {
  with_tool(() => {
    expect_output("number 1 --mod 2", "undefined\n")
    expect_output("number 12 --mod {each(2, 3, 5, 7, 13)}", "undefined\n")
  })
}

test "it refuses a modulus that isn't a prime within the limit" with scenarios {
  // The last two are the square of a prime, and the first prime past the limit.
  modulus = each(-7, 0, 1, 15, 561, 100_000_000, 1 << 40, 99_460_729, 100_000_007)
  with_tool(() => {
    for request in ["number 10", "table 0 10"] {
      expect_refusal("{request} --mod {modulus}", "--mod: expected a prime from 2 to 100000000")
    }
  })
}

test "a sum takes no modulus" with scenarios {
  with_tool(() => expect_refusal("sum {each("2", "2 10")} --mod 11", "unknown option --mod"))
}

test "it prints a table" with scenarios {
  with_tool(() => {
    expect_output(
      "table 0 12",
      "0 1\n1 -1/2\n2 1/6\n3 0\n4 -1/30\n5 0\n6 1/42\n7 0\n8 -1/30\n9 0\n10 5/66\n11 0\n"
        + "12 -691/2730\n",
    )

    expect_output("table 12 12", "12 -691/2730\n")
    expect_output("table 0 0", "0 1\n")
  })
}

test "a table's later lines may come from a group" with scenarios {
  with_tool(() => {
    expect_output(
      "table 0 120 --step 2",
      """
        0 1
        2 1/6
        4 -1/30
        6 1/42
        8 -1/30
        10 5/66
        12 -691/2730
        14 7/6
        16 -3617/510
        18 43867/798
        20 -174611/330
        22 854513/138
        24 -236364091/2730
        26 8553103/6
        28 -23749461029/870
        30 8615841276005/14322
        32 -7709321041217/510
        34 2577687858367/6
        36 -26315271553053477373/1919190
        38 2929993913841559/6
        40 -261082718496449122051/13530
        42 1520097643918070802691/1806
        44 -27833269579301024235023/690
        46 596451111593912163277961/282
        48 -5609403368997817686249127547/46410
        50 495057205241079648212477525/66
        52 -801165718135489957347924991853/1590
        54 29149963634884862421418123812691/798
        56 -2479392929313226753685415739663229/870
        58 84483613348880041862046775994036021/354
        60 -1215233140483755572040304994079820246041491/56786730
        62 12300585434086858541953039857403386151/6
        64 -106783830147866529886385444979142647942017/510
        66 1472600022126335654051619428551932342241899101/64722
        68 -78773130858718728141909149208474606244347001/30
        70 1505381347333367003803076567377857208511438160235/4686
        72 -5827954961669944110438277244641067365282488301844260429/140100870
        74 34152417289221168014330073731472635186688307783087/6
        76 -24655088825935372707687196040585199904365267828865801/30
        78 414846365575400828295179035549542073492199375372400483487/3318
        80 -4603784299479457646935574969019046849794257872751288919656867/230010
        82 1677014149185145836823154509786269900207736027570253414881613/498
        84 -2024576195935290360231131160111731009989917391198090877281083932477/3404310
        86 660714619417678653573847847426261496277830686653388931761996983/6
        88 -1311426488674017507995511424019311843345750275572028644296919890574047/61410
        90 1179057279021082799884123351249215083775254949669647116231545215727922535/272118
        92 -1295585948207537527989427828538576749659341483719435143023316326829946247/1410
        94 1220813806579744469607301679413201203958508415202696621436215105284649447/6
        96 -211600449597266513097597728109824233673043954389060234150638733420050668349987259/4501770
        98 67908260672905495624051117546403605607342195728504487509073961249992947058239/6
        100 -94598037819122125295227433069493721872702841533066936133385696204311395415197247711/33330
        102 3204019410860907078243020782116241775491817197152717450679002501086861530836678158791/4326
        104 -319533631363830011287103352796174274671189606078272738327103470162849568365549721224053/1590
        106 36373903172617414408151820151593427169231298640581690038930816378281879873386202346572901/642
        108 -3469342247847828789552088659323852541399766785760491146870005891371501266319724897592306597338057/209191710
        110 7645992940484742892248134246724347500528752413412307906683593870759797606269585779977930217515/1518
        112 -2650879602155099713352597214685162014443151499192509896451788427680966756514875515366781203552600109/1671270
        114 21737832319369163333310761086652991475721156679090831360806110114933605484234593650904188618562649/42
        116 -309553916571842976912513458033841416869004128064329844245504045721008957524571968271388199595754752259/1770
        118 366963119969713111534947151585585006684606361080699204301059440676414485045806461889371776354517095799/6
        120 -51507486535079109061843996857849983274095170353262675213092869167199297474922985358811329367077682677803282070131/2328255930

        """,
    )
  })
}

test "a table's steps don't pass its last index" with scenarios {
  with_tool(() => {
    expect_output(
      "--threads 3 table 32 110 --step 36",
      "32 -7709321041217/510\n68 -78773130858718728141909149208474606244347001/30\n"
        + "104 -3195336313638300112871033527961742746711896060782727383271034701628495683655497212"
        + "24053/1590\n",
    )

    expect_output("table 1 100000000 --step 99999998", "1 -1/2\n99999999 0\n")
    expect_output("table 2 100000000 --step 100000000", "2 1/6\n")
  })
}

test "a table may have only numerators, or only denominators" with scenarios {
  with_tool(() => {
    expect_output(
      "table 1 22 --step 3 --only numerator",
      "1 -1\n4 -1\n7 0\n10 5\n13 0\n16 -3617\n19 0\n22 854513\n",
    )

    expect_output("table 0 0 --only numerator", "0 1\n")
    expect_output("table 0 4 --only denominator", "0 1\n1 2\n2 6\n3 1\n4 30\n")
    expect_output("table 0 24 --only denominator --step 12", "0 1\n12 2730\n24 2730\n")
    expect_output(
      "table 99999996 100000000 --only denominator",
      "99999996 54591810\n99999997 1\n99999998 282\n99999999 1\n"
        + "100000000 394815332706046542049668428841497001870\n",
    )
  })
}

test "a table may have remainders modulo a prime" with scenarios {
  with_tool(() => {
    expect_output("table 0 4 --mod 11", "0 1\n1 5\n2 2\n3 0\n4 4\n")
    expect_output("table 28 34 --step 2 --mod 37", "28 29\n30 2\n32 0\n34 2\n")
    expect_output("table 0 3 --mod 2", "0 1\n1 undefined\n2 undefined\n3 0\n")
    expect_output("table 99999999 100000000 --mod 1000003", "99999999 0\n100000000 608205\n")
  })
}

test "a table of small indexes may have remainders modulo the largest prime" with scenarios {
  with_tool(() => {
    expect_output(
      "table 0 12 --mod 99999989",
      "0 1\n1 49999994\n2 16666665\n3 0\n4 96666656\n5 0\n6 59523803\n7 0\n8 96666656\n9 0\n"
        + "10 25757573\n11 0\n12 85677646\n",
    )
  })
}

test "a table of remainders may pass its prime, or the index 100,000" with scenarios {
  with_tool(() => {
    expect_output(
      "table 0 42 --mod 31",
      "0 1\n1 15\n2 26\n3 0\n4 1\n5 0\n6 17\n7 0\n8 1\n9 0\n10 9\n11 0\n12 11\n13 0\n14 27\n"
        + "15 0\n16 14\n17 0\n18 23\n19 0\n20 13\n21 0\n22 22\n23 0\n24 14\n25 0\n26 8\n27 0\n"
        + "28 14\n29 0\n30 undefined\n31 0\n32 13\n33 0\n34 24\n35 0\n36 9\n37 0\n38 28\n39 0\n"
        + "40 5\n41 0\n42 23\n",
    )

    expect_output(
      "table 99996 100004 --step 2 --mod 1000003",
      "99996 753550\n99998 900570\n100000 718135\n100002 169112\n100004 277965\n",
    )
  })
}

test "it refuses a bad table" with scenarios {
  with_tool(() => {
    expect_refusal("table 5 4", "FIRST is above LAST")
    expect_refusal("table 5", "too few arguments for FIRST LAST: expected 2")
    expect_refusal("table -1 4", "FIRST must be 0 to 100000000")
    expect_refusal("table 0 100000001", "LAST must be 0 to 100000000")
    expect_refusal("table 0 ten", "LAST has to be an integer")
    expect_refusal("table 0 10 --step {each(-1, 0, 100_000_001)}", "--step must be 1 to 100000000")
    expect_refusal("table 0 10 --only sign", "--only has to be one of numerator, denominator")
    expect_refusal("table 0 4 --mod 11 --only numerator", "--mod can't be used with --only")
    expect_refusal("table 0 4 --only denominator --mod 11", "--mod can't be used with --only")
  })
}

test "it prints a formula, and a total if it's given an n" with scenarios {
  with_tool(() => {
    expect_output("sum 1", "S(n) = 1/2*n^2 + 1/2*n\n")
    expect_output("sum 2 100", "S(n) = 1/3*n^3 + 1/2*n^2 + 1/6*n\nS(100) = 338350\n")
    expect_output("sum 0 0", "S(n) = n\nS(0) = 0\n")

    long = "9".repeat(6_000)
    expect_output("sum 0 {long}", "S(n) = n\nS({long}) = {long}\n")
  })
}

test "a formula may have whole coefficients, and several batches of them" with scenarios {
  with_tool(() => {
    expect_output(
      "sum 10",
      "S(n) = 1/11*n^11 + 1/2*n^10 + 5/6*n^9 - n^7 + n^5 - 1/2*n^3 + 5/66*n\n",
    )

    expect_output(
      "--threads 2 sum 41 123456789012345678901234567890",
      "S(n) = 1/42*n^42 + 1/2*n^41 + 41/12*n^40 - 533/6*n^38 + 374699/126*n^36 - "
        + "374699/4*n^34 + 31849415/12*n^32 - 20992194422/315*n^30 + 4405019090/3*n^28 - "
        + "281169777327/10*n^26 + 19443147379825/42*n^24 - 71201322510487/11*n^22 + "
        + "75749069674135*n^20 - 30623186266044035/42*n^18 + 11302974598120881/2*n^16 - "
        + "103070767694537974/3*n^14 + 109763801749445114830/693*n^12 - "
        + "31775423733052655513/60*n^10 + 4829285314211282665/4*n^8 - "
        + "1078926133675192572293/630*n^6 + 7808433780387754735/6*n^4 - "
        + "261082718496449122051/660*n^2\nS(123456789012345678901234567890) = 1661038705662271091"
        + "40837603025626188947170600802031599497811855862821431238766190706346813402626032369502"
        + "71327918760900890736644122323803900265256709306709661081838043300340956465503621817599"
        + "52530823299510700530272615750289657908231845834472720152823086534147016923095961556003"
        + "85909201582817195749384241096198940286671792842636279862370768697903393756343336932058"
        + "43920045312427695810250539993339507818378561435197982662348011789699715003977103325798"
        + "90422982774540640509530182825816650799605756075958307443869618992681783101825441242482"
        + "76572685933929444251303703548204682395865759691456692502140846640772852054265192814999"
        + "35117419977412294340572308237373857715991434729031809829532187929610890202554465871336"
        + "70941256067193614398647415717969382615290205271938861334559485006190581679310441065671"
        + "75650766855203402635657809512753000794535814712891434528725693491168835215643555740788"
        + "68657378606714467363621399605920928972193083892436690880338565273563824535151467860811"
        + "59082828114064967588721932095937910448397366952172777998828950673102584427774503793445"
        + "01963080944135510584129454397821270826489508530769547230202342689240253883667593366543"
        + "257067926079352857246212049170672017873339293823135944615422603787748997622725810065\n",
    )
  })
}

test "it gives a total for an n that the usual spare divides" with scenarios {
  with_tool(() => {
    expect_output("sum 0 281473567424513", "S(n) = n\nS(281473567424513) = 281473567424513\n")
    expect_output("sum 5 0", "S(n) = 1/6*n^6 + 1/2*n^5 + 5/12*n^4 - 1/12*n^2\nS(0) = 0\n")
    expect_output(
      "sum 2 281473567424513",
      "S(n) = 1/3*n^3 + 1/2*n^2 + 1/6*n\n"
        + "S(281473567424513) = 7433470078251046937011134738790623444205569\n",
    )

    expect_output(
      "sum 3 792273691586818658759532871690",
      "S(n) = 1/4*n^4 + 1/2*n^3 + 1/4*n^2\nS(792273691586818658759532871690) = "
        + "98501070008590165420886000396978300950382705168055777261898674533261348598299447960634347"
        + "402280353432293276089581571025\n",
    )
  })
}

test "it refuses a bad exponent or n" with scenarios {
  with_tool(() => {
    expect_refusal("sum -1 10", "K must be 0 to 100000")
    expect_refusal("sum ten", "K has to be an integer")
    expect_refusal("sum 2 -10", "N: expected a whole number, 0 or more")
    expect_refusal("sum 2 1e6", "N: expected a whole number, 0 or more")
  })
}

test "it refuses an exponent above the limit" with scenarios {
  with_tool(() => {
    expect_refusal("sum 100001", "K must be 0 to 100000")
    expect_refusal("sum {"9".repeat(30)}", "K must be 0 to 100000")
    expect_refusal("sum 800000", "K must be 0 to 100000")
    expect_refusal("--threads 1 sum 100000000 5", "K must be 0 to 100000")
  })
}

test "it gives the limit for any exponent above it" (excess: Nat, n: u64?) with scenarios {
  exponent = excess.add(Nat.from_u64(100_001))
  last = if n is some(number) { " {number}" } else { "" }
  with_tool(() => expect_refusal("sum {exponent}{last}", "K must be 0 to 100000"))
}

const total_limit = "K times the count of N's digits must be at most 1000000000"

test "it refuses a total above the limit" with scenarios {
  with_tool(() => {
    expect_refusal("sum 100000 1{"0".repeat(10_000)}", total_limit)
    expect_refusal("--threads 1 sum 62501 {"9".repeat(16_000)}", total_limit)
  })
}

// These would take minutes, so they're only read.
test "a total at the limit is allowed, and one more digit isn't" {
  (exponent, size) = each((100_000, 10_000), (62_500, 16_000), (7_629, 131_078))
  n = "0".repeat(each(0, 300)) + each("1", "9").pad_end(size, '0')
  expect cli.parse<Options>("bernoulli", ["sum", "{exponent}", n]) succeeds
  expect cli.parse<Options>("bernoulli", ["sum", "{exponent}", n + "0"]) fails cli.Error { .. }
}

test "leading zeros don't count" with scenarios {
  expect total_is_short_enough(max_exponent, "0".repeat(131_071))
  with_tool(() => {
    expect_output(
      "sum 2 {"0".repeat(300)}100",
      "S(n) = 1/3*n^3 + 1/2*n^2 + 1/6*n\nS(100) = 338350\n",
    )
  })
}

test "the help gives the total's limit" with scenarios {
  with_tool(() => {
    help = run_command(each("--help", "sum --help")).stdout
    expect help.contains("K times the count of N's digits is at most {max_total_digits}")
  })
}

test "the help gives the exponent's limit" with scenarios {
  with_tool(() => {
    expect run_command(each("--help", "sum --help")).stdout.contains("(K is 0 to {max_exponent})")
  })
}

test "the help describes --mod" with scenarios {
  with_tool(() => {
    expect run_command(each("--help", "number --help", "table --help")).stdout.contains("--mod P")
  })
}

test "a table stops when its output is lost, however long it is" with scenarios {
  request = each("table 12 12", "table 0 100000000", "table 0 100000000 --mod 37")
  with_tool(() => { expect message_when_closed(request) == cut_warning })
}

type Small = Int where 0 <= it <= 40

test "any table that can't be written warns of a cut line" (first: Small, more: Small)
    with scenarios {
  options = each("", " --step 3", " --only numerator", " --only denominator", " --mod 37")
  with_tool(() => {
    expect message_when_closed("table {first} {first + more}{options}") == cut_warning
  })
}

test "any other answer that can't be written is just incomplete" with scenarios {
  with_tool(() => {
    expect message_when_closed(each("number 12", "number 12 --mod 37", "sum 2 100"))
      == "{incomplete}\n"
  })
}

expect "{FailedCheck { index: 12, spare: 1_048_583 }}"
  == "B(12) failed its check modulo the spare prime 1048583"

expect "{FailedSum.formula}"
  == "the formula failed its check modulo the spare prime 281473567424513"

expect "{FailedSum.total(101)}" == "the total failed its check modulo the spare prime 101"
