// Adding months, marking them final, and printing their documents.
import server/scenarios { run_command, write_file }
import ../helpers { ad_file }
import ../main { expect_refusal, output_of, with_series }
import ./refusals { earlier_file_message }

test "the series is kept between runs, and a dry run leaves it alone" with scenarios {
  with_series(() => {
    preview = output_of("add pay 2026-03 mar --dry-run")
    expect output_of("series pay")
      == "month,index,status\n2026-01,100.0000,provisional\n2026-02,110.0000,provisional\n"
    expect output_of("add pay 2026-03 mar") == preview
  })
}

test "months are marked final, and the series goes on from them" with scenarios {
  with_series(() => {
    expect output_of("finalize pay 2026-02") == "Every month up to 2026-02 is final.\n"
    expect_refusal(
      "add pay 2026-02 feb-mended --replace",
      "2026-02 is final, so its file can't be replaced",
    )
    expect_refusal("finalize pay 2026-03", "2026-03 isn't in the series")
    _ = output_of("add pay 2026-03 mar")
    expect output_of("series pay").lines()[1..]
      == ["2026-01,100.0000,final", "2026-02,110.0000,final", "2026-03,121.0000,provisional"]
  })
}

test "a month's documents are the same once it's final" with scenarios {
  with_series(() => {
    write_file("mar", ad_file(["c 03 nurse 121000", "=1+1 02 nurse "]))
    report = output_of("add pay 2026-03 mar")
    for status in ["provisional", "final"] {
      expect output_of("report pay") == report.replace("provisional", status)
      expect output_of("ads pay 2026-02").lines() == [
        "id,file,line,group,excluded",
        "b,2026-02,2,nurse in wa,",
        `"'=1+1","2026-03","3","","no salary"`,
      ]
      expect output_of("groups pay 2026-02").lines() == [
        "group,occupation,region,weight,remembered_ads,remembered_pay,ads,pay",
        "nurse in wa,nurse,wa,1,1,100000.00,1,110000.00",
      ]
      _ = output_of("finalize pay 2026-03")
    }
  })
}

test "an advertiser's text can't rewrite a listing on the terminal" with scenarios {
  with_series(() => {
    write_file("mar", ad_file(["c 03 nurse 121000", "\u{1b}[1A\u{1b}[2Kd 03 nurse 121000"]))
    _ = output_of("add pay 2026-03 mar")
    expect output_of("ads pay").contains("\u{fffd}[1A\u{fffd}[2Kd")
  })
}

test "the groups' sheet has each figure in its own column" with scenarios {
  with_series(() => {
    write_file("mar", ad_file(["c 03 nurse 120000", "d 03 nurse 122000"]))
    write_file("apr", ad_file(["e 04 nurse 130000", "f 04 nurse 131000", "g 04 nurse 132000"]))
    _ = output_of("add pay 2026-03 mar")
    _ = output_of("add pay 2026-04 apr")
    expect output_of("groups pay").lines() == [
      "group,occupation,region,weight,remembered_ads,remembered_pay,ads,pay",
      "nurse in wa,nurse,wa,1,2,121000.00,3,131000.00",
    ]
  })
}

test "a late ad is in one month's listing, even if its file is replaced later" with scenarios {
  with_series(() => {
    write_file("mar", ad_file(["late 02 nurse 110000", "c 03 nurse 121000"]))
    _ = output_of("add pay 2026-03 mar")
    _ = output_of("finalize pay 2026-02")
    _ = output_of("add pay 2026-03 mar --replace")
    expect output_of("ads pay 2026-02").lines()[1..]
      == ["b,2026-02,2,nurse in wa,", "late,2026-03,2,nurse in wa,"]
    expect output_of("ads pay 2026-03").lines()[1..] == ["c,2026-03,3,nurse in wa,"]
  })
}

test "the limits that init was given decide which ads count, in every later run" with scenarios {
  with_series(() => {
    _ = output_of("init own --min-count 2 --min-pay 50000 --max-pay 60000")
    write_file("jan", ad_file(["a 01 vet 50000", "b 01 vet 50000", "c 01 chef 50000"]))
    write_file("feb", ad_file([
      "d 02 vet 50000", "e 02 vet 60000", "f 02 vet 49999", "g 02 vet 60001", "h 02 chef 60000",
    ]))
    _ = output_of("add own 2026-01 jan")
    _ = output_of("finalize own 2026-01")
    expect output_of("add own 2026-02 feb").contains("2026-02: 110.0000")
    expect output_of("ads own").lines()[1..] == [
      "d,2026-02,2,vet in wa,",
      "e,2026-02,3,vet in wa,",
      "f,2026-02,4,,pay is outside the series' limits",
      "g,2026-02,5,,pay is outside the series' limits",
      "h,2026-02,6,,too few ads even when pooled",
    ]
  })
}

test "a month whose index can't be represented is refused" with scenarios {
  with_series(() => {
    _ = output_of("init wild --min-count 1 --min-pay 0.01 --max-pay 100000000")
    write_file("jan", ad_file(["a 01 vet 100000000"]))
    write_file("feb", ad_file(["b 02 vet 0.01"]))
    _ = output_of("add wild 2026-01 jan")
    expect_refusal(
      "add wild 2026-02 feb",
      "pay changes too much in these ads for the index to be worked out",
    )
    expect output_of("series wild") == "month,index,status\n2026-01,100.0000,provisional\n"
  })
}

test "one old ad at the top of the limits doesn't stop the series" with scenarios {
  with_series(() => {
    _ = output_of("init open --min-count 1 --max-pay 100000000")
    write_file("jan", ad_file(["a 01 nurse 80000", "b 01 chief 99999999"]))
    write_file("feb", ad_file(["c 02 nurse 80400"]))
    _ = output_of("add open 2026-01 jan")
    _ = output_of("finalize open 2026-01")
    expect output_of("add open 2026-02 feb").contains("2026-02: 100.5000")
    expect run_command("init higher --max-pay 100000000.01").exit_code == 2
  })
}

test "a refused command says why, and changes nothing" with scenarios {
  with_series(() => {
    write_file("torn", "id,posted,occupation,region,salary\nc,2026-03-01,nur")
    write_file("narrow", "id,posted,occupation,salary\nc,2026-03-01,nurse,90000\n")
    expect_refusal("init pay", "that folder has a series already")
    expect_refusal("report pay 2026-03", "2026-03 isn't in the series")
    _ = output_of("init empty")
    expect_refusal("report empty", "the series has no months yet")
    expect_refusal("series other", "there's no series in that folder. Start one with init")
    expect_refusal("add pay 2026-02 feb", "2026-02 has been added already. See --replace")
    expect_refusal(
      "add pay 2026-04 mar --allow-empty",
      "months are added in order, and the next is 2026-03",
    )
    expect_refusal("add pay 2026-03 feb", earlier_file_message("2026-03", 1, 0))
    write_file("none", ad_file([]))
    expect_refusal(
      "add pay 2026-03 none",
      "the file has no usable ads for that month. To see why, add --allow-empty --dry-run",
    )
    expect_refusal("add pay 2026-03 apr", "\"apr\": no such file or folder")
    expect_refusal(
      "add pay 2026-03 torn",
      "a row has a different number of cells than the header, on line 2",
    )
    expect_refusal("add pay 2026-03 narrow", "the file has no region column")
  })
}
