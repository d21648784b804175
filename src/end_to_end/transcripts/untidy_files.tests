import server/scenarios { write_file }
import /src/main { expect_refusal, on_empty_machine, output_of }
import ../refusals { earlier_file_message }

// Names are spaced unevenly, some ranges are placeholders, and cells make up in April and May.
pub fn write_untidy_files() {
  february = """
    id,posted,occupation,region,salary,salary_max
    a1,2026-02-10,Registered Nurse,Western Australia,100000,
    a2,2026-02-10,Registered\u{a0}Nurse,Western  Australia,100000,
    a3,2026-02-10,Registered \t Nurse \u{200b},Western\u{a0}Australia,100000,
    a4,2026-02-10,Regis\u{200b}tered Nurse,Western Australia,100000,
    a5,2026-02-10,Registered Nurse,NSW,100000,
    a6,2026-02-10,Registered Nurse,NSW,100000,
    a7,2026-02-10,Registered Nurse,NSW,100000,
    a8,2026-02-10,vet,Western Australia,100000,
    a9,2026-02-10,vet,Western Australia,100000,
    a10,2026-02-10,vet,Western Australia,100000,
    a11,2026-02-10,chef,Western Australia,60000,
    a12,2026-02-10,chef,Western Australia,20000,100000
    a13,2026-02-10,chef,Western Australia,19999.99,100000
    a14,2026-02-10,driller,Western Australia,110000,130000
    a15,2026-02-10,driller,Western Australia,110000,130000
    a16,2026-02-10,driller,Western Australia,110000,130000
    a17,2026-02-10,driller,Western Australia,1,999999
    a18,2026-02-10,driller,Western Australia,110000,1000000.01
    a19,2026-02-10,\u{200b},NSW,100000,

    """

  march = """
    id,posted,occupation,region,salary,salary_max
    a1,2026-03-10,Registered Nurse,Western Australia,110000,
    a2,2026-03-10,Registered Nurse,NSW,100000,
    a3,2026-03-10,Registered Nurse,NSW,100000,
    a4,2026-03-10,Registered Nurse,NSW,100000,
    a5,2026-03-10,vet,Western Australia,100000,
    a6,2026-03-10,vet,Western Australia,100000,
    a7,2026-03-10,chef,Western Australia,60000,
    a8,2026-03-10,chef,Western Australia,60000,
    a9,2026-03-10,driller,Western Australia,110000,130000
    a10,2026-03-10,driller,Western Australia,110000,130000
    a11,2026-03-10,driller,Western Australia,110000,130000
    a12,2026-03-10,driller,Western Australia,50000,1900000

    """

  write_file("2026-02.csv", february)
  write_file("2026-03.csv", march)
  write_file("renamed.csv", march.replace("salary_max", "Salary Max"))
  write_file("again.csv", february + "b1,2026-03-01,vet,Western Australia,100000,\n")
  write_file(
    "2026-04.csv",
    """
      id,posted,occupation,region,salary,salary_max
      a1,2026-04-10,Registered Nurse,Western Australia,110000,
      a2,2026-04-10,Registered Nurse,Western Australia,110000,
      a3,2026-04-10,Registered Nurse,Western Australia,110000,
      a4,2026-04-10,Registered Nurse,Western Australia,110000,
      a5,2026-04-10,Registered Nurse,NSW,101000,
      a6,2026-04-10,Registered Nurse,NSW,101000,
      a7,2026-04-10,Registered Nurse,NSW,101000,
      a8,2026-04-10,chef,Western Australia,60000,
      a9,2026-04-10,chef,Western Australia,60000,
      a10,2026-04-10,driller,Western Australia,112400,132400
      a11,2026-04-10,driller,Western Australia,112400,132400
      a12,2026-04-10,driller,Western Australia,112400,132400

      """,
  )
  write_file(
    "2026-05.csv",
    """
      id,posted,occupation,region,salary,salary_max
      a1,2026-05-10,Registered Nurse,Western Australia,110000,
      a2,2026-05-10,Registered Nurse,Western Australia,110000,
      a3,2026-05-10,Registered Nurse,Western Australia,110000,
      a4,2026-05-10,Registered Nurse,Western Australia,110000,
      a5,2026-05-10,Registered Nurse,NSW,101000,
      a6,2026-05-10,Registered Nurse,NSW,101000,
      a7,2026-05-10,Registered Nurse,NSW,101000,
      a8,2026-05-10,vet,Western Australia,100000,
      a9,2026-05-10,vet,Western Australia,100000,
      a10,2026-05-10,vet,Western Australia,100000,
      a11,2026-05-10,chef,Western Australia,60000,
      a12,2026-05-10,chef,Western Australia,60000,
      a13,2026-05-10,driller,Western Australia,112400,132400
      a14,2026-05-10,driller,Western Australia,112400,132400
      a15,2026-05-10,driller,Western Australia,112400,132400

      """,
  )
}

test "a series goes through untidy files, two wrong ones and two months of making up"
    with scenarios {
  on_empty_machine(() => {
    write_untidy_files()
    _ = output_of("init pay --min-count 3")
    expect output_of("add pay 2026-02 2026-02.csv") == """
      Advertised pay index for 2026-02: 100.0000 (provisional, 2026-02 = 100)

      This is the base month. Its ads set the first remembered figures and weights.

      Ads
        Counted in 0 groups (0 pooled)                       0
        Excluded: no occupation                              1
        Excluded: pay is outside the series' limits          3
        Excluded: no remembered figure to compare with yet  15
        Total                                               19

      No revisions.

      """

    expect_refusal(
      "add pay 2026-03 renamed.csv",
      "the file has no salary_max column, unlike the file for 2026-02. If it's the right file, add --allow-empty",
    )
    expect_refusal("add pay 2026-03 again.csv", earlier_file_message("2026-03", 19, 1))
    expect output_of("add pay 2026-03 2026-03.csv") == """
      Advertised pay index for 2026-03: 101.3192 (provisional, 2026-02 = 100)

      Change since 2026-02
        Pay for the same jobs   +1.32%
        Mix of jobs advertised  -0.89%
        Plain average of ads    +0.43%  $98,667 to $99,091

      Largest contributions
        Group                                    Ads     Pay   Points
        pooled occupations in western australia    5  +2.38%  +1.3192
        driller in western australia               3  +0.00%  +0.0000
        registered nurse in nsw                    3  +0.00%  +0.0000

      Ads
        Counted in 3 groups (1 pooled)               11
        Excluded: pay is outside the series' limits   1
        Total                                        12

      No revisions.

      """

    expect output_of("add pay 2026-04 2026-04.csv") == """
      Advertised pay index for 2026-04: 104.5276 (provisional, 2026-02 = 100)

      Change since 2026-03
        Pay for the same jobs   +3.17%
        Mix of jobs advertised  +0.29%
        Plain average of ads    +3.46%  $99,091 to $102,517

      Largest contributions
        Group                                  Ads     Pay   Points
        registered nurse in western australia    4  +7.44%  +2.0730
        driller in western australia             3  +2.00%  +0.8014
        registered nurse in nsw                  3  +1.00%  +0.3339

      Ads
        Counted in 3 groups (0 pooled)          10
        Excluded: too few ads even when pooled   2
        Total                                   12

      No revisions.

      """

    expect output_of("add pay 2026-05 2026-05.csv") == """
      Advertised pay index for 2026-05: 103.7227 (provisional, 2026-02 = 100)

      Change since 2026-04
        Pay for the same jobs   -0.77%
        Mix of jobs advertised  +0.28%
        Plain average of ads    -0.49%  $102,517 to $102,013

      Largest contributions
        Group                                  Ads     Pay   Points
        vet in western australia                 3  -3.81%  -0.8049
        driller in western australia             3  +0.00%  +0.0000
        registered nurse in nsw                  3  +0.00%  +0.0000
        registered nurse in western australia    4  +0.00%  +0.0000

      Ads
        Counted in 4 groups (0 pooled)          13
        Excluded: too few ads even when pooled   2
        Total                                   15

      No revisions.

      """

    expect output_of("groups pay 2026-05") == """
      group,occupation,region,weight,remembered_ads,remembered_pay,ads,pay
      driller in western australia,driller,western australia,3,3,122400.00,3,122400.00
      registered nurse in nsw,registered nurse,nsw,3,3,101000.00,3,101000.00
      registered nurse in western australia,registered nurse,western australia,4,4,110000.00,4,110000.00
      vet in western australia,vet,western australia,3,3,103963.20,3,100000.00

      """
  })
}
