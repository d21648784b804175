import server/scenarios { CommandResult, run_command, write_file }
import /src/helpers { Posting, csv_of }
import /src/main { on_empty_machine, output_of }
import ../refusals { later_file_message }

// Beside the nurses, there are always three vets and four drillers at 100,000.
fn with_nurses(month: Str, count: Int, salary: Str) -> Text {
  nurse = Posting { id: "n", month, region: "nsw", salary }
  vet = Posting { id: "v", month, occupation: "vet", region: "nsw", salary: "100000" }
  driller = Posting { id: "d", month, occupation: "driller", salary: "100000" }
  csv_of(nurse.times(count) + vet.times(3) + driller.times(4))
}

test "a series goes through a padded correction, a wrong file and two thin months" with scenarios {
  on_empty_machine(() => {
    mistaken = with_nurses("2026-02", 6, "100000")
      .replace("v1,2026-02-15,vet,nsw,100000", "v1,2026-02-15,vet,nsw,90000")
    write_file("2026-02.csv", mistaken + "v1\u{a0},2026-02-11\u{a0},vet,nsw,\u{a0}100000\n")
    write_file("2026-03.csv", with_nurses("2026-03", 1, "110000"))
    write_file("2026-04.csv", with_nurses("2026-04", 2, "110000"))
    write_file("2026-05.csv", with_nurses("2026-05", 6, "110000"))
    write_file("2026-06.csv", with_nurses("2026-06", 6, "100000"))
    write_file(
      "next.csv",
      """
        id,posted,occupation,region,salary
        n1,2026-03-31,nurse,nsw,110000
        n2,2026-04-01,nurse,nsw,110000
        n3,2026-04-02,nurse,nsw,

        """,
    )

    expect output_of("init p --min-count 4")
      == "Started a series. The first month that you add is its base.\n"
    expect output_of("add p 2026-02 2026-02.csv") == """
      Advertised pay index for 2026-02: 100.0000 (provisional, 2026-02 = 100)

      This is the base month. Its ads set the first remembered figures and weights.

      Ads
        Counted in 0 groups (0 pooled)                       0
        Excluded: a later row has the same id                1
        Excluded: no remembered figure to compare with yet  13
        Total                                               14

      No revisions.

      """

    expect run_command("add p 2026-03 next.csv")
      == CommandResult { exit_code: 1, stderr: "payindex: {later_file_message("2026-03", 2, 1)}\n" }

    expect output_of("add p 2026-03 2026-03.csv") == """
      Advertised pay index for 2026-03: 101.7308 (provisional, 2026-02 = 100)

      Change since 2026-02
        Pay for the same jobs   +1.73%
        Mix of jobs advertised  -0.48%
        Plain average of ads    +1.25%  $100,000 to $101,250

      Largest contributions
        Group                      Ads     Pay   Points
        pooled occupations in nsw    4  +2.50%  +1.7308
        driller in wa                4  +0.00%  +0.0000

      Ads
        Counted in 2 groups (1 pooled)  8
        Total                           8

      No revisions.

      """

    expect output_of("add p 2026-04 2026-04.csv") == """
      Advertised pay index for 2026-04: 101.7308 (provisional, 2026-02 = 100)

      Change since 2026-03
        Pay for the same jobs   +0.00%
        Mix of jobs advertised  +0.96%
        Plain average of ads    +0.96%  $101,250 to $102,222

      Largest contributions
        Group                      Ads     Pay   Points
        driller in wa                4  +0.00%  +0.0000
        pooled occupations in nsw    5  +0.00%  +0.0000

      Ads
        Counted in 2 groups (1 pooled)  9
        Total                           9

      No revisions.

      """

    expect output_of("add p 2026-05 2026-05.csv") == """
      Advertised pay index for 2026-05: 105.2121 (provisional, 2026-02 = 100)

      Change since 2026-04
        Pay for the same jobs   +3.42%
        Mix of jobs advertised  -1.08%
        Plain average of ads    +2.34%  $102,222 to $104,615

      Largest contributions
        Group          Ads     Pay   Points
        nurse in nsw     6  +7.32%  +3.4813
        driller in wa    4  +0.00%  +0.0000

      Ads
        Counted in 2 groups (0 pooled)          10
        Excluded: too few ads even when pooled   3
        Total                                   13

      No revisions.

      """

    expect output_of("groups p 2026-05") == """
      group,occupation,region,weight,remembered_ads,remembered_pay,ads,pay
      driller in wa,driller,wa,4,4,100000.00,4,100000.00
      nurse in nsw,nurse,nsw,6,6,102500.00,6,110000.00

      """

    expect output_of("add p 2026-06 2026-06.csv") == """
      Advertised pay index for 2026-06: 99.2567 (provisional, 2026-02 = 100)

      Change since 2026-05
        Pay for the same jobs   -5.66%
        Mix of jobs advertised  +1.25%
        Plain average of ads    -4.41%  $104,615 to $100,000

      Largest contributions
        Group          Ads     Pay   Points
        nurse in nsw     6  -9.09%  -5.9554
        driller in wa    4  +0.00%  +0.0000

      Ads
        Counted in 2 groups (0 pooled)          10
        Excluded: too few ads even when pooled   3
        Total                                   13

      No revisions.

      """
  })
}
