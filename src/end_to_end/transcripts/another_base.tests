import server/scenarios { CommandResult, run_command, write_file }
import /src/main { on_empty_machine, output_of }

test "the series, and each occupation's index, are shown on another base month" with scenarios {
  on_empty_machine(() => {
    write_file(
      "2026-05.csv",
      """
        id,posted,occupation,region,salary
        a1,2026-05-10,Nurse,NSW,80000
        a2,2026-05-10,Nurse,NSW,80000
        a3,2026-05-10,Chef,VIC,60000
        a4,2026-05-10,Chef,VIC,60000
        a5,2026-05-10,Driller,WA,150000
        a6,2026-05-10,Driller,WA,150000
        a7,2026-05-10,Vet,NSW,100000

        """,
    )

    write_file(
      "2026-06.csv",
      """
        id,posted,occupation,region,salary
        a1,2026-06-10,Nurse,NSW,96000
        a2,2026-06-10,Nurse,NSW,96000
        a3,2026-06-10,Chef,VIC,57000
        a4,2026-06-10,Chef,VIC,57000
        a5,2026-06-10,Driller,WA,153000
        a6,2026-06-10,Vet,NSW,104000
        a7,2026-06-10,Vet,NSW,104000

        """,
    )

    write_file(
      "2026-07.csv",
      """
        id,posted,occupation,region,salary
        a1,2026-07-10,Nurse,NSW,98763.12
        a2,2026-07-10,Nurse,NSW,98763.12
        a3,2026-07-10,Chef,VIC,61000
        a4,2026-07-10,Chef,VIC,61000
        a5,2026-07-10,Driller,WA,159000
        a6,2026-07-10,Driller,WA,159000
        a7,2026-07-10,Vet,NSW,107000
        a8,2026-07-10,Vet,NSW,107000
        a9,2026-07-10,Pilot,QLD,140000
        a10,2026-07-10,Pilot,QLD,140000

        """,
    )

    expect output_of("init p --min-count 2")
      == "Started a series. The first month that you add is its base.\n"

    expect output_of("add p 2026-05 2026-05.csv") == """
      Advertised pay index for 2026-05: 100.0000 (provisional, 2026-05 = 100)

      This is the base month. Its ads set the first remembered figures and weights.

      Ads
        Counted in 0 groups (0 pooled)                      0
        Excluded: no remembered figure to compare with yet  7
        Total                                               7

      No revisions.

      """

    expect output_of("add p 2026-06 2026-06.csv") == """
      Advertised pay index for 2026-06: 105.4706 (provisional, 2026-05 = 100)

      Change since 2026-05
        Pay for the same jobs   +5.47%
        Mix of jobs advertised  -7.38%
        Plain average of ads    -1.91%  $97,143 to $95,286

      Largest contributions
        Group                 Ads      Pay   Points
        nurse in nsw            2  +20.00%  +4.7059
        all the rest, pooled    3   +2.80%  +1.6471
        chef in vic             2   -5.00%  -0.8824

      Ads
        Counted in 3 groups (1 pooled)  7
        Total                           7

      No revisions.

      """

    expect output_of("add p 2026-07 2026-07.csv") == """
      Advertised pay index for 2026-07: 109.3063 (provisional, 2026-05 = 100)

      Change since 2026-06
        Pay for the same jobs    +3.64%
        Mix of jobs advertised  +15.11%
        Plain average of ads    +18.75%  $95,286 to $113,153

      Largest contributions
        Group          Ads     Pay   Points
        driller in wa    2  +3.11%  +1.4094
        chef in vic      2  +7.02%  +1.1745
        nurse in nsw     2  +2.88%  +0.8113
        vet in nsw       2  +2.88%  +0.4404

      Ads
        Counted in 4 groups (0 pooled)                       8
        Excluded: no remembered figure to compare with yet   2
        Total                                               10

      No revisions.

      """

    expect output_of("finalize p 2026-06") == "Every month up to 2026-06 is final.\n"

    expect output_of("series p --base 2026-06") == """
      month,index,status
      2026-05,94.8132,final
      2026-06,100.0000,final
      2026-07,103.6367,provisional

      """

    expect output_of("series p --by occupation --base 2026-06") == """
      occupation,month,index,status,ads
      chef,2026-05,105.2632,final,0
      chef,2026-06,100.0000,final,2
      chef,2026-07,107.0176,provisional,2
      driller,2026-05,100.0000,final,0
      driller,2026-06,100.0000,final,0
      driller,2026-07,106.0000,provisional,2
      nurse,2026-05,83.3333,final,0
      nurse,2026-06,100.0000,final,2
      nurse,2026-07,102.8782,provisional,2
      pilot,2026-07,,provisional,0
      vet,2026-06,100.0000,final,0
      vet,2026-07,102.8846,provisional,2

      """

    expect run_command("series p --base 2026-04 --by region")
      == CommandResult { exit_code: 1, stderr: "payindex: 2026-04 isn't in the series\n" }
  })
}
