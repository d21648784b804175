import server/scenarios { write_file }
import /src/main { on_empty_machine, output_of }

test "late ads and corrections revise the indexes of occupations and regions" with scenarios {
  on_empty_machine(() => {
    write_file(
      "2026-11.csv",
      """
        id,posted,occupation,region,salary
        n1,2026-11-10,Nurse,NSW,90000
        n2,2026-11-10,Nurse,NSW,90000
        n3,2026-11-10,Nurse,VIC,80000
        c1,2026-11-10,Chef,VIC,60000
        c2,2026-11-10,Chef,NSW,70000
        d1,2026-11-10,Driller,WA,150000
        d2,2026-11-10,Driller,WA,150000
        v1,2026-11-10,Vet,NSW,100000

        """,
    )
    write_file(
      "2026-12.csv",
      """
        id,posted,occupation,region,salary
        n1,2026-12-10,Nurse,NSW,99000
        n2,2026-12-10,Nurse,NSW,99000
        n3,2026-12-10,Nurse,VIC,80000
        c1,2026-12-10,Chef,VIC,63000
        c2,2026-12-10,Chef,NSW,70000
        d1,2026-12-10,Driller,WA,165000
        v1,2026-12-10,Vet,NSW,100000
        p1,2026-12-10,Pilot,QLD,140000

        """,
    )
    write_file(
      "2027-01.csv",
      """
        id,posted,occupation,region,salary
        n1,2027-01-10,Nurse,NSW,99000
        n2,2027-01-10,Nurse,NSW,99000
        n3,2027-01-10,Nurse,VIC,84000
        c1,2027-01-10,Chef,VIC,63000
        c2,2027-01-10,Chef,NSW,70000
        d1,2027-01-10,Driller,WA,165000
        d2,2027-01-10,Driller,WA,165000
        d3,2027-01-10,Driller,WA,165000
        d4,2027-01-10,Driller,WA,165000
        v1,2027-01-10,Vet,NSW,105000
        v2,2027-01-10,Vet,NSW,105000
        v2,2026-12-30,Vet,NSW,100000
        n2,2026-12-10,Nurse,NSW,93000
        c1,2026-11-10,Chef,VIC,62000

        """,
    )

    expect output_of("init p --min-count 2")
      == "Started a series. The first month that you add is its base.\n"
    expect output_of("add p 2026-11 2026-11.csv") == """
      Advertised pay index for 2026-11: 100.0000 (provisional, 2026-11 = 100)

      This is the base month. Its ads set the first remembered figures and weights.

      Ads
        Counted in 0 groups (0 pooled)                      0
        Excluded: no remembered figure to compare with yet  8
        Total                                               8

      No revisions.

      """

    expect output_of("add p 2026-12 2026-12.csv") == """
      Advertised pay index for 2026-12: 105.4200 (provisional, 2026-11 = 100)

      Change since 2026-11
        Pay for the same jobs   +5.42%
        Mix of jobs advertised  -2.13%
        Plain average of ads    +3.29%  $98,750 to $102,000

      Largest contributions
        Group                   Ads      Pay   Points
        all the rest, pooled      3   +4.55%  +2.7618
        nurse in nsw              2  +10.00%  +2.2785
        chef in pooled regions    2   +2.31%  +0.3797

      Ads
        Counted in 3 groups (2 pooled)                      7
        Excluded: no remembered figure to compare with yet  1
        Total                                               8

      No revisions.

      """

    expect output_of("add p 2027-01 2027-01.csv") == """
      Advertised pay index for 2027-01: 108.0413 (provisional, 2026-11 = 100)

      Change since 2026-12
        Pay for the same jobs    +3.49%
        Mix of jobs advertised  +12.04%
        Plain average of ads    +15.53%  $101,111 to $116,818

      Largest contributions
        Group                   Ads     Pay   Points
        driller in wa             4  +5.22%  +1.4894
        vet in nsw                2  +5.00%  +1.1976
        nurse in nsw              2  +3.13%  +0.9581
        chef in pooled regions    2  +0.00%  +0.0000

      The weights were renewed from the ads of 2026. That alone doesn't move the index.

      Ads
        Counted in 4 groups (1 pooled)          10
        Excluded: too few ads even when pooled   1
        Total                                   11

      Revision of 2026-11 by the file for 2027-01: 100.0000 to 100.0000
        Its ads: 0 added, 1 corrected, 0 withdrawn  +0.0000
        Total                                       +0.0000

      Revision of 2026-12 by the file for 2027-01: 105.4200 to 104.3962
        Its remembered figures or weights were revised  -0.2662
        Its ads: 1 added, 1 corrected, 0 withdrawn      -0.7576
          of which nurse in nsw                         -0.7575
        Total                                           -1.0238

      Other values revised: 3 by occupation, 2 by region. See the revisions command.

      """

    expect output_of("finalize p 2026-12") == "Every month up to 2026-12 is final.\n"
    expect output_of("series p --by occupation") == """
      occupation,month,index,status,ads
      chef,2026-11,100.0000,final,0
      chef,2026-12,100.7576,final,2
      chef,2027-01,100.7576,provisional,2
      driller,2026-11,100.0000,final,0
      driller,2026-12,100.0000,final,0
      driller,2027-01,110.0000,provisional,4
      nurse,2026-11,100.0000,final,0
      nurse,2026-12,106.6667,final,2
      nurse,2027-01,110.0000,provisional,2
      vet,2026-12,100.0000,final,0
      vet,2027-01,105.0000,provisional,2

      """

    expect output_of("series p --by region") == """
      region,month,index,status,ads
      nsw,2026-11,100.0000,final,0
      nsw,2026-12,103.4286,final,5
      nsw,2027-01,107.5113,provisional,4
      vic,2026-11,100.0000,final,0
      vic,2026-12,100.7042,final,2
      vic,2027-01,103.5211,provisional,2
      wa,2026-11,100.0000,final,0
      wa,2026-12,100.0000,final,0
      wa,2027-01,110.0000,provisional,4

      """

    expect output_of("revisions p --by occupation") == """
      occupation,month,file,was,now,from_month_before,from_figures,from_ads
      chef,2026-12,2027-01,102.3077,100.7576,0.0000,-1.5501,0.0000
      nurse,2026-12,2027-01,110.0000,106.6667,0.0000,0.0000,-3.3333
      vet,2026-12,2027-01,,100.0000,,,

      """
  })
}
