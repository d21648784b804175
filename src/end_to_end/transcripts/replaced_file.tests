import server/scenarios { write_file }
import /src/main { on_empty_machine, output_of }

test "a series goes through pay in every period, bad rows and a replaced file" with scenarios {
  on_empty_machine(() => {
    write_file(
      "2026-08.csv",
      """
        id,posted,occupation,region,salary,salary_max,period
        a1,2026-08-03,Nurse,"Sydney, NSW",45,55,hour
        a2,2026-08-04,Nurse,"Sydney, NSW",1900,,week
        a3,2026-08-05,Chef,"Sydney, NSW",5000,,month
        a4,2026-08-06,Chef,"Sydney, NSW",2400,,Fortnight
        a5,2026-08-07,Driller,WA,600,,day
        a6,2026-08-10,Driller,WA,150000,162000,
        a7,2026-08-11,Driller,WA,900,,shift
        a8,11/08/2026,Chef,WA,60000,,
        a9,2026-08-12,Vet,TAS,110000,90000,
        a10,2026-08-13,Vet,TAS,100000,,year

        """,
    )
    write_file(
      "2026-09.csv",
      """
        id,posted,occupation,region,salary,salary_max,period
        b1,2026-09-01,Nurse,"Sydney, NSW",2000,,week
        b2,2026-09-02,Nurse,"Sydney, NSW",2000,,week
        b3,2026-09-03,Chef,"Sydney, NSW",5100,,month
        b4,2026-09-04,Chef,"Sydney, NSW",5100,,month
        b5,2026-09-07,Driller,WA,630,,day
        b6,2026-09-08,Driller,WA,630,,day
        a5,2026-08-07,Driller,WA,500,,day

        """,
    )
    write_file(
      "mended.csv",
      """
        id,posted,occupation,region,salary
        b1,2026-09-01,Nurse,"Sydney, NSW",104000
        b2,2026-09-02,Nurse,"Sydney, NSW",98800
        b3,2026-09-03,Chef,"Sydney, NSW",61200
        b4,2026-09-04,Chef,"Sydney, NSW",61200
        b5,2026-09-07,Driller,WA,163800
        b6,2026-09-08,Driller,WA,163800
        b7,2026-10-01,Driller,WA,170000
        a11,2026-08-31,Vet,TAS,104000
        a3,2026-08-05,Chef,"Sydney, NSW",60000

        """,
    )

    expect output_of("init p --min-count 2")
      == "Started a series. The first month that you add is its base.\n"

    expect output_of("add p 2026-08 2026-08.csv") == """
      Advertised pay index for 2026-08: 100.0000 (provisional, 2026-08 = 100)

      This is the base month. Its ads set the first remembered figures and weights.

      Ads
        Counted in 0 groups (0 pooled)                                   0
        Excluded: the date posted isn't YYYY-MM-DD                       1
        Excluded: the salary isn't a number, or its range is backwards   1
        Excluded: unknown pay period                                     1
        Excluded: no remembered figure to compare with yet               7
        Total                                                           10

      No revisions.

      """

    expect output_of("add p 2026-09 2026-09.csv") == """
      Advertised pay index for 2026-09: 108.5809 (provisional, 2026-08 = 100)

      Change since 2026-08
        Pay for the same jobs   +8.58%
        Mix of jobs advertised  +0.15%
        Plain average of ads    +8.73%  $100,857 to $109,667

      Largest contributions
        Group                 Ads      Pay   Points
        driller in wa           2  +14.55%  +6.8647
        nurse in sydney, nsw    2   +5.26%  +1.7162
        chef in sydney, nsw     2   +0.00%  +0.0000

      Ads
        Counted in 3 groups (0 pooled)  6
        Total                           6

      Revision of 2026-08 by the file for 2026-09: 100.0000 to 100.0000
        Its ads: 0 added, 1 corrected, 0 withdrawn  +0.0000
        Total                                       +0.0000

      """

    expect output_of("add p 2026-09 mended.csv --replace --allow-empty") == """
      Advertised pay index for 2026-09: 103.2911 (provisional, 2026-08 = 100)

      Change since 2026-08
        Pay for the same jobs   +3.29%
        Mix of jobs advertised  +0.82%
        Plain average of ads    +4.11%  $104,500 to $108,800

      Largest contributions
        Group                 Ads     Pay   Points
        driller in wa           2  +5.00%  +2.4684
        nurse in sydney, nsw    2  +2.63%  +0.8228
        chef in sydney, nsw     2  +0.00%  +0.0000

      Ads
        Counted in 3 groups (0 pooled)           6
        Excluded: posted after the file's month  1
        Total                                    7

      Revision of 2026-08 by the file for 2026-09: 100.0000 to 100.0000
        Its ads: 0 added, 1 corrected, 0 withdrawn  +0.0000
        Total                                       +0.0000

      Revision of 2026-08 by the file for 2026-09: 100.0000 to 100.0000
        Its ads: 1 added, 1 corrected, 0 withdrawn  +0.0000
        Total                                       +0.0000

      Revision of 2026-09 by the file for 2026-09: 108.5809 to 103.2911
        Its remembered figures or weights were revised  -4.4670
        Its ads: 0 added, 1 corrected, 0 withdrawn      -0.8228
          of which nurse in sydney, nsw                 -0.8228
        Total                                           -5.2898

      Other values revised: 4 by occupation, 4 by region. See the revisions command.

      """

    expect output_of("finalize p 2026-08") == "Every month up to 2026-08 is final.\n"

    expect output_of("ads p 2026-08") == """
      id,file,line,group,excluded
      a1,2026-08,2,,no remembered figure to compare with yet
      a2,2026-08,3,,no remembered figure to compare with yet
      a3,2026-08,4,,a later row has the same id
      a4,2026-08,5,,no remembered figure to compare with yet
      a5,2026-08,6,,no remembered figure to compare with yet
      a6,2026-08,7,,no remembered figure to compare with yet
      a7,2026-08,8,,unknown pay period
      a8,2026-08,9,,the date posted isn't YYYY-MM-DD
      a9,2026-08,10,,"the salary isn't a number, or its range is backwards"
      a10,2026-08,11,,no remembered figure to compare with yet
      a11,2026-09,9,,no remembered figure to compare with yet
      a3,2026-09,10,,no remembered figure to compare with yet

      """

    expect output_of("series p --by region --base 2026-09") == """
      region,month,index,status,ads
      "sydney, nsw",2026-08,98.4010,provisional,0
      "sydney, nsw",2026-09,100.0000,provisional,4
      tas,2026-08,100.0000,provisional,0
      tas,2026-09,100.0000,provisional,0
      wa,2026-08,95.2381,provisional,0
      wa,2026-09,100.0000,provisional,2

      """

    expect output_of("revisions p --by region") == """
      region,month,file,was,now,from_month_before,from_figures,from_ads
      "sydney, nsw",2026-09,2026-09,103.2500,101.6250,0.0000,0.0000,-1.6250
      tas,2026-08,2026-09,,100.0000,,,
      tas,2026-09,2026-09,,100.0000,,,
      wa,2026-09,2026-09,114.5455,105.0000,0.0000,-9.5455,0.0000

      """
  })
}
