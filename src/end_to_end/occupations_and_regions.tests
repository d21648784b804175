// `series --by` and `revisions`.
import server/scenarios { write_file }
import ../helpers { ad_file }
import ../main { expect_refusal, on_empty_machine, output_of, with_series }
import ./refusals { vets_out_of_range_message }

test "each occupation and region has an index, whose values stay when they're final"
    with scenarios {
  with_series(() => {
    _ = output_of("init empty")
    expect output_of("series empty --by region") == "region,month,index,status,ads\n"

    write_file("mar", ad_file(["c 03 Chef 50000"]))
    _ = output_of("add pay 2026-03 mar")
    for status in ["provisional", "final"] {
      expect output_of("series pay --by occupation").lines() == [
        "occupation,month,index,status,ads",
        "chef,2026-03,100.0000,provisional,0",
        "nurse,2026-01,100.0000,{status},0",
        "nurse,2026-02,110.0000,{status},1",
        "nurse,2026-03,110.0000,provisional,0",
      ]
      expect output_of("series pay --by region").lines() == [
        "region,month,index,status,ads",
        "wa,2026-01,100.0000,{status},0",
        "wa,2026-02,110.0000,{status},1",
        "wa,2026-03,110.0000,provisional,0",
      ]
      _ = output_of("finalize pay 2026-02")
    }
  })
}

pub const revisions_header = "month,file,was,now,from_month_before,from_figures,from_ads"

test "revisions are listed by add, then name, then month, and are kept for good" with scenarios {
  with_series(() => {
    expect output_of("revisions pay --by region") == "region,{revisions_header}\n"

    // February's nurse turns out to have been a chef.
    write_file("mar", ad_file(["b 02 chef 110000", "c 03 nurse 121000"]))
    _ = output_of("add pay 2026-03 mar --dry-run")
    expect output_of("revisions pay --by occupation") == "occupation,{revisions_header}\n"
    _ = output_of("add pay 2026-03 mar")
    write_file("mar", ad_file(["c 03 nurse 121000"]))
    _ = output_of("add pay 2026-03 mar --replace")
    _ = output_of("add pay 2026-02 feb-mended --replace")
    if each(false, true) { _ = output_of("finalize pay 2026-03") }
    expect output_of("revisions pay --by occupation").lines()[1..] == [
      "chef,2026-02,2026-03,,100.0000,,,",
      "nurse,2026-02,2026-03,110.0000,100.0000,0.0000,0.0000,-10.0000",
      "chef,2026-02,2026-03,100.0000,,,,",
      "chef,2026-03,2026-03,100.0000,,,,",
      "nurse,2026-02,2026-03,100.0000,110.0000,0.0000,0.0000,10.0000",
      "nurse,2026-02,2026-02,110.0000,105.0000,0.0000,0.0000,-5.0000",
    ]
  })
}

test "a month that takes only an occupation's index out of range is refused, naming it"
    with scenarios {
  with_series(() => {
    _ = output_of("init wild --min-count 1 --min-pay 0.01 --max-pay 100000000")
    write_file("jan", ad_file(["a 01 vet 100000000", "b 01 nurse 100000"]))
    write_file("feb", ad_file(["a 02 vet 0.01", "b 02 nurse 100000"]))
    _ = output_of("add wild 2026-01 jan")
    expect_refusal("add wild 2026-02 feb", vets_out_of_range_message)
    expect output_of("series wild") == "month,index,status\n2026-01,100.0000,provisional\n"
  })
}
