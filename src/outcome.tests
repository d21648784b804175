import ./ads { Ad, Pay }
import ./method { Method }
import ./rules { Edition }

const march = YearMonth { year: 2026, month: 3 }
const april = YearMonth { year: 2026, month: 4 }

fn row(id: Str, content: Content) -> Row { Row { file: april, line: 2, id, content } }

fn ad(id: Str, occupation: Str, pay: Pay) -> Row {
  row(id, :ad(Ad { cell: Cell { occupation, region: "wa" }, pay }))
}

// March had two nurses and a vet, and the minimum count is two.
fn after_march(filed: [Row]) -> Outcome {
  first = [ad("1", "nurse", 80_000), ad("2", "nurse", 80_000), ad("3", "vet", 90_000)]
  rules = Rules { method: Method { min_count: 2 }, edition: each(Edition.all) }
  work_out(april, filed, work_out(march, first, Memory {}, rules).measured.next, rules)
}

test "each row is counted or excluded" {
  worked = after_march([
    ad("a", "nurse", 80_000),
    ad("b", "vet", 90_000),
    ad("c", "pilot", 150_000),
    row("d", :excluded(:no_salary)),
    ad("e", "nurse", 80_000),
  ])

  expect worked.fates == [
    :counted(0),
    :excluded(:too_thin),
    :excluded(:no_figure),
    :excluded(:no_salary),
    :counted(0),
  ]
  expect worked.plain_average == Average { ads: 4, pay: 100_000 }
}

test "a repeated ad doesn't make up the minimum count" {
  expect after_march([ad("a", "nurse", 80_000), ad("a", "nurse", 80_000)]).fates
    == [:excluded(:superseded), :excluded(:too_thin)]
}

test "a later row withdraws an ad, unless it's misdated" {
  worked = after_march([
    ad("a", "nurse", 80_000),
    ad("b", "nurse", 80_000),
    ad("c", "nurse", 80_000),
    row("a", :excluded(:no_salary)),
    row("b", :excluded(:bad_date)),
  ])

  expect worked.fates == [
    :excluded(:superseded),
    :counted(0),
    :counted(0),
    :excluded(:no_salary),
    :excluded(:bad_date),
  ]
}
