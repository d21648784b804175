// Commands that are interrupted, or run at the same time.
import server/scenarios { check_all_or_nothing, check_concurrent }
import ../main { with_series }

table Concurrent | arguments: Str {
  add            | "add pay 2026-03 mar"
  replace        | "add pay 2026-02 feb-mended --replace"
  finalize       | "finalize pay 2026-02"
  report         | "report pay"
  read           | "series pay"
  revisions      | "revisions pay --by region"
}

test "two commands at once act as if one ran after the other" (
  first: Concurrent,
  second: Concurrent,
) with scenarios {
  with_series(() => check_concurrent(first.arguments, second.arguments))
}

test "of two runs that start one series at once, only one does" with scenarios {
  with_series(() => check_concurrent("init new --min-count 1", "init new --min-count 2"))
}

test "whatever fails, a series is started whole or not at all" with scenarios {
  with_series(() => check_all_or_nothing("init new", reads: ["series new"]))
}

test "whatever fails, a month is added whole or not at all" with scenarios {
  with_series(() => check_all_or_nothing("add pay 2026-03 mar", reads: ["series pay"]))
}

test "whatever fails, a file is replaced whole, with its revision, or not at all" with scenarios {
  with_series(() => check_all_or_nothing("add pay 2026-02 feb-mended --replace", reads: [
    "series pay",
    "report pay",
    "ads pay",
    "series pay --by region",
    "revisions pay --by region",
  ]))
}

test "whatever fails, a month that's final still has its documents" with scenarios {
  with_series(() => check_all_or_nothing("finalize pay 2026-01", reads: [
    "series pay", "ads pay 2026-01", "groups pay 2026-01", "report pay 2026-01",
  ]))
}
