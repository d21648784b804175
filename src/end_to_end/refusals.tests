// The messages that the tests in this folder expect.

pub fn is_later_file(month: Str, after: Int, within: Int) -> Text {
  "the file has more rows dated after {month} ({after}) than in it ({within}). "
    + "If it's the right file, add --allow-empty"
}

pub fn is_earlier_file(month: Str, before: Int, within: Int) -> Text {
  "the file has more than ten times as many rows dated before {month} ({before}) as in it ({within}). "
    + "If it's the right file, add --allow-empty"
}

pub fn has_changed(name: Str) -> Text {
  "final/{name} has changed since that month was marked final"
}

pub fn has_other_documents(month: Str) -> Text {
  "final/ has other documents for {month}. If it was marked final, put back the series.bin that "
    + "says so. If a finalize was interrupted, move them away"
}

pub const vets_out_of_range = `pay changes too much in the ads of 2026-02 for the index of the occupation "vet" to be worked out`
