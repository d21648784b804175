// The messages that the tests in this folder expect.

const override_hint = "If it's the right file, add --allow-empty"

pub fn later_file_message(month: Str, after: Int, within: Int) -> Text {
  "the file has more rows dated after {month} ({after}) than in it ({within}). {override_hint}"
}

pub fn earlier_file_message(month: Str, before: Int, within: Int) -> Text {
  "the file has more than ten times as many rows dated before {month} ({before}) as in it ({within}). "
    + override_hint
}

pub fn changed_document_message(name: Str) -> Text {
  "final/{name} has changed since that month was marked final"
}

pub fn other_documents_message(month: Str) -> Text {
  "final/ has other documents for {month}. If it was marked final, put back the series.bin that "
    + "says so. If a finalize was interrupted, move them away"
}

pub const vets_out_of_range_message = `pay changes too much in the ads of 2026-02 for the index of the occupation "vet" to be worked out`
