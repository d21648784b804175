// A month's report, for people to read.
import unicode
import ./ads { Pay }
import ./breakdown { Kind }
import ./chain { Points }
import ./memory
import ./outcome { Outcome }
import ./revisions { Revision }
import ./rows { Exclusion }
import ./series { Point, Series }

const groups_shown = 10

pub fn of_month(published: Series, point: Point, worked: Outcome) -> Text {
  var sections: List<Text> = [headline(published, point)]
  if published.point_before(point.month) is some(previous) {
    if worked.measured.pooling.groups.is_empty() {
      sections.push("No group reached the minimum count, so the index is carried forward.\n")
    } else {
      sections.push(growth(previous, point))
      sections.push(contributions(previous, worked))
    }

    if memory.renews_weights(point.month) {
      sections.push(
        "The weights were renewed from the ads of {previous.month.year}. That alone doesn't move the index.\n"
      )
    }
  } else {
    sections.push("This is the base month. Its ads set the first remembered figures and weights.\n")
  }

  sections.push(accounting(worked))
  sections.push(revisions_of(published, point))
  if other_revisions(published, point) is some(counts) { sections.push(counts) }
  sections.join("\n")
}

fn headline(published: Series, point: Point) -> Text {
  status = published.status(point.month).name
  var text = "Advertised pay index for {point.month}: {point.index} ({status}, {published.points()[0].month} = 100)\n"
  if published.point_before(point.month, 12) is some(year_ago) {
    text += "{percent(change(year_ago.index.units, point.index.units))} over twelve months\n"
  }

  text
}

fn growth(previous: Point, point: Point) -> Text {
  in_pay = change(previous.index.units, point.index.units)
  var lines: List<List<Text>> = [["Pay for the same jobs", percent(in_pay)]]
  if previous.plain_average is some(was) and point.plain_average is some(now) {
    in_average = change(was.pay.units, now.pay.units)
    lines.push(["Mix of jobs advertised", percent(in_average - in_pay)])
    lines.push([
      "Plain average of ads",
      percent(in_average),
      "{dollars(was.pay)} to {dollars(now.pay)}",
    ])
  }

  section("Change since {previous.month}", lines)
}

fn contributions(previous: Point, worked: Outcome) -> Text {
  measured = worked.measured
  ranked =
    measured.pooling.groups.sorted_by(group => -measured.contribution(group, previous.index).abs())
  var lines: List<List<Text>> = [["Group", "Ads", "Pay", "Points"]]
  for group in ranked.first_items(groups_shown) {
    own = chain.group_link(group)
    lines.push([
      group.scope.title(),
      group.ad_count().with_commas(),
      percent(change(own.before.units, own.after.units)),
      signed(measured.contribution(group, previous.index)),
    ])
  }

  section("Largest contributions", lines)
}

fn accounting(worked: Outcome) -> Text {
  groups = worked.measured.pooling.groups
  pools = groups.count(group => group.scope is not :cell(_))
  counted = groups.sum(group => group.ad_count())
  var lines: List<List<Text>> = [
    [
      "Counted in {groups.size.with_noun("group", "groups")} ({pools} pooled)",
      counted.with_commas(),
    ],
  ]
  for reason in Exclusion.all {
    count = worked.fates.count(fate => fate == :excluded(reason))
    if count > 0 {
      lines.push(["Excluded: {reason.description}", count.with_commas()])
    }
  }

  lines.push(["Total", worked.fates.size.with_commas()])
  section("Ads", lines)
}

// Lists the revisions that were made while this was the latest month, and those made to it since.
fn revisions_of(published: Series, point: Point) -> Text {
  shown = published.revisions.filter(
    revision => point.month == revision.reported_in or point.month == revision.month
  )
  if shown.is_empty() { return "No revisions.\n" }
  shown.map(explanation).join("\n")
}

// Counts the changes to occupations' and regions' values while this was the latest month.
fn other_revisions(published: Series, point: Point) -> Text? {
  made = published.breakdown.revisions.filter(revision => revision.reported_in == point.month)
  if made.is_empty() { return none }
  counts = Kind.all.map(kind => {
    count = made.count(revision => revision.subject.kind == kind)
    "{count.with_commas()} by {kind.name}"
  })

  "Other values revised: {counts.join(", ")}. See the revisions command.\n"
}

fn explanation(revision: Revision) -> Text {
  effect = revision.effect
  changes = revision.ads
  var lines = List<List<Text>>()
  if effect.from_level != 0 {
    lines.push(["The month before was revised", signed(effect.from_level)])
  }

  if effect.from_figures != 0 {
    lines.push(["Its remembered figures or weights were revised", signed(effect.from_figures)])
  }

  if not changes.is_empty() {
    lines.push([
      "Its ads: {changes.added} added, {changes.corrected} corrected, {changes.withdrawn} withdrawn",
      signed(effect.from_ads),
    ])
  }

  for mover in effect.movers {
    lines.push(["  of which {mover.scope.title()}", signed(mover.points)])
  }

  lines.push(["Total", signed(effect.now - effect.was)])
  section(
    "Revision of {revision.month} by the file for {revision.file}: {effect.was} to {effect.now}",
    lines,
  )
}

fn section(title: Str, lines: [List<Text>]) -> Text {
  var text = "{title}\n"
  for line in unicode.format_table(lines, [:left, :right, :right, :right]).lines() {
    text += "  {line}\n"
  }

  text
}

// In hundredths of a percent. It's rounded here, so that the changes in a report add up as printed.
fn change(was: Int, now: Int) -> F64 { (F64(now - was) * 10_000.0 / F64(was)).round() }

fn percent(hundredths: F64) -> Text {
  sign = if hundredths < 0.0 { "-" } else { "+" }
  "{sign}{(hundredths.abs() / 100.0).to_fixed(2)}%"
}

fn signed(points: Points) -> Text {
  if points < 0 { "{points}" } else { "+{points}" }
}

fn dollars(pay: Pay) -> Text { "${pay.to_int(:half_up).with_commas()}" }
