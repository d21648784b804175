import random
import ./method { Method }
import ./rules { Edition }

type Advertised = (Text, Count, Pay)

fn cell_of(occupation: Str) -> Cell { Cell { occupation, region: "wa" } }

// An index that starts in October, with a minimum count of 10.
type Run {
  edition: Edition = :confined_making_up,
  memory: Memory = Memory {},
  month: YearMonth = YearMonth { year: 2026, month: 10 },
  index: Index = 100,
}

fn Run.add(edit self, advertised: [Advertised]) -> Index {
  averages = Map.of(advertised, ((job, count, pay)) => (cell_of(job), Average { ads: count, pay }))
  measured =
    @memory.measure(@month, averages, Rules { method: Method { min_count: 10 }, edition: @edition })
  @index = measured.link.extend(@index)
  @memory = measured.next
  @month = @month.plus_months(1) else panic("the tests end before 9999")
  @index
}

fn Run.weights(self) -> List<(Text, Int)> {
  @memory.figures.map((cell, figure) => (cell.occupation, Int(figure.weight)))
}

test "a mining boom with no pay rise doesn't move the index, even when it becomes the weights" {
  var run = Run {}
  expect run.add([("miner", 10, 150_000), ("clerk", 90, 50_000)]) == 100
  expect run.add([("miner", 400, 150_000), ("clerk", 30, 50_000)]) == 100
  expect run.add([("miner", 40, 150_000), ("clerk", 30, 50_000)]) == 100
  expect run.weights() == [("miner", 10), ("clerk", 90)]

  expect run.add([("miner", 10, 150_000), ("clerk", 10, 50_000)]) == 100
  expect run.weights() == [("miner", 450), ("clerk", 150)]

  // Miners now have nine tenths of the basket's pay.
  expect run.add([("miner", 10, 165_000), ("clerk", 10, 50_000)]) == 109
}

test "growth isn't counted twice when a cell comes back" {
  var run = Run {}
  _ = run.add([("miner", 10, 150_000), ("clerk", 10, 50_000)])
  expect run.add([("clerk", 10, 55_000)]) == 110
  expect run.add([("miner", 10, 165_000), ("clerk", 10, 55_000)]) == 110
}

test "a cell that comes back at its old pay takes back the growth that was supposed of it" {
  var run = Run {}
  _ = run.add([("nurse", 10, 100_000), ("driller", 10, 100_000)])
  expect run.add([("nurse", 10, 110_000)]) == 110
  expect run.add([("nurse", 10, 110_000), ("driller", 10, 100_000)]) == 105
  expect run.add([("nurse", 10, 110_000), ("driller", 90, 100_000)]) == 105
}

test "in January, supposed growth is taken back at the new weights" {
  var run = Run {}
  _ = run.add([("nurse", 10, 100_000), ("driller", 10, 100_000)])
  _ = run.add([("nurse", 10, 100_000), ("driller", 300, 100_000)])
  expect run.add([("nurse", 10, 110_000)]) == 110
  expect run.add([("nurse", 10, 110_000), ("driller", 10, 100_000)]) == 100.8824
}

test "a rise that a pool diluted is made up once, and the pool is still until then" {
  var run = Run {}
  _ = run.add([("nurse", 500, 100_000), ("vet", 9, 100_000)])
  expect run.add([("nurse", 1, 110_000), ("vet", 9, 100_000)]) == 101
  expect run.add([("nurse", 9, 110_000), ("vet", 2, 100_000)]) == 101
  expect run.add([("nurse", 10, 110_000), ("vet", 9, 100_000)]) == 109.6636
  expect run.add([("nurse", 500, 110_000), ("vet", 9, 100_000)]) == 109.6636
}

test "a cell that's left out holds still while another makes up, and counts in the link" {
  var run = Run {}
  _ = run.add([("nurse", 500, 100_000), ("vet", 9, 100_000)])
  _ = run.add([("nurse", 1, 110_000), ("vet", 9, 100_000)])
  for nurses in [500, 1, 500] {
    expect run.add([("nurse", nurses, 110_000), ("vet", 9, 100_000)]) == 109.8424
  }
}

test "unconfined, a left-out cell follows another's making up, and its pool takes it back" {
  var run = Run { edition: :firm_figures }
  _ = run.add([("nurse", 500, 100_000), ("vet", 9, 100_000)])
  _ = run.add([("nurse", 1, 110_000), ("vet", 9, 100_000)])
  expect run.add([("nurse", 500, 110_000), ("vet", 9, 100_000)]) == 110
  expect run.add([("nurse", 1, 110_000), ("vet", 9, 100_000)]) == 101.9081
  expect run.add([("nurse", 500, 110_000), ("vet", 9, 100_000)]) == 110
}

test "with no firm figures, a rise that a pool diluted isn't made up, but a fall counts in full" {
  var run = Run { edition: :original }
  _ = run.add([("nurse", 500, 100_000), ("vet", 9, 100_000)])
  expect run.add([("nurse", 1, 110_000), ("vet", 9, 100_000)]) == 101
  expect run.add([("nurse", 500, 110_000), ("vet", 9, 100_000)]) == 101
  expect run.add([("nurse", 500, 100_000), ("vet", 9, 100_000)]) == 91.8182
}

test "a firm figure keeps its count, and moves with its cell's pool, or else with the index" {
  var run = Run {}
  nurse = cell_of("nurse")
  _ = run.add([("nurse", 20, 100_000), ("vet", 9, 100_000), ("miner", 10, 150_000)])
  _ = run.add([("nurse", 1, 110_000), ("vet", 9, 100_000), ("miner", 10, 150_000)])
  expect run.memory.figures[nurse].firm == Average { ads: 20, pay: 101_000 }

  _ = run.add([("miner", 10, 165_000)])
  expect run.memory.figures[nurse].firm == Average { ads: 20, pay: 111_100 }

  _ = run.add([("nurse", 2, 50_000), ("miner", 10, 150_000)])
  expect run.memory.figures[nurse].firm == Average { ads: 20, pay: 101_000 }
  expect run.memory.figures[cell_of("vet")].firm is none
}

test "growth isn't lost in a month that was too thin to measure" {
  var run = Run {}
  _ = run.add([("clerk", 10, 50_000)])
  expect run.add([("clerk", 9, 55_000)]) == 100
  expect run.add([("clerk", 10, 55_000)]) == 110
}

test "a thin first figure doesn't keep a busy cell out for good" {
  var run = Run {}
  _ = run.add([("clerk", 1, 90_000)])
  expect run.add([("clerk", 50, 50_000)]) == 100
  expect run.add([("clerk", 50, 51_000)]) == 102
}

test "a new cell enters without moving the index, and counts from its second month" {
  var run = Run {}
  _ = run.add([("clerk", 30, 50_000)])
  expect run.add([("clerk", 30, 50_000), ("miner", 10, 150_000)]) == 100
  expect run.add([("clerk", 30, 50_000), ("miner", 10, 165_000)]) == 105
}

test "a cell with no ads for a calendar year is forgotten" {
  var run = Run { month: YearMonth { year: 2025, month: 12 } }
  _ = run.add([("miner", 10, 150_000), ("clerk", 10, 50_000)])
  for _ in 0..12 { _ = run.add([("clerk", 10, 50_000)]) }
  expect run.weights() == [("miner", 10), ("clerk", 10)]

  _ = run.add([("clerk", 10, 50_000)])
  expect run.weights() == [("clerk", 120)]

  // So is its firm figure.
  _ = run.add([("miner", 1, 300_000), ("clerk", 10, 50_000)])
  expect run.add([("miner", 10, 300_000), ("clerk", 10, 50_000)]) == 100
}

const jobs: List<Text> = ["chef", "clerk", "miner", "nurse", "vet"]

// Each job is absent, thin or thick, about equally often.
fn draw_month(edit rng: random.Rng) -> List<Advertised> {
  var advertised = List<Advertised>()
  for job in jobs {
    count = rng.below(22) - 6
    if count > 0 {
      advertised.push((job, count, ads.Dollars.units(9_000_000 + rng.below(2_000_000))))
    }
  }

  advertised
}

test "however much a cell makes up, the figures of those that are left out come out the same" (
  seed: u64,
) {
  var rng = random.new(seed)
  var run = Run {}
  for _ in 0..18 {
    advertised = draw_month(edit rng)
    var other = copy run
    doubled = advertised.map(((job, count, pay)) => {
      makes_up = count >= 10
        and run.memory.figures.get(cell_of(job)) is some(figure)
        and figure.firm is some(firm)
        and firm.pay != figure.average.pay
      if makes_up { (job, count, Pay(pay * 2)) } else { (job, count, pay) }
    })

    _ = run.add(advertised)
    _ = other.add(doubled)
    for cell, figure in run.memory.figures {
      if advertised.any(ad => ad.0 == cell.occupation and ad.1 >= 10) { continue }
      expect other.memory.figures[cell] == figure
    }
  }
}
