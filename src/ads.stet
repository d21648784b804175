// Ads, and their average pay in each occupation and region.

pub type Dollars = Decimal(2)

// A year's pay. A series sets its own, narrower limits on the pay that it believes.
pub type Pay = Dollars where 0 < it <= 1_000_000_000

pub type Count = Int where it >= 1

// One occupation in one region. Pay is only ever compared with earlier pay in the same cell.
pub data Cell { occupation: Text, region: Text }

pub Cell is Ordered

pub data Ad { cell: Cell, pay: Pay }

// The mean pay of some ads, to the nearest cent.
pub data Average { ads: Count, pay: Pay }

// Whether this is the mean of these pays, to within half a cent.
pub spec fn Average.is_mean_of(self, pays: [Pay]) -> Bool {
  @ads == pays.size and 2 * (@pay.units * @ads - pays.sum(pay => pay.units)).abs() <= @ads
}

pub spec fn pays_in(ads: [Ad], cell: Cell) -> [Pay] {
  ads.filter(ad => ad.cell == cell).map(ad => ad.pay)
}

// Returns none if there are no ads.
pub fn average(pays: [Pay]) -> Average? {
  claim if result is some(mean) { mean.is_mean_of(pays) } else { pays.is_empty() }

  if pays.is_empty() { return none }
  total: Dollars = pays.sum()
  Average { ads: pays.size, pay: total.div(pays.size, :half_even) }
}

// The cells are sorted, so that the order of a file's rows doesn't affect a report.
pub fn average_by_cell(ads: [Ad]) -> Map<Cell, Average> {
  // The count that has to reach the minimum is the real number of ads.
  claim every cell, mean in result { mean.ads == ads.count(ad => ad.cell == cell) }
  claim every cell, mean in result { mean.is_mean_of(pays_in(ads, cell)) }
  claim every ad in ads { result.has(ad.cell) }

  var pays = Map<Cell, List<Pay>>()
  for at, ad in ads {
    invariant every cell: Cell {
      if pays.get(cell) is some(found) {
        found == pays_in(ads[..at], cell)
      } else {
        pays_in(ads[..at], cell).is_empty()
      }
    }

    pays.get_or_insert(ad.cell, []).push(ad.pay)
  }

  Map.of(pays.keys().sorted(), cell => (cell, average(pays[cell]) else panic("a cell has an ad")))
}

test "ads are averaged within their own occupation and region" {
  west = Cell { occupation: "nurse", region: "wa" }
  east = Cell { occupation: "nurse", region: "nsw" }
  averages = average_by_cell([
    Ad { cell: west, pay: 80_000 },
    Ad { cell: east, pay: 70_000 },
    Ad { cell: west, pay: 90_001 },
  ])

  expect averages.keys() == [east, west]
  expect averages[east] == Average { ads: 1, pay: 70_000 }
  expect averages[west] == Average { ads: 2, pay: 85_000.50 }
}
