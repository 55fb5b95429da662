// Compares two versions of a stock sheet, prints the changes, rebuilds the new one by the patch,
// and undoes that.

import csv
import gridalign { Grid }

const january = """
  item,aisle,stock,price
  pears,2,40,3.10
  figs,5,12,6.50
  apples,1,90,2.20
  quinces,7,8,4.00
  yams,3,25,1.80
  """

const february = """
  item,origin,aisle,stock,cost
  apples,NZ,1,90,2.35
  figs,TR,5,12,6.50
  pears,BE,2,44,3.10
  limes,MX,4,60,0.40
  yams,GH,3,25,1.95
  """

fn main() {
  before = Grid.new(csv.rows(january, ','))
  after = Grid.new(csv.rows(february, ','))

  changes = gridalign.compare(before, after)
  Console.print(changes.format(cell => cell).trim_end())

  rebuilt = changes.patch.apply(before)
  Console.print("The patch gives the new sheet: {rebuilt == after}")

  undone = changes.patch.reversed().apply(rebuilt)
  Console.print("Its reverse gives the old one: {undone == before}")
}
