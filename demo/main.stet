// Prints a few columns of numbers, each fitted to seven characters, beside their exact values.

import decimal { Unbounded }
import narrow { Decimals, Notation }

const width = 7

fn print_column(title: Str, numbers: Str, notations: [Notation], min_decimals: Decimals = 0) {
  values = numbers.words().map(word => Unbounded.read(word) else panic("{word} isn't a number"))
  column = narrow.fit(values, width, notations, min_decimals)

  Console.print(if column.note is some(note) { "{title}, {note}" } else { title })
  for index, cell in column.cells { Console.print("|{cell.text}|  {values[index]}") }
  for outlier in column.outliers {
    Console.print("Row {outlier.index + 1} is set apart: {outlier.value}")
  }

  Console.print("")
}

fn main() {
  print_column("Revenue", "48213900 7250400 -1315000 912 0", [:grouped])
  print_column("Meter readings", "1204417 1204419 1204452", [:grouped, :plain])
  print_column("Latency (ms)", "12.41 12.47 13.9 830 86400000", [:grouped])
  print_column("Bytes sent", "999999700 52400000 1800000", [:prefix])
  print_column("Counts per liter", "0.00412 12.5 56000 4200000000", [:grouped, :scientific])
  print_column("File sizes", "312 4096 950000 48000000 51000000000", [:prefix, :metric])
  print_column("Followers", "120 4500 1250000 4100000000", [:compact])
  print_column("Prices", "19.90 5.50 120", [:grouped], min_decimals: 2)
}
