// Runs one check of what tables and searches cost. With no arguments, it lists the runs to make.

import ./searches
import ./tables

// A peak in memory can't be undone, so that check draws just one case on each run.
table Check         | runs: Int {
  small_search      | 1
  sizes_of_sample   | 1
  deep_members      | 1
  depths            | 1
  small_tables      | 1
  sizes_of_table    | 1
  histograms        | 1
  fuller_histograms | 1
  memory_of_table   | 12
}

fn main() {
  [name, number] = Env.args() else {
    for check in Check.all {
      for run in 0..check.runs { Console.print("{check.name} {run}") }
    }

    return
  }

  run = number.to_int() else panic("a run has a number")
  match Check.from_name("{name}") else panic("there's no such check") {
    :small_search => searches.try_a_small_sample()
    :sizes_of_sample => searches.try_sizes_of_sample()
    :deep_members => searches.try_deep_members()
    :depths => searches.try_depths()
    :small_tables => tables.try_small_tables()
    :sizes_of_table => tables.try_sizes_of_table()

    // A sample keeps at most 64 loads for each amount. The first histograms have more than that, so
    // theirs are only ever counted. The fuller ones have fewer, so theirs are listed, and only the
    // batches keep that memory down.
    :histograms => tables.try_histograms(amounts: 8_000, spacing: 125)
    :fuller_histograms => tables.try_histograms(amounts: 16_000, spacing: 62)
    :memory_of_table => tables.try_memory(seed: run)
  }
}
