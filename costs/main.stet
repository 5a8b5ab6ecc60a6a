// Runs one check of what tables and searches cost. With no arguments, it lists the checks.

import ./searches
import ./tables

type Check =
  | small_search
  | sizes_of_sample
  | deep_members
  | depths
  | small_tables
  | sizes_of_table
  | histograms
  | fuller_histograms

fn main() {
  [name] = Env.args() else {
    for check in Check.all { Console.print(check.name) }
    return
  }

  match Check.from_name("{name}") else panic("there's no such check") {
    :small_search => searches.try_a_small_sample()
    :sizes_of_sample => searches.try_sizes_of_sample()
    :deep_members => searches.try_deep_members()
    :depths => searches.try_depths()
    :small_tables => tables.try_small_tables()
    :sizes_of_table => tables.try_sizes_of_table()
    :histograms => tables.try_histograms(amounts: 8_000, spacing: 125)
    :fuller_histograms => tables.try_histograms(amounts: 16_000, spacing: 62)
  }
}
