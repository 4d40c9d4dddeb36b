// The figures that README.md gives for choosing recording_size and tree_size.

import ../recall { Builder, Core, Counts, Figures, Options }
import ./helpers { figures_of }
import ./recursions { edit_distance }

// Finds the edit distance of two words with no letter in common.
fn compare_words(letters: u32, options: Options = Options {}) -> (Counts, Figures) {
  var builder = Builder.new()
  distance = edit_distance(edit builder)
  var core = Core.new(builder.finish(), options)
  core.memory()[..letters].fill(97)
  core.memory()[1000..1000 + letters].fill(98)
  report = core.run(distance, [letters, letters], profiled: true)
  expect report.result == letters
  (report.counts(distance), figures_of(report, distance))
}

test "with both sizes large enough, each different call runs once, though some are evicted" {
  (counts, figures) = compare_words(140, Options { recording_size: 512, tree_size: 1_048_576 })
  expect counts.calls == 58_801 and counts.reused == 38_920
  expect counts.recorded == 19_881 and counts.overflowed == 0 and figures.evicted == 16_241
}

test "a tree that's too small shows as calls that are evicted and recorded again" {
  (fitting, fitting_figures) = compare_words(80)
  expect fitting.recorded == 6561 and fitting.overflowed == 0 and fitting_figures.evicted == 6155

  (short, short_figures) = compare_words(85)
  expect short.recorded == 42_806 and short.overflowed == 0 and short_figures.evicted == 42_373

  (larger, larger_figures) = compare_words(85, Options { tree_size: 1_048_576 })
  expect larger.recorded == 7396 and larger.overflowed == 0 and larger_figures.evicted == 0
}

test "a recording space that's too small shows as calls that overflow" {
  (counts, figures) = compare_words(130, Options { tree_size: 1_048_576 })
  expect counts.recorded == 17_140 and counts.overflowed == 119 and figures.evicted == 13_393
}
