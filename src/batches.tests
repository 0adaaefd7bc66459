// Draws random batches for the model, and converts between its units and the server's. The model
// counts in half nanometers and hundredths of a percent.
import random { Rng }
import ./model { Batch, Rule, Sample }
import ./samples { curve }
import ./spectrum { Curve, Nanometers, Percent }
import ./support { Terms }

// A batch's samples, from `first` up to at most `last`. Each is 1 to `longest_stride` half
// nanometers after the one before it.
pub fn draw_samples(
  edit rng: Rng,
  first: Int,
  last: Int,
  longest_stride: Int,
  draw_value: fn(edit Rng) -> Int,
) -> List<Sample> {
  var samples = List<Sample>(), half_nm = first
  while half_nm <= last {
    samples.push(Sample { half_nm, value: draw_value(edit rng) })
    half_nm += 1 + rng.below(longest_stride)
  }

  samples
}

// The server's wavelengths are in thousandths of a nanometer, and its percents in millionths.
pub fn nanometers(half_nm: Int) -> Nanometers { Nanometers.units(half_nm * 500) }
pub fn percent(hundredths: Int) -> Percent { Percent.units(hundredths * 10_000) }

// Writes the samples as in "400:0.2 410.5:0.3".
pub fn points_of(samples: [Sample]) -> Text {
  samples.map(sample => "{nanometers(sample.half_nm)}:{percent(sample.value)}").join(" ")
}

pub fn curves_of(batches: [Batch]) -> List<Frozen<Curve>> {
  batches.map(batch => curve(points_of(batch.samples)))
}

pub fn terms_of(rule: Rule) -> Terms {
  level = percent(rule.limit)
  Terms {
    limit: if rule.is_upper { :at_most(level) } else { :at_least(level) },
    margin: percent(rule.margin),
    max_spacing_nm: Nanometers(rule.spacing_nm),
  }
}
