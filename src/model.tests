// A slow, plain model of which bands the runs support, and of their curves. It calls nothing of the
// server's. Wavelengths are in half nanometers, and readings in hundredths of a percent.

pub data Sample { half_nm: Int, value: Int }
pub data Batch { id: Text, samples: List<Sample>, is_accepted: Bool = true }

// With `is_upper`, readings may be at most `limit`, and otherwise they have to be at least that.
pub data Rule { is_upper: Bool, limit: Int, margin: Int, spacing_nm: Int }

pub fn Rule.passes(self, value: Int) -> Bool {
  if @is_upper { value + @margin <= @limit } else { value - @margin >= @limit }
}

fn Rule.are_close(self, below: Sample, above: Sample) -> Bool {
  above.half_nm - below.half_nm <= 2 * @spacing_nm
}

// The readings that a band or a step answers to: those in it, and any two close neighbors of one
// batch whose stretch reaches into it.
fn values_around(batches: [Batch], rule: Rule, from_nm: Int, to_nm: Int) -> List<Int> {
  var values = List<Int>()
  for batch in batches.filter(batch => batch.is_accepted) {
    for i, sample in batch.samples {
      if 2 * from_nm <= sample.half_nm <= 2 * to_nm { values.push(sample.value) }
      next = batch.samples.get(i + 1) else continue
      if rule.are_close(sample, next)
          and sample.half_nm < 2 * to_nm
          and 2 * from_nm < next.half_nm {
        values.extend([sample.value, next.value])
      }
    }
  }

  values
}

// All of those readings pass, and each half nanometer lies between two close samples that pass.
pub fn holds(batches: [Batch], rule: Rule, from_nm: Int, to_nm: Int) -> Bool {
  passing = batches
    .filter(batch => batch.is_accepted)
    .flat_map(batch => batch.samples.filter(sample => rule.passes(sample.value)))
  values_around(batches, rule, from_nm, to_nm).all(value => rule.passes(value))
    and every half_nm in (2 * from_nm)..(2 * to_nm) {
      passing.any(
        below => below.half_nm <= half_nm
          and passing.any(above => half_nm < above.half_nm and rule.are_close(below, above))
      )
    }
}

// The bands between these wavelengths that hold and can't be widened, with the widest first. Only
// multiples of `round_to_nm` are tried as ends.
pub fn widest(
  batches: [Batch],
  rule: Rule,
  low_nm: Int,
  high_nm: Int,
  round_to_nm: Int = 1,
) -> List<(Int, Int)> {
  var found = List<(Int, Int)>(), from = low_nm
  while from < high_nm {
    var to = from
    while from % round_to_nm == 0
        and to + round_to_nm <= high_nm
        and holds(batches, rule, from, to + round_to_nm) {
      to += round_to_nm
    }

    if to > from { found.push((from, to)) }
    from = max(to, from + 1)
  }

  found.sorted_by(band => band.0 - band.1)
}

// Adds up, for each half nanometer of the band, the readings of the close neighbors around it. This
// is none if the batch is excluded, or doesn't span the band.
pub fn Batch.sum_over(self, rule: Rule, from_nm: Int, to_nm: Int) -> Int? {
  if not @is_accepted { return none }
  var sum = 0
  for half_nm in (2 * from_nm)..(2 * to_nm) {
    below = try @samples.last_where(sample => sample.half_nm <= half_nm)
    above = try @samples.first_where(sample => sample.half_nm > half_nm)
    if not rule.are_close(below, above) { return none }
    sum += below.value + above.value
  }

  sum
}

// Some batch spans the band, and each that does clears the average by the margin.
pub fn average_holds(batches: [Batch], rule: Rule, average: Int, from_nm: Int, to_nm: Int) -> Bool {
  sums = batches.filter_map(batch => batch.sum_over(rule, from_nm, to_nm))
  count = 4 * (to_nm - from_nm)
  scaled = Rule { ..rule, limit: average * count, margin: rule.margin * count }
  not sums.is_empty() and sums.all(sum => scaled.passes(sum))
}

// A replacement keeps its average if that holds. Otherwise this moves out from the good end of the
// scale, 0.05 points at a time, until one holds or it reaches the limit.
pub fn next_average(batches: [Batch], rule: Rule, was: Int, from_nm: Int, to_nm: Int) -> Int? {
  if average_holds(batches, rule, was, from_nm, to_nm) { return was }
  if batches.all(batch => batch.sum_over(rule, from_nm, to_nm) is none) { return none }
  var average = if rule.is_upper { 0 } else { 10_000 }
  while average != rule.limit and not average_holds(batches, rule, average, from_nm, to_nm) {
    average = if rule.is_upper {
      min(average + 5, rule.limit)
    } else {
      max(average - 5, rule.limit)
    }
  }

  average
}

// The batch with the worst average, and the tightest average that it clears, in millionths.
pub fn tightest_average(batches: [Batch], rule: Rule, from_nm: Int, to_nm: Int) -> (Text, Int)? {
  sums = batches.filter_map(batch => (batch.id, try batch.sum_over(rule, from_nm, to_nm)))
  (id, sum) = try sums.min_by(it => if rule.is_upper { -it.1 } else { it.1 })
  (total, count, margin) = (sum * 10_000, 4 * (to_nm - from_nm), rule.margin * 10_000)
  (id, if rule.is_upper { total.ceil_div(count) + margin } else { total.floor_div(count) - margin })
}

// The rule with the tightest limit that holds. It tries the one that each sample just passes.
pub fn tightest(batches: [Batch], rule: Rule, from_nm: Int, to_nm: Int) -> Rule? {
  margin = if rule.is_upper { rule.margin } else { -rule.margin }
  batches
    .flat_map(batch => batch.samples.map(sample => Rule { ..rule, limit: sample.value + margin }))
    .filter(each => holds(batches, each, from_nm, to_nm))
    .min_by(each => if rule.is_upper { each.limit } else { -each.limit })
}

// The batch and the half nanometer of the first sample that the tightest rule rests on, of those
// that only just pass it.
pub fn setter(batches: [Batch], rule: Rule, from_nm: Int, to_nm: Int) -> (Text, Int)? {
  worst = if rule.is_upper { rule.limit - rule.margin } else { rule.limit + rule.margin }
  var passing = List<Sample>(), settled = List<Sample>(), tied = List<(Text, Sample, Bool)>()
  for batch in batches.filter(batch => batch.is_accepted) {
    for i, sample in batch.samples {
      if not rule.passes(sample.value) { continue }

      // Only this sample has the value 1, so that it can be told from its neighbors.
      marked = List.filled_by(batch.samples.size, j => {
        Sample { ..batch.samples[j], value: if j == i { 1 } else { 0 } }
      })

      counts = values_around([Batch { ..batch, samples: marked }], rule, from_nm, to_nm).has(1)
      passing.push(sample)
      if counts or sample.value != worst { settled.push(sample) }
      if sample.value == worst { tied.push((batch.id, sample, counts)) }
    }
  }

  (id, found, _) = try tied.first_where(((_, sample, counts)) => {
    counts or [2 * from_nm, 2 * to_nm - 1].any(end => {
      not settled.any(one => settled.any(other => rule.brackets(one, other, end)))
        and passing.any(other => rule.brackets(sample, other, end))
        and not settled.any(other => is_nearer(other, sample, end))
    })
  })

  (id, found.half_nm)
}

fn Rule.brackets(self, one: Sample, other: Sample, half_nm: Int) -> Bool {
  (one.half_nm <= half_nm) != (other.half_nm <= half_nm)
    and (one.half_nm - other.half_nm).abs() <= 2 * @spacing_nm
}

fn is_nearer(sample: Sample, than: Sample, half_nm: Int) -> Bool {
  than.half_nm <= sample.half_nm <= half_nm or half_nm < sample.half_nm <= than.half_nm
}

// One flat step of a simplified curve.
pub data Stair { from_nm: Int, to_nm: Int, height: Int }

pub fn Rule.worse(self, one: Int, other: Int) -> Int {
  if @is_upper { max(one, other) } else { min(one, other) }
}

// The tightest curve for a band that holds. Each step starts at the good end of the scale, and
// moves out 0.05 points at a time until every sample around it passes, or it reaches the limit.
// With no samples around it, it's at the limit.
pub fn stairs(batches: [Batch], rule: Rule, from_nm: Int, to_nm: Int) -> List<Stair> {
  var width = 1, found = List<Stair>()
  while 12 * width < to_nm - from_nm { width += 1 }
  var from = from_nm
  while from < to_nm {
    to = min(from + width, to_nm)
    values = values_around(batches, rule, from, to)
    var height = if values.is_empty() { rule.limit } else if rule.is_upper { 0 } else { 10_000 }
    while not values.all(value => Rule { ..rule, limit: height }.passes(value)) {
      height = if rule.is_upper { min(height + 5, rule.limit) } else { max(height - 5, rule.limit) }
    }

    found.push(Stair { from_nm: from, to_nm: to, height })
    from = to
  }

  found
}
