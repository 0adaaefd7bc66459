// Plays a random history of a shop, and compares the server with the model after each step.
import json
import random
import server/scenarios { Reply, anonymous }
import ./model { Batch, holds, Rule, Sample, Stair, stairs, widest }
import ./shop as shops { created_id, Shop }

const low_nm = 400
const high_nm = 420
const quantities: List<Text> = ["reflectance", "transmittance"]

// One quantity of the shop's coating.
data Series { shop: Shop, quantity: Text, batches: List<Batch> = [] }

// What the server should have for one claim. `series` is a place in the story's list.
data Expected {
  id: Text,
  series: Int,
  rule: Rule,
  band: (Int, Int),
  status: Text = "draft",
  curve: List<Stair> = [],
}

type Story { shop: Shop, rng: random.Rng, series: List<Series>, claims: List<Expected> = [] }

// The shop gets a second coating, and both have runs of both quantities.
pub fn play(shop: Shop, seed: u32, steps: Int) {
  other = Shop { ..shop, coating: created_id(shop.engineer.post("/coatings", `{"name":"NIR"}`)) }
  series = [shop, other].flat_map(one => quantities.map(quantity => Series { shop: one, quantity }))
  var story = Story { shop, rng: random.new(seed), series }
  for at in 0..series.size { story.load(at) }

  // One series gets most of the steps, so that it has a long history.
  favorite = story.rng.below(series.size)
  for _ in 0..steps {
    at = if story.rng.below(2) == 0 { favorite } else { story.rng.below(series.size) }
    match story.rng.below(12) {
      0 | 1 => story.load(at)
      2 | 3 => story.reconsider(at)
      4..=6 => story.draft(at)
      7 => story.withdraw()
      else => story.publish()
    }

    story.compare()
    story.search()
  }
}

fn percent(hundredths: Int) -> Text { "{hundredths / 100}.{(hundredths % 100).zero_pad(2)}" }
fn nanometers(halves: Int) -> Text { "{halves / 2}.{halves % 2 * 5}" }

fn side(is_upper: Bool) -> Str {
  if is_upper { "at_most" } else { "at_least" }
}

fn band_in(reply: Reply, path: Str) -> (Int, Int) {
  (reply.int_at("{path}.from_nm"), reply.int_at("{path}.to_nm"))
}

// Most readings pass every rule, so that bands are wide enough to be narrowed several times. Half
// of the runs are too sparse to support much by themselves.
fn Story.load(edit self, at: Int) {
  var samples = List<Sample>(), half_nm = 2 * low_nm + @rng.below(12)
  end = half_nm + @rng.below(2 * high_nm - half_nm + 1)
  last = if @rng.below(3) == 0 { end } else { 2 * high_nm }
  longest_stride = if @rng.below(2) == 0 { 5 } else { 14 }
  while half_nm <= last {
    value = if @rng.below(8) == 0 { 5 * @rng.below(21) } else { 40 + @rng.below(21) }
    samples.push(Sample { half_nm, value })
    half_nm += 1 + @rng.below(longest_stride)
  }

  points = samples.map(sample => "{nanometers(sample.half_nm)}:{percent(sample.value)}")
  edit series = @series[at]
  batch = Batch { id: created_id(series.shop.load(points.join(" "), series.quantity)), samples }
  series.batches.push(batch)
  @review(batch)
}

fn Story.reconsider(edit self, at: Int) {
  chosen = @rng.below(@series[at].batches.size)
  edit batch = @series[at].batches[chosen]
  reply = if batch.is_accepted { @shop.exclude(batch.id) } else { @shop.accept(batch.id) }
  expect reply.status() == 200
  batch.is_accepted = not batch.is_accepted
  @review(copy batch)
}

// Some limits aren't a multiple of a curve's rounding.
fn Story.any_limit(edit self, is_upper: Bool) -> Int {
  slack = 2 * @rng.below(2)
  if is_upper { 80 + slack } else { 20 - slack }
}

fn Story.draft(edit self, at: Int) {
  is_upper = @rng.below(2) == 0
  rule = Rule {
    is_upper,
    limit: @any_limit(is_upper),
    margin: 10 * @rng.below(3),
    spacing_nm: 2 + @rng.below(3),
  }

  Series { shop, quantity, batches } = @series[at]
  (level, margin, spacing) = (percent(rule.limit), percent(rule.margin), rule.spacing_nm)
  bands = widest(batches, rule, low_nm, high_nm)

  path = "/coatings/{shop.coating}"
  query = "quantity={quantity}&{side(is_upper)}={level}&margin={margin}&max_spacing_nm={spacing}"
  found = shop.engineer.get("{path}/bands?{query}")
  expect List.filled_by(
    found.int_at("limits.0.bands.size"),
    i => band_in(found, "limits.0.bands.{i}"),
  ) == bands

  var wanted = bands.first()
  var fields = "\"quantity\":\"{quantity}\",\"limit\":\{\"{side(is_upper)}\":{level}},"
    + "\"margin\":{margin},\"max_spacing_nm\":{spacing}"
  if @rng.below(4) == 0 {
    from = low_nm + @rng.below(15)
    to = from + 1 + @rng.below(5)
    fields += ",\"band\":\{\"from_nm\":{from},\"to_nm\":{to}}"
    wanted = if holds(batches, rule, from, to) { some((from, to)) } else { none }
  }

  reply = shop.engineer.post("{path}/claims", "\{{fields}}")
  match wanted {
    some(band) => @claims.push(Expected { id: created_id(reply), series: at, rule, band })
    none => expect reply.status() == 409
  }
}

fn Story.publish(edit self) {
  if @claims.is_empty() { return }
  at = @rng.below(@claims.size)
  edit chosen = @claims[at]
  (batches, (from, to)) = (@series[chosen.series].batches, chosen.band)
  may_publish = (chosen.status == "draft" or chosen.status == "suspended")
    and holds(batches, chosen.rule, from, to)
  if chosen.status == "draft" {
    preview = json.parse(@shop.manager.get("/claims/{chosen.id}").body)
    expect curve_in(preview.root()) == stairs(batches, chosen.rule, from, to)
  }

  expect @shop.publish(chosen.id).status() == if may_publish { 200 } else { 409 }
  if may_publish {
    chosen.status = "published"
    chosen.curve = stairs(batches, chosen.rule, from, to)
  }
}

fn Story.withdraw(edit self) {
  if @claims.is_empty() { return }
  (at, is_manager) = (@rng.below(@claims.size), @rng.below(3) > 0)
  edit chosen = @claims[at]
  status = match chosen.status {
    "outdated" | "withdrawn" => 409
    "draft" => 200
    else => if is_manager { 200 } else { 403 }
  }

  caller = if is_manager { @shop.manager } else { @shop.engineer }
  expect caller.post("/claims/{chosen.id}/withdraw", "").status() == status
  if status == 200 { chosen.status = "withdrawn" }
}

// Works out what a change to this batch does to each claim, whichever series it's in.
fn Story.review(edit self, changed: Batch) {
  var replacements = List<Expected>()
  for edit old_claim in @claims {
    if old_claim.status != "draft" and old_claim.status != "published" { continue }
    (batches, rule, (from, to)) =
      (@series[old_claim.series].batches, old_claim.rule, old_claim.band)
    if holds(batches, rule, from, to) {
      needed = stairs(batches, rule, from, to)
      for i, edit stair in old_claim.curve {
        stair.height = rule.worse(stair.height, needed[i].height)
      }

      continue
    }

    old_claim.status = if old_claim.status == "draft" { "outdated" } else { "suspended" }
    reply = @shop.manager.get("/claims/{old_claim.id}")
    event = "history.{reply.int_at("history.size") - 1}"
    cause = if changed.is_accepted { "contradicted_by.run" } else { "unmeasured_without" }
    expect reply.text_at("{event}.cause.{cause}") == changed.id

    band = widest(batches, rule, from, to).first() else {
      expect not reply.json_at(event).contains("replacement")
      continue
    }

    id = reply.text_at("{event}.replacement")
    expect @shop.manager.get("/claims/{id}").text_at("replaces") == old_claim.id
    replacements.push(Expected { id, series: old_claim.series, rule, band })
  }

  @claims.append(replacements)
}

fn Story.claim_with(self, id: Str) -> Expected {
  @claims.first_where(each => each.id == id) else panic("an unknown claim")
}

fn hundredths(value: json.Node) -> Int {
  (value.float() * 100).round().to_int() else panic("that isn't a percent")
}

fn curve_in(sent: json.Node) -> List<Stair> {
  var curve = List<Stair>()
  for step in sent.at("curve").items() {
    (from_nm, to_nm) = (step.at("band").at("from_nm").int(), step.at("band").at("to_nm").int())
    curve.push(Stair { from_nm, to_nm, height: hundredths(step.at("percent")) })
  }

  curve
}

// Checks what the staff's replies and the buyers' have in common.
fn Story.check_claim(self, expected: Expected, sent: json.Node) {
  (rule, band) = (expected.rule, sent.at("band"))
  expect sent.at("quantity").text() == @series[expected.series].quantity
  expect hundredths(sent.at("limit").at(side(rule.is_upper))) == rule.limit
  expect (band.at("from_nm").int(), band.at("to_nm").int()) == expected.band
  expect curve_in(sent) == expected.curve
}

fn Story.compare(self) {
  stored = @shop.manager.get("/claims?limit=200")
  expect stored.int_at("items.size") == @claims.size
  for sent in json.parse(stored.body).at("items").items() {
    expected = @claim_with(sent.at("id").text())
    expect sent.at("status").text() == expected.status
    expect sent.at("coating").text() == @series[expected.series].shop.coating
    expect hundredths(sent.at("margin")) == expected.rule.margin
    expect hundredths(sent.at("max_spacing_nm")) == 100 * expected.rule.spacing_nm
    @check_claim(expected, sent)
  }

  @check_search("", _ => true)
  for expected in @claims {
    entry = anonymous().get("/catalog/{expected.id}")
    expect entry.status() == if expected.status == "published" { 200 } else { 404 }
    if entry.status() == 200 { @check_entry(json.parse(entry.body).root()) }
  }
}

fn Story.check_entry(self, sent: json.Node) {
  expected = @claim_with(sent.at("id").text())
  expect sent.at("coating").at("id").text() == @series[expected.series].shop.coating
  @check_claim(expected, sent)
}

// Reads every page of a search, which has to find each published claim that's wanted, once.
fn Story.check_search(self, query: Str, is_wanted: fn(Expected) -> Bool) {
  var found = List<Text>(), cursor = ""
  loop {
    page = json.parse(anonymous().get("/catalog?{query}limit=2&from={cursor}").body)
    for sent in page.at("items").items() {
      @check_entry(sent)
      found.push(sent.at("id").text())
    }

    cursor = page.at("next").opt_text() else break
  }

  wanted = @claims.filter(each => each.status == "published" and is_wanted(each))
  expect found.sorted() == wanted.map(each => each.id).sorted()
}

// Makes up a need that's at or just past the edges of some claim, and leaves out parts of it.
fn Story.search(edit self) {
  near = @claims.filter(each => each.status == "published")
  if near.is_empty() { return }
  target = near[@rng.below(near.size)]
  var query = "", half_nms = List<Int>()
  for (name, edge) in [("from_nm", target.band.0), ("to_nm", target.band.1)] {
    if @rng.below(3) == 0 { continue }
    half_nms.push(2 * edge - 1 + @rng.below(3))
    query += "{name}={nanometers(half_nms[half_nms.size - 1])}&"
  }

  quantity = quantities[@rng.below(2)]
  (has_quantity, has_limit) = match @rng.below(4) {
    0 => (false, false)
    1 => (true, false)
    else => (true, true)
  }

  is_upper = target.rule.is_upper == (@rng.below(4) > 0)
  needed = Rule { is_upper, limit: target.rule.limit - 1 + @rng.below(3), margin: 0, spacing_nm: 0 }
  if has_quantity { query += "quantity={quantity}&" }
  if has_limit { query += "{side(is_upper)}={percent(needed.limit)}&" }

  @check_search(query, each => {
    half_nms.all(half_nm => 2 * each.band.0 <= half_nm <= 2 * each.band.1)
      and (not has_quantity or @series[each.series].quantity == quantity)
      and (not has_limit or (each.rule.is_upper == is_upper and needed.passes(each.rule.limit)))
  })
}
