// Plays a random history of a shop, and compares the server with the model after each step.
import json
import random
import server/scenarios { Reply, anonymous }
import ./model { Batch, holds, Rule, Sample, widest }
import ./shop as shops { created_id, Shop }

const low_nm = 400
const high_nm = 420

// What the server should have for one claim.
data Expected { id: Text, rule: Rule, band: (Int, Int), status: Text }

type Story { shop: Shop, rng: random.Rng, batches: List<Batch> = [], claims: List<Expected> = [] }

pub fn play(shop: Shop, seed: u32, steps: Int) {
  var story = Story { shop, rng: random.new(seed) }
  story.load()
  for _ in 0..steps {
    match story.rng.below(8) {
      0 | 1 => story.load()
      2 | 3 => story.reconsider()
      4 | 5 => story.draft()
      else => story.publish()
    }

    story.compare()
  }
}

fn percent(hundredths: Int) -> Text { "{hundredths / 100}.{(hundredths % 100).zero_pad(2)}" }

fn band_in(reply: Reply, path: Str) -> (Int, Int) {
  (reply.int_at("{path}.from_nm"), reply.int_at("{path}.to_nm"))
}

// Most readings pass every rule, so that bands are wide enough to be narrowed several times.
fn Story.load(edit self) {
  var samples = List<Sample>(), half_nm = 2 * low_nm + @rng.below(12)
  end = half_nm + @rng.below(2 * high_nm - half_nm + 1)
  last = if @rng.below(3) == 0 { end } else { 2 * high_nm }
  while half_nm <= last {
    value = if @rng.below(8) == 0 { 5 * @rng.below(21) } else { 40 + @rng.below(21) }
    samples.push(Sample { half_nm, value })
    half_nm += 1 + @rng.below(5)
  }

  points =
    samples.map(sample => "{sample.half_nm / 2}.{sample.half_nm % 2 * 5}:{percent(sample.value)}")
  @batches.push(Batch { id: created_id(@shop.load(points.join(" "))), samples })
  @review()
}

fn Story.reconsider(edit self) {
  at = @rng.below(@batches.size)
  edit batch = @batches[at]
  reply = if batch.is_accepted { @shop.exclude(batch.id) } else { @shop.accept(batch.id) }
  expect reply.status() == 200
  batch.is_accepted = not batch.is_accepted
  @review()
}

fn Story.draft(edit self) {
  is_upper = @rng.below(2) == 0
  rule = Rule {
    is_upper,
    limit: if is_upper { 80 } else { 20 },
    margin: 10 * @rng.below(3),
    spacing_nm: 2 + @rng.below(3),
  }

  (side, level, margin) =
    (if is_upper { "at_most" } else { "at_least" }, percent(rule.limit), percent(rule.margin))
  bands = widest(@batches, rule, low_nm, high_nm)

  path = "/coatings/{@shop.coating}"
  query = "quantity=reflectance&{side}={level}&margin={margin}&max_spacing_nm={rule.spacing_nm}"
  found = @shop.engineer.get("{path}/bands?{query}")
  expect List.filled_by(
    found.int_at("limits.0.bands.size"),
    i => band_in(found, "limits.0.bands.{i}"),
  ) == bands

  terms = "\"limit\":\{\"{side}\":{level}},\"margin\":{margin},\"max_spacing_nm\":{rule.spacing_nm}"
  reply = @shop.engineer.post("{path}/claims", `{"quantity":"reflectance",` + terms + "}")
  match bands.first() {
    some(band) => @claims.push(Expected { id: created_id(reply), rule, band, status: "draft" })
    none => expect reply.status() == 409
  }
}

fn Story.publish(edit self) {
  if @claims.is_empty() { return }
  at = @rng.below(@claims.size)
  edit chosen = @claims[at]
  may_publish = (chosen.status == "draft" or chosen.status == "suspended")
    and holds(@batches, chosen.rule, chosen.band.0, chosen.band.1)
  expect @shop.publish(chosen.id).status() == if may_publish { 200 } else { 409 }
  if may_publish { chosen.status = "published" }
}

fn Story.review(edit self) {
  var replacements = List<Expected>()
  for edit old_claim in @claims {
    (from, to) = old_claim.band
    is_live = old_claim.status == "draft" or old_claim.status == "published"
    if not is_live or holds(@batches, old_claim.rule, from, to) { continue }
    old_claim.status = if old_claim.status == "draft" { "outdated" } else { "suspended" }
    band = widest(@batches, old_claim.rule, from, to).first() else continue
    reply = @shop.manager.get("/claims/{old_claim.id}")
    id = reply.text_at("history.{reply.int_at("history.size") - 1}.replacement")
    replacements.push(Expected { id, rule: old_claim.rule, band, status: "draft" })
  }

  @claims.append(replacements)
}

fn Story.compare(self) {
  stored = @shop.manager.get("/claims?limit=200")
  expect stored.int_at("items.size") == @claims.size
  for i in 0..@claims.size {
    expected = @claims.first_where(each => each.id == stored.text_at("items.{i}.id"))
      else panic("an unknown claim")
    expect (stored.text_at("items.{i}.status"), band_in(stored, "items.{i}.band"))
      == (expected.status, expected.band)
  }

  published = @claims.filter(each => each.status == "published")
  expect anonymous().get("/catalog?limit=200").int_at("items.size") == published.size
  for expected in published {
    @check_curve(expected, anonymous().get("/catalog/{expected.id}"))
  }
}

fn Story.check_curve(self, expected: Expected, entry: Reply) {
  for step in json.parse(entry.body).at("curve").items() {
    (from, to) = (step.at("band").at("from_nm").int(), step.at("band").at("to_nm").int())
    bound = (step.at("percent").float() * 100).round().to_int() else panic("that isn't a percent")
    expect Rule { ..expected.rule, margin: 0 }.passes(bound)
    for batch in @batches.filter(batch => batch.is_accepted) {
      for sample in batch.samples.filter(sample => 2 * from <= sample.half_nm <= 2 * to) {
        expect Rule { ..expected.rule, limit: bound }.passes(sample.value)
      }
    }
  }
}
