// Plays a random history of a shop, and compares the server with the model after each turn.
import json
import random
import server/scenarios { anonymous, move_clock }
import ./batches as drawn { draw_samples, nanometers, percent, points_of, terms_of }
import ./model { average_holds, Batch, holds, Rule, Stair, stairs, widest }
import ./samples
import ./shop as shops { created_id, Shop }
import ./spectrum

const low_nm = 400
const high_nm = 420
const quantities: List<Text> = ["reflectance", "transmittance"]

// One quantity of the shop's coating.
data Series { shop: Shop, quantity: Text, batches: List<Batch> = [] }

// What the server should have for one claim. `series` is a place in the story's list.
data Expected {
  id: Text,
  series: Int,
  rule: Rule,
  band: (Int, Int),
  average: Int?,
  round_to_nm: Int?,
  status: Text = "draft",
  curve: List<Stair> = [],
}

fn Expected.is_supported(self, batches: [Batch]) -> Bool {
  (from, to) = @band
  holds(batches, @rule, from, to)
    and (@average.map(average => average_holds(batches, @rule, average, from, to)) else true)
}

type Story {
  shop: Shop,
  rng: random.Rng,
  series: List<Series>,
  claims: List<Expected> = [],
  counts: List<Int> = [],  // How many claims there were after each turn.
}

// The shop gets a second coating, and both have runs of both quantities.
pub fn play(shop: Shop, seed: u32, turns: Int) {
  other = shop.with_new_coating()
  series = [shop, other].flat_map(one => quantities.map(quantity => Series { shop: one, quantity }))
  var story = Story { shop, rng: random.new(seed), series }
  for at in 0..series.size { story.load(at) }

  // One series gets most of the turns, so that it has a long history.
  favorite = story.rng.below(series.size)
  for _ in 0..turns {
    at = if story.rng.below(2) == 0 { favorite } else { story.rng.below(series.size) }

    // The store's time stands still through the small move back, and follows the large one.
    move_clock([0s, 0s, -1s, -1h, 1h][story.rng.below(5)])
    match story.rng.below(12) {
      0 | 1 => story.load(at)
      2 | 3 => story.reconsider(at)
      4..=6 => story.draft(at)
      7 => story.withdraw()
      else => story.publish()
    }

    story.counts.push(story.claims.size)
    story.compare()
    story.search()
  }

  story.check_order()
}

fn side(is_upper: Bool) -> Str {
  if is_upper { "at_most" } else { "at_least" }
}

fn hundredths_in(value: json.Node) -> Int {
  (value.float() * 100).round().to_int() else panic("that isn't a percent")
}

fn millionths_in(value: json.Node) -> Int { value.decode<spectrum.Percent>().units }

// Most readings pass every rule, so that bands are wide enough to be narrowed several times. Half
// of the runs are too sparse to support much by themselves.
fn Story.load(edit self, at: Int) {
  first = 2 * low_nm + @rng.below(12)
  end = first + @rng.below(2 * high_nm - first + 1)
  last = if @rng.below(3) == 0 { end } else { 2 * high_nm }
  longest_stride = if @rng.below(2) == 0 { 5 } else { 14 }
  loaded = draw_samples(edit @rng, first, last, longest_stride, rng => {
    if rng.below(8) == 0 { 5 * rng.below(21) } else { 40 + rng.below(21) }
  })

  edit series = @series[at]
  id = created_id(series.shop.load(points_of(loaded), series.quantity))
  batch = Batch { id, samples: loaded }
  series.batches.push(batch)
  @review(batch)
}

fn Story.reconsider(edit self, at: Int) {
  chosen = @rng.below(@series[at].batches.size)
  edit batch = @series[at].batches[chosen]
  reply = if batch.is_accepted { @shop.exclude(batch.id) } else { @shop.accept(batch.id) }
  expect reply.status() == 200
  batch.is_accepted = not batch.is_accepted
  @review(copy batch)
}

// What a draft asks for. With no `band`, that's the widest.
data Ask { rule: Rule, round_to_nm: Int?, band: (Int, Int)?, average: Int? }

// As an engineer would, this looks at the offered bands and at the figures before it drafts.
fn Story.draft(edit self, at: Int) {
  series = @series[at]
  rule = @any_rule()
  round_to_nm = @any_rounding()
  offered = series.check_offer(rule, round_to_nm)
  named = @any_named_band(round_to_nm else 1)
  band = match named {
    none => offered.first()
    some((from, to)) => if holds(series.batches, rule, from, to) { named } else { none }
  }

  (low, high) = band else (405, 410)
  series.check_figures(rule, low, high)
  average = @any_average(series.batches, rule, low, high)
  @check_draft(at, Ask { rule, round_to_nm, band: named, average }, band)
}

fn Story.any_rule(edit self) -> Rule {
  is_upper = @rng.below(2) == 0
  slack = 2 * @rng.below(2)  // So some limits aren't a multiple of a curve's rounding.
  Rule {
    is_upper,
    limit: if is_upper { 80 + slack } else { 20 - slack },
    margin: 10 * @rng.below(3),
    spacing_nm: 2 + @rng.below(3),
  }
}

// The coarser ones can leave a replacement no room for two round ends.
fn Story.any_rounding(edit self) -> Int? {
  if @rng.below(2) == 0 { none } else { some([1, 2, 3, 5, 7, 10][@rng.below(6)]) }
}

// One draft in four names its band, and half of those take care to give round ends.
fn Story.any_named_band(edit self, round_to_nm: Int) -> (Int, Int)? {
  if @rng.below(4) != 0 { return none }
  from = low_nm + @rng.below(15)
  to = from + 1 + @rng.below(5)
  if @rng.below(2) == 0 {
    (from - from % round_to_nm, to.round_up(round_to_nm))
  } else {
    (from, to)
  }
}

// Most averages are just about the tightest, so that later runs fail them.
fn Story.any_average(edit self, batches: [Batch], rule: Rule, from: Int, to: Int) -> Int? {
  tightest = model.tightest_average(batches, rule, from, to).map(it => it.1 / 10_000) else 50
  offset = if rule.is_upper { @rng.below(4) } else { 1 - @rng.below(4) }
  if @rng.below(3) == 0 { none } else { some(max(tightest + offset, 0)) }
}

// It names a band whose ends aren't round, or has an average that's looser than its limit.
fn Ask.is_malformed(self) -> Bool {
  round_to_nm = @round_to_nm else 1
  (@band is some((from, to)) and (from % round_to_nm != 0 or to % round_to_nm != 0))
    or (@average is some(average) and @rule.worse(average, @rule.limit) != @rule.limit)
}

// Sends the draft, which should get `band`. That's none if the limit doesn't hold as it's asked
// for.
fn Story.check_draft(edit self, at: Int, ask: Ask, band: (Int, Int)?) {
  Series { shop, quantity, batches } = @series[at]
  Ask { rule, round_to_nm, average, .. } = ask
  reply = shop.draft(
    ask.band.map(((from, to)) => samples.band(from, to)),
    terms_of(rule),
    quantity,
    average.map(level => "{percent(level)}"),
    round_to_nm.map(nm => "{nm}"),
  )

  drafted =
    band.map(ends => Expected { id: "", series: at, rule, band: ends, average, round_to_nm })
  if ask.is_malformed() {
    expect reply.status() == 400
  } else if drafted is some(expected) and expected.is_supported(batches) {
    @claims.push(Expected { ..expected, id: created_id(reply) })
  } else {
    expect reply.status() == 409
  }
}

// Returns the bands that are offered.
fn Series.check_offer(self, rule: Rule, round_to_nm: Int?) -> List<(Int, Int)> {
  bands = widest(@batches, rule, low_nm, high_nm, round_to_nm else 1)
  expect @shop.offered(terms_of(rule), @quantity, round_to_nm.map(nm => "{nm}"))
    == bands.map(((from, to)) => samples.band(from, to))
  bands
}

fn Series.check_figures(self, rule: Rule, from: Int, to: Int) {
  Series { shop, quantity, batches } = self
  terms = terms_of(rule)
  reply = shop.sent_by(shop.manager).figures(
    "from_nm={from}&to_nm={to}",
    "quantity={quantity}&side={side(rule.is_upper)}",
    terms.margin,
    terms.max_spacing_nm,
  )

  tightest = model.tightest(batches, rule, from, to)
  expect reply.status() == if tightest is some(it) and it.limit >= 0 { 200 } else { 409 }
  if reply.status() == 409 { return }

  tight = tightest else panic("that was just checked")
  sent = json.parse(reply.body)
  expect hundredths_in(sent.at("limit").at(side(rule.is_upper))) == tight.limit
  point = sent.at("limit_set_by")
  expect (point.at("run").text(), point.at("nm").decode<spectrum.Nanometers>())
    == model.setter(batches, tight, from, to).map(((id, half_nm)) => (id, nanometers(half_nm)))
  expect sent.at("accepted_runs").int() == batches.count(batch => batch.is_accepted)
  expect sent.at("spanning_runs").int()
    == batches.count(batch => batch.sum_over(rule, from, to) is not none)
  match model.tightest_average(batches, rule, from, to) {
    some(worst) =>
      expect (reply.text_at("average_set_by.run"), millionths_in(sent.at("average"))) == worst
    none => expect not reply.body.contains("average")
  }
}

fn Story.publish(edit self) {
  if @claims.is_empty() { return }
  at = @rng.below(@claims.size)
  edit chosen = @claims[at]
  (batches, (from, to)) = (@series[chosen.series].batches, chosen.band)
  may_publish =
    (chosen.status == "draft" or chosen.status == "suspended") and chosen.is_supported(batches)
  if chosen.status == "draft" {
    preview = json.parse(@shop.manager.get("/claims/{chosen.id}").body)
    expect curve_in(preview.root()) == stairs(batches, chosen.rule, from, to)
  }

  expect @shop.publish(chosen.id).status() == if may_publish { 200 } else { 409 }
  if may_publish {
    chosen.status = "published"
    chosen.curve = stairs(batches, chosen.rule, from, to)
  }
}

fn Story.withdraw(edit self) {
  if @claims.is_empty() { return }
  (at, is_manager) = (@rng.below(@claims.size), @rng.below(3) > 0)
  edit chosen = @claims[at]
  status = match chosen.status {
    "outdated" | "withdrawn" => 409
    "draft" => 200
    else => if is_manager { 200 } else { 403 }
  }

  caller = if is_manager { @shop.manager } else { @shop.engineer }
  expect caller.post("/claims/{chosen.id}/withdraw", "").status() == status
  if status == 200 { chosen.status = "withdrawn" }
}

// Works out what a change to this batch does to each claim, whichever series it's in.
fn Story.review(edit self, changed: Batch) {
  var replacements = List<Expected>()
  for edit old_claim in @claims {
    if old_claim.status != "draft" and old_claim.status != "published" { continue }
    (batches, rule, (from, to)) =
      (@series[old_claim.series].batches, old_claim.rule, old_claim.band)
    if old_claim.is_supported(batches) {
      needed = stairs(batches, rule, from, to)
      for i, edit stair in old_claim.curve {
        stair.height = rule.worse(stair.height, needed[i].height)
      }

      continue
    }

    old_claim.status = if old_claim.status == "draft" { "outdated" } else { "suspended" }
    reply = @shop.manager.get("/claims/{old_claim.id}")
    event = "history.{reply.int_at("history.size") - 1}"
    cause = if changed.is_accepted { "contradicted_by.run" } else { "unmeasured_without" }
    expect reply.text_at("{event}.cause.{cause}") == changed.id
    expect reply.json_at(event).contains("fails_average")
      == (changed.is_accepted and holds(batches, rule, from, to))

    round_to_nm = old_claim.round_to_nm
    round = widest(batches, rule, from, to, round_to_nm else 1)
    band = (round + widest(batches, rule, from, to)).first() else {
      expect not reply.json_at(event).contains("replacement")
      continue
    }

    id = reply.text_at("{event}.replacement")
    expect @shop.manager.get("/claims/{id}").text_at("replaces") == old_claim.id
    average = match old_claim.average {
      some(was) => model.next_average(batches, rule, was, band.0, band.1)
      none => none
    }

    replacements.push(Expected { id, series: old_claim.series, rule, band, average, round_to_nm })
  }

  @claims.append(replacements)
}

fn Story.claim_with(self, id: Str) -> Expected {
  @claims.first_where(each => each.id == id) else panic("an unknown claim")
}

fn curve_in(sent: json.Node) -> List<Stair> {
  var curve = List<Stair>()
  for step in sent.at("curve").items() {
    (from_nm, to_nm) = (step.at("band").at("from_nm").int(), step.at("band").at("to_nm").int())
    curve.push(Stair { from_nm, to_nm, height: hundredths_in(step.at("percent")) })
  }

  curve
}

// Checks what the staff's replies and the buyers' have in common.
fn Story.check_claim(self, expected: Expected, sent: json.Node) {
  (rule, band) = (expected.rule, sent.at("band"))
  expect sent.at("quantity").text() == @series[expected.series].quantity
  expect hundredths_in(sent.at("limit").at(side(rule.is_upper))) == rule.limit
  expect (band.at("from_nm").int(), band.at("to_nm").int()) == expected.band
  expect curve_in(sent) == expected.curve
  expect sent.at("average").opt_float().map(_ => hundredths_in(sent.at("average")))
    == expected.average
}

fn Story.compare(self) {
  stored = @shop.manager.get("/claims?limit=200")
  expect stored.int_at("items.size") == @claims.size
  for sent in json.parse(stored.body).at("items").items() {
    expected = @claim_with(sent.at("id").text())
    expect sent.at("status").text() == expected.status
    expect sent.at("coating").text() == @series[expected.series].shop.coating
    expect hundredths_in(sent.at("margin")) == expected.rule.margin
    expect hundredths_in(sent.at("max_spacing_nm")) == 100 * expected.rule.spacing_nm
    expect sent.at("round_to_nm").opt_int() == expected.round_to_nm
    @check_claim(expected, sent)
  }

  @check_search("", _ => true)
  for expected in @claims {
    entry = anonymous().get("/catalog/{expected.id}")
    expect entry.status() == if expected.status == "published" { 200 } else { 404 }
    if entry.status() == 200 { @check_entry(json.parse(entry.body).root()) }
  }
}

// Each claim is listed once, after those of earlier turns. One turn's may come in any order.
fn Story.check_order(self) {
  listed = @shop.claim_ids("limit=3")
  expect listed.size == @claims.size
  for count in @counts {
    expect listed[..count].sorted() == @claims[..count].map(each => each.id).sorted()
  }
}

fn Story.check_entry(self, sent: json.Node) {
  expected = @claim_with(sent.at("id").text())
  expect sent.at("coating").at("id").text() == @series[expected.series].shop.coating
  @check_claim(expected, sent)
}

// Reads every page of a search, which has to find each published claim that's wanted, once.
fn Story.check_search(self, query: Str, is_wanted: fn(Expected) -> Bool) {
  var found = List<Text>(), cursor = ""
  loop {
    page = json.parse(anonymous().get("/catalog?{query}limit=2&from={cursor}").body)
    for sent in page.at("items").items() {
      @check_entry(sent)
      found.push(sent.at("id").text())
    }

    cursor = page.at("next").opt_text() else break
  }

  wanted = @claims.filter(each => each.status == "published" and is_wanted(each))
  expect found.sorted() == wanted.map(each => each.id).sorted()
}

// Makes up a need that's at or just past the edges of some claim, and leaves out parts of it.
fn Story.search(edit self) {
  near = @claims.filter(each => each.status == "published")
  if near.is_empty() { return }
  target = near[@rng.below(near.size)]
  var query = "", half_nms = List<Int>()
  for (name, edge) in [("from_nm", target.band.0), ("to_nm", target.band.1)] {
    if @rng.below(3) == 0 { continue }
    half_nms.push(2 * edge - 1 + @rng.below(3))
    query += "{name}={nanometers(half_nms[half_nms.size - 1])}&"
  }

  quantity = quantities[@rng.below(2)]
  (has_quantity, has_limit) = match @rng.below(4) {
    0 => (false, false)
    1 => (true, false)
    else => (true, true)
  }

  is_upper = target.rule.is_upper == (@rng.below(4) > 0)
  needed = Rule { is_upper, limit: target.rule.limit - 1 + @rng.below(3), margin: 0, spacing_nm: 0 }
  if has_quantity { query += "quantity={quantity}&" }
  if has_limit { query += "{side(is_upper)}={percent(needed.limit)}&" }

  has_average = has_quantity and @rng.below(2) == 0
  level = if @rng.below(3) == 0 { target.rule.limit } else { target.average else 50 }
  on_average = Rule { ..needed, limit: max(level - 1 + @rng.below(3), 0) }
  if has_average {
    query += "average_{side(is_upper)}={percent(on_average.limit)}&"
  }

  @check_search(query, each => {
    is_whole = half_nms.is_empty() or half_nms == [2 * each.band.0, 2 * each.band.1]
    promised = if is_whole { each.average else each.rule.limit } else { each.rule.limit }
    half_nms.all(half_nm => 2 * each.band.0 <= half_nm <= 2 * each.band.1)
      and (not has_quantity or @series[each.series].quantity == quantity)
      and (not has_limit or (each.rule.is_upper == is_upper and needed.passes(each.rule.limit)))
      and (not has_average or (each.rule.is_upper == is_upper and on_average.passes(promised)))
  })
}
