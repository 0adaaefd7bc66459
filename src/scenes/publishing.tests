// Publishing and withdrawing a claim.
import json
import server/scenarios { anonymous }
import /src/main { with_server }
import /src/samples { bad_run, band, flat, good_run, visible_band }
import /src/shop as shops { created_id, is_refused_for, open_shop }

with scenarios

test "only a manager publishes, with the curve that the draft showed" {
  with_server(() => {
    shop = open_shop()
    _ = shop.load(good_run)
    id = created_id(shop.draft())
    preview = shop.manager.get("/claims/{id}").json_at("curve")
    for other in [shop.engineer, shop.admin] {
      expect other.post("/claims/{id}/publish", "").status() == 403
    }

    published = shop.publish(id)
    expect published.json_at("curve") == preview
    expect published.json_at("curve.0") == `{"band":{"from_nm":400,"to_nm":405},"percent":0.200000}`
    expect shop.publish(id).text_at("error") == "wrong_status"

    expect shop.engineer.post("/claims/{id}/withdraw", "").status() == 403
    expect shop.manager.post("/claims/{id}/withdraw", "").text_at("status") == "withdrawn"
    expect shop.publish(id).text_at("error") == "wrong_status"
  })
}

test "a suspended claim returns only when the runs support it and a manager says so" {
  with_server(() => {
    shop = open_shop()
    _ = shop.load(good_run)
    id = shop.advertise()
    bad = created_id(shop.load(bad_run))
    expect shop.status_of(id) == "suspended"
    expect shop.publish(id).text_at("error") == "unsupported"
    drafts = shop.manager.get("/claims?status=draft")
    expect drafts.int_at("items.size") == 1 and drafts.text_at("items.0.replaces") == id

    _ = shop.exclude(bad)
    expect shop.status_of(id) == "suspended"
    expect shop.publish(id).text_at("status") == "published"
    _ = shop.accept(bad)
    expect shop.status_of(id) == "suspended"
    expect shop.publish(drafts.text_at("items.0.id")).json_at("band") == json.encode(band(420, 450))
  })
}

test "a band that's sent with a publication or a withdrawal is refused" {
  with_server(() => {
    shop = open_shop()
    _ = created_id(shop.load(flat(400, 700)))
    id = created_id(shop.draft(band(400, 700)))
    (publish, withdraw) = ("/claims/{id}/publish", "/claims/{id}/withdraw")
    narrower = `{"band":{"from_nm":450,"to_nm":600}}`
    expect is_refused_for("band", shop.manager.post(publish, narrower))
    for odd in [`{"band":1,"band":2}`, `{"band":` + "[".repeat(500) + "]".repeat(500) + "}"] {
      expect is_refused_for("band", shop.manager.post(publish, odd))
    }

    for body in ["[]", "nonsense"] { expect shop.manager.post(publish, body).status() == 400 }
    draft = shop.manager.get("/claims/{id}")
    expect draft.text_at("status") == "draft" and draft.int_at("history.size") == 1

    expect shop.manager.post(publish, "\{}").status() == 200
    expect is_refused_for("band", shop.manager.post(withdraw, narrower))
    expect anonymous().get("/catalog/{id}").status() == 200
    expect shop.manager.post(withdraw, "").status() == 200

    second = created_id(shop.draft())
    expect shop.manager.post("/claims/{second}/publish", "").status() == 200
    expect shop.manager.post("/claims/{second}/withdraw", "\{}").status() == 200
  })
}

test "a role that may never publish or withdraw gets 403 before its terms are refused" {
  with_server(() => {
    shop = open_shop()
    _ = created_id(shop.load(flat(400, 700)))
    id = created_id(shop.draft(visible_band))
    narrower = `{"band":{"from_nm":450,"to_nm":600}}`
    expect shop.engineer.post("/claims/{id}/publish", narrower).status() == 403
    expect shop.admin.post("/claims/{id}/withdraw", narrower).status() == 403
    expect shop.engineer.post("/claims/{id}/withdraw", narrower).status() == 400
    expect shop.status_of(id) == "draft"
  })
}

// The test's client would wrap `:messages` in frames.
type SentAsIs = scenarios.BodyType where it is not :messages

// Each way of sending something is tried on a draft, a published claim and a suspended one.
test "a publication or a withdrawal that comes with anything changes nothing" (
  name: Text,
  value: Text,
  body_type: SentAsIs,
) {
  set_time_limit(120s)
  with_server(() => {
    shop = open_shop()
    _ = shop.load(good_run)
    suspended = shop.advertise()
    _ = shop.exclude(created_id(shop.load(bad_run)))
    ids = [created_id(shop.draft()), shop.advertise(), suspended]
    before = shop.manager.get("/claims").body

    field = json.object().put(name, value).finish()
    param = "{name.percent_encode()}={value.percent_encode()}"
    for path in ids.flat_map(id => ["/claims/{id}/publish", "/claims/{id}/withdraw"]) {
      expect is_refused_for(name, shop.manager.post(path, field, body_type))
      expect is_refused_for(name, shop.manager.post("{path}?{param}", ""))
      for body in [param, json.quote(value), "[{field}]", "\{}{field}", "null", "0", " "] {
        expect shop.manager.post(path, body, body_type).status() == 400
      }
    }

    expect shop.manager.get("/claims").body == before
    expect shop.manager.post("/claims/{suspended}/publish", " \{ }\n", body_type).status() == 200
  })
}
