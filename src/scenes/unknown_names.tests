// Parameters and fields that a route doesn't know. Two of these tests find a new route by
// themselves.
import url
import server/scenarios { anonymous }
import /src/main { with_server }
import /src/samples { good_run }
import /src/shop as shops { count_found, created_id, full_query, is_refused_for, open_shop }

with scenarios

test "a misspelled search is refused, and an empty value or an entry's query is ignored" {
  with_server(() => {
    shop = open_shop()
    id = shop.advertise_flat()
    expect count_found("quantity=reflectance&at_most=") == 1
    expect anonymous().get("/catalog/{id}?utm_source=mail").text_at("id") == id
    expect is_refused_for("atmost", anonymous().get("/catalog?quantity=reflectance&atmost=0.1"))
    expect is_refused_for("to", anonymous().get("/catalog?from=900&to=1000"))
    expect is_refused_for("staus", shop.manager.get("/claims?staus=suspended"))
  })
}

// These show one thing, so a query can't be meant to narrow them.
const ignores_its_query: List<Text> = ["/catalog/:id", "/claims/:id", "/runs/:id", "/healthz"]

// Besides the drawn name, it tries other routes' names, and misspellings of the route's own.
test "each list and search refuses any parameter that it doesn't know, and names it" (
  drawn: Text,
  value: Text,
) {
  set_time_limit(120s)
  with_server(() => {
    shop = open_shop()
    _ = shop.load(good_run)
    for (method, route) in scenarios.served_routes() {
      if method != "GET" or ignores_its_query.has(route) { continue }
      (path, query) = (route.replace(":id", shop.coating), full_query(route))
      expect shop.manager.get("{path}?{query}").status() == 200

      known = url.parse_query(query).map(param => param.name)
      for name in [drawn, "utm_source", "status", "limit", "Limit", "id"] {
        if known.has(name) { continue }
        extra = "{name.percent_encode()}={value.percent_encode()}"
        expect is_refused_for(name, shop.manager.get("{path}?{query}&{extra}"))
        expect is_refused_for(name, shop.manager.get("{path}?{extra}&{query}"))
      }

      for name in known {
        expect is_refused_for(
          "{name}s",
          shop.manager.get("{path}?" + query.replace("{name}=", "{name}s=")),
        )
      }
    }
  })
}

// These only sign someone in or take their access away, which a stray field mustn't hold up.
const ignores_stray_fields: List<Text> = ["POST /login", "POST /logout", "DELETE /staff/:id"]

// The fields that each of the other routes that write needs, each followed by a comma.
table needed_fields(path: Str) -> Str {
  "/coatings"                               => `"name":"NIR",`
  "/coatings/:id/runs"                      => `"batch":"b","quantity":"reflectance","points":[{"nm":1,"percent":0}],`
  "/coatings/:id/claims"                    => `"quantity":"reflectance","limit":{"at_most":1},"margin":0,"max_spacing_nm":10,`
  "/runs/:id/exclude" or "/runs/:id/accept" => `"reason":"dust",`
  "/staff"                                  => `"name":"sam","password":"sam password","role":"admin",`
  "/password"                               => `"old_password":"acme-max password","password":"a new password",`
  else                                      => ""
}

test "each write refuses a field that it doesn't know, and names it" (number: u16) {
  with_server(() => {
    shop = open_shop()
    run = created_id(shop.load(good_run))
    id = created_id(shop.draft())
    for (method, route) in scenarios.served_routes() {
      if method == "GET" or ignores_stray_fields.has("{method} {route}") { continue }
      target = if route.starts_with("/claims") {
        id
      } else if route.starts_with("/runs") {
        run
      } else {
        shop.coating
      }

      name = "term_{number}"
      body = "\{{needed_fields(route)}\"{name}\":{number}}"
      reply = shop.manager.call(method, route.replace(":id", target), body)
      expect reply.status() == 400 and reply.text_at("message").contains(name)
    }
  })
}
