// What buyers find in the catalog.
import server/scenarios { anonymous }
import /src/main { with_server }
import /src/samples { bad_run, good_run }
import /src/shop as shops { count_found, created_id, open_shop, open_with_average }

with scenarios

test "a buyer finds the published claims that meet their need" {
  with_server(() => {
    shop = open_shop()
    _ = shop.load(good_run)
    draft = created_id(shop.draft())
    expect count_found("") == 0 and anonymous().get("/catalog/{draft}").status() == 404

    _ = shop.publish(draft)
    expect count_found("quantity=reflectance&from_nm=400&to_nm=450&at_most=0.5") == 1
    expect count_found("quantity=reflectance&from_nm=441.6&to_nm=441.6&at_most=1") == 1
    expect count_found("quantity=reflectance&at_most=0.499999") == 0
    expect count_found("quantity=transmittance&at_most=0.5") == 0
    expect count_found("from_nm=399.999") == 0 and count_found("to_nm=450.001") == 0
    for query in [
      "at_most=1", "quantity=reflectance&at_most=1&at_least=0", "from_nm=440&to_nm=410",
    ] {
      expect anonymous().get("/catalog?{query}").status() == 400
    }

    _ = shop.load(bad_run)
    expect count_found("") == 0 and anonymous().get("/catalog/{draft}").status() == 404
  })
}

test "a buyer finds an average for its whole band, and only the limit for a part" {
  with_server(() => {
    id = open_with_average().id
    query = "quantity=reflectance&average_at_most=0.45"
    for more in ["", "&from_nm=400&to_nm=700", "&at_most=1"] {
      expect anonymous().get("/catalog?{query}{more}").json_at("items.0.average") == "0.450000"
    }

    for more in ["&from_nm=400&to_nm=500", "&from_nm=550", "&at_most=0.9"] {
      expect count_found(query + more) == 0
    }

    expect count_found("quantity=reflectance&average_at_most=1&from_nm=400&to_nm=500") == 1
    expect count_found("quantity=reflectance&average_at_most=0.44") == 0
    expect count_found("quantity=reflectance&average_at_least=0.1") == 0
    expect anonymous().get("/catalog/{id}").json_at("average") == "0.450000"
    for bad in ["{query}&average_at_least=0", "average_at_most=1", "average_at_least=1"] {
      expect anonymous().get("/catalog?{bad}").status() == 400
    }
  })
}
