import server/scenarios
import ./scenes { add_list, define_audience, keepers, staff, with_server }

with scenarios

test "an audience is defined once, and reads back as it was written" {
  with_server(() => {
    for name in ["buyers", "returns"] { add_list(name) }
    expect define_audience("keepers", keepers).status() == 201
    expect define_audience("keepers", `{"list":"buyers"}`).status() == 409
    expect staff().get("/audiences").json_at("items.0.formula") == keepers
  })
}

test "a formula that's empty, too large or names an unknown list is refused" {
  with_server(() => {
    add_list("a")
    list = `{"list":"a"}`
    bad_formulas: List<Text> = [
      `{"list":"b"}`,
      `{"intersection":[]}`,
      `{"union":[{"list":"a"}]}`,
      `{"difference":[{"list":"a"}]}`,
      `{"union":[` + List.filled(21, list).join(",") + "]}",
      `{"union":[`.repeat(5_000) + list + "]}".repeat(5_000),
    ]
    for formula in bad_formulas { expect define_audience("x", formula).status() == 400 }

    deepest = `{"difference":[`.repeat(19) + list + ",{list}]}".repeat(19)
    expect define_audience("x", deepest).status() == 201
    expect staff().get("/audiences").json_at("items.0.formula") == deepest
  })
}
