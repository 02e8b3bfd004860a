// What the command prints with --brief.
import json
import server/scenarios { run_command, write_file }
import ./command { lines_of, printing, with_example, write_records }
import ./editions { Listing }
import ./example { until }
import ./policy { Percent, Policy }
import ./sample { purchase, sale }

test "a brief statement lists what's granted or partly owned, and not the rest" with scenarios {
  input = lines_of([purchase("p1", "1", :owned, paid: 10, promotional: 0)])
  brief = each("map policy --brief", "--brief map policy", "map policy --brief --reader ann")
  with_example(() => {
    expect run_command(brief, input) == printing(`
      {"reader":"ann","episodes":[
        {"episode":"A","words":600,"owned_words":600,"outcome":"granted"},
        {"episode":"B","words":1400,"owned_words":400,"outcome":
          {"quoted":{"price":10,"kept":[{"passage":"wreck","tenure":"owned"}]}}}],
       "refunds":[]}
      `)

    expect run_command("map policy", input) == printing(`
      {"reader":"ann","episodes":[
        {"episode":"A","words":600,"owned_words":600,"outcome":"granted"},
        {"episode":"B","words":1400,"owned_words":400,"outcome":
          {"quoted":{"price":10,"kept":[{"passage":"wreck","tenure":"owned"}]}}},
        {"episode":"C","words":800,"owned_words":0,"outcome":{"quoted":{"price":8,"kept":[]}}}],
       "refunds":[]}
      `)
  })
}

test "a brief statement has its refunds, and a partly owned episode that costs nothing"
    with scenarios {
  (grant_at_percent, outcome) = each(
    (Percent(90), `"granted"`),
    (100, `{"quoted":{"price":0,"kept":[{"passage":"sail","tenure":"owned"}]}}`),
  )

  expected = `
    {"reader":"ann","episodes":[{"episode":"C","words":800,"owned_words":750,"outcome":OUTCOME}],
     "refunds":[
       {"purchase":"p3","withdrawn":{"part":250,"whole":1000},"coins":{"paid":2,"promotional":1}}]}
    `

  with_example(() => {
    write_file("policy", json.encode(Policy { ..example.policy(), grant_at_percent }))
    write_records("purchases", [purchase("p3", "3", :owned, paid: 8, promotional: 4)])
    expect run_command("map policy purchases --brief")
      == printing(expected.replace("OUTCOME", outcome))
  })
}

test "a brief statement lists a bought episode, and its sale" with scenarios {
  with_example(() => {
    write_records("sales", [sale("s1", "cy", "B", :owned, paid: 16)])
    expect run_command("map policy --sales sales --brief", input: "") == printing(`
      {"reader":"cy","episodes":[{"episode":"B","words":1400,"owned_words":0,"outcome":"bought"}],
       "refunds":[],
       "sales":[{"sale":"s1","due":14,"overpaid":{"paid":2,"promotional":0}}]}
      `)
  })
}

test "a stranger's brief statement lists no episode, not even a free one" with scenarios {
  with_example(() => {
    write_file("map", json.encode(example.map_with([Listing { id: "A", price: each(6, 0) }])))
    write_records("purchases", [purchase("p1", "1", :owned, paid: 10, promotional: 0)])
    expect run_command("map policy purchases --reader di --brief")
      == printing(`{"reader":"di","episodes":[],"refunds":[]}`)
  })
}

test "a reader with no episode left still gets a brief statement, with her refund" with scenarios {
  with_example(() => {
    write_file("map", example.map_json.replace(`{"moved_to": "C"}`, `"withdrawn"`))
    write_records("purchases", [purchase("p3", "3", :owned, paid: 8, promotional: 4)])
    expect run_command("map policy purchases --brief") == printing(`
      {"reader":"ann","episodes":[],"refunds":[
        {"purchase":"p3","withdrawn":{"part":1000,"whole":1000},"coins":{"paid":8,"promotional":4}}]}
      `)
  })
}

// The store locks an episode that isn't listed.
test "a brief statement lists what a reader is renting, of either edition" with scenarios {
  with_example(() => {
    write_file("map", json.encode(example.map_with_rentals()))
    write_records("sales", [sale("s2", "bo", "C", until(10), paid: 10)])
    expect run_command("map policy purchases --sales sales --reader bo --brief") == printing(`
      {"reader":"bo","episodes":[
        {"episode":"B","words":1400,"owned_words":0,"outcome":{"quoted":{"price":14,"rental_price":7,
          "kept":[{"passage":"island","tenure":{"rented_until":"2027-02-03T00:00:00.000Z"}}]}}},
        {"episode":"C","words":800,"owned_words":0,"outcome":{"quoted":{"price":8,"rental_price":4,
          "kept":[],"rented_until":"2027-02-10T00:00:00.000Z"}}}],
       "refunds":[],
       "sales":[{"sale":"s2","due":4,"overpaid":{"paid":6,"promotional":0}}]}
      `)
  })
}
