// Short ways for a scene to name a bird by its band, and to read a report.
import json
import /src/unsettled { Unsettled }
import ./helpers { report, warden }

pub fn bird(number: Str) -> Int { warden().get("/birds?number={number}").int_at("items.0.id") }

pub fn band(number: Str) -> Int {
  warden().get("/birds?number={number}").int_at("items.0.bands.0.id")
}

pub fn both(one: Str, other: Str) -> Text { "[{bird(one)},{bird(other)}]" }

// One field of the only item in a report.
pub fn only(path: Str, field: Str) -> Text {
  reply = warden().get(path)
  expect reply.int_at("items.size") == 1
  reply.json_at("items.0.{field}").trim_chars("\"")
}

pub fn listed(query: Str = "") -> List<Unsettled> { json.decode(report("/unsettled?{query}")) }

// Each one's burrow, season, reason and ruling.
pub fn reasons(query: Str = "") -> Text {
  listed(query)
    .map(it => "{it.burrow} {it.season} {it.reason} {it.ruling.map(id => "{id}") else "null"}")
    .join("; ")
}
