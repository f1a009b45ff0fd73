// Each function here returns a request, or a part of one, as JSON. None of them sends anything.
import json

// A mailing's date, unless a test gives another. It has passed by the time that a scene begins.
pub const date = "2020-06-01T00:00:00Z"

// Returns noon on a day of that year, such as "05-20".
pub fn noon(day: Str) -> Text { "2020-{day}T12:00:00Z" }

pub fn potions(count: Int) -> Text { json.object().put("potion", count).finish() }

pub fn fact(player: Str, stat: Str, value: Int, at: Str = noon("05-20")) -> Text {
  json.object().put("player", player).put("stat", stat).put("value", value).put("at", at).finish()
}

fn op(name: Str) -> json.Writer { json.object().put("op", name) }

pub fn hello(token: Str) -> Text { op("hello").put("token", token).finish() }

pub fn post(
  id: Str,
  conditions: List<Text> = [],
  items: Str = potions(25),
  as_of: Str = date,
  group: Str? = none,
) -> Text {
  request = op("post").put("id", id).put("subject", "Sorry").raw("items", items).put("as_of", as_of)
  with_optional(request.raw_list("conditions", conditions), "group", group)
}

pub fn recall(id: Str) -> Text { op("recall").put("id", id).finish() }

pub fn list(after: Str? = none) -> Text { with_optional(op("list"), "after", after) }

pub fn record(facts: List<Text>) -> Text { op("record").raw_list("facts", facts).finish() }

pub fn withdraw(facts: List<Text>) -> Text { op("withdraw").raw_list("facts", facts).finish() }

pub fn correct(wrong: List<Text>, right: List<Text>) -> Text {
  op("withdraw").raw_list("facts", wrong).raw_list("record", right).finish()
}

pub fn login(player: Str, after: Str? = none) -> Text {
  with_optional(op("login").put("player", player), "after", after)
}

// Potions stack in tens, and swords don't stack.
pub fn collect(player: Str, mailing: Str, free_slots: Int = 1, key: Str? = none) -> Text {
  stacks = `{"potion":{"stack_size":10},"sword":{"stack_size":1}}`
  inventory = json.object().put("free_slots", free_slots).raw("stacks", stacks)
  request = op("collect").put("player", player).put("mailing", mailing)
  with_optional(request.object("inventory", inventory), "key", key)
}

// Confirms the claim in a reply.
pub fn confirm(player: Str, reply: Str) -> Text {
  op("confirm").put("player", player).put("id", json.parse(reply).at("id").text()).finish()
}

// Adds a member to a request or a condition. Its value is JSON, of any type.
pub fn with_member(object: Str, name: Str, value: Str) -> Text {
  "{object.trim_suffix("}")},\"{name}\":{value}}"
}

fn with_optional(take request: json.Writer, name: Str, value: Str?) -> Text {
  if value is some(given) { request.put(name, given).finish() } else { request.finish() }
}
