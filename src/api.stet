// What the routes have in common.
import error
import json { Json }
import system
import server/http
import server/store

// For a route that takes many rows in one body.
pub const takes_batch = http.Options { max_body: 4 << 20, cpu: 5s }

// For a change that may walk the whole map, but saves few rows. That takes about half a second at
// its largest.
pub const walks_map = http.Options { cpu: 5s }

// For a change that may save every target, with all of its surveys. The map's size limits that
// work, and a refusal could hide a wash, so it gets the most CPU time that a route can have.
pub const saves_every_target = http.Options { cpu: 60s, time_limit: 2m, memory: system.no_limit }

pub const max_batch = 10_000

pub type PageSize = Int where 1 <= it <= 1_000

// `from` is the `next` of the page before.
pub data Paging is http.Query { from: Text = "", limit: PageSize = 100 }

pub data Loaded is Json { loaded: Int }

// Refuses a batch that names one thing twice, since either row could be the one that's meant.
pub fn check_distinct(list_name: Str, ids: [Text]) {
  var seen = Set<Text>()
  for index, id in ids {
    if seen.has(id) {
      fail error.with_field(error.bad_request("is in the list twice"), "{list_name}[{index}].id")
    }

    seen.add(id)
  }
}

pub data Listing<Item: Owned> { items: List<Item>, next: Text? }
pub Listing<Item: Json + Owned> is Json

pub fn listing<Item: Owned>(take page: store.Page<Item>) -> Listing<Item> {
  Listing { items: page.items, next: page.next }
}
