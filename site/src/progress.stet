// What the browser keeps between visits. Markets are known by name, so that more can be added.
import json { Json }
import storage
import ./branch/ledger { Ledger }
import ./branch/numbered
import ./rules/inspection { faults }
import ./rules/market { Market }
import ./rules/markets { markets }
import ./rules/rigging { Rigging }
import ./rules/scene { Scene }
import ./stop { Stop }

data Saved {
  last_played: Text = "",
  plans: Map<Text, List<Rigging>> = Map(),
  cleared: Set<Text> = Set(),
}

Saved is Json

live store = storage.slot("awnings", Saved {}, from_text: read_saved)

// This has a slot of its own, so that no save of a plan, by any version of the page, can lose a
// hint.
live ledger_store = storage.slot("awnings-branch-line", Ledger(), from_text: ledger.read_saved)
pub live branch_ledger = @ledger_store.value

fn read_saved(text: Str) -> Saved? {
  if json.try_decode<Saved>(text) is some(whole) { whole } else { readable_parts(text) }
}

// A part that doesn't fit is passed over, and costs none of the others.
fn readable_parts(text: Str) -> Saved? {
  doc = try json.parse_object(text)
  var saved = Saved { last_played: doc.at("last_played").as_text() else "" }
  for plan in doc.at("plans").as_object() else json.no_members {
    saved.plans[plan.name] = plan.value.decode<List<Rigging>>() catch _ { continue }
  }

  for market in doc.at("cleared").as_list() else json.no_items {
    if market.as_text() is some(name) { saved.cleared.add(name) }
  }

  saved
}

pub fn last_played() -> Stop { stop.named(@store.value.last_played) else :main(0) }

pub fn note_playing(market: Market) { @store.change(saved => saved.last_played = market.name) }

// A plan that was saved for another version of the market may not fit it, and is passed over.
pub fn plan_for(market: Market) -> List<Rigging> {
  if @store.value.plans.get(market.name) is some(plan) and plan.size == market.awnings.size {
    return plan
  }

  market.starting_plan()
}

pub fn save_plan(market: Market, plan: [Rigging]) {
  @store.change(saved => saved.plans[market.name] = plan)
}

// The index is a place among the eight. `branch_ledger` has the numbered markets.
pub fn has_cleared_main(index: Size) -> Bool { @store.value.cleared.has(markets[index].name) }

// Every caller has to prove that it has a plan for this market with nothing wrong in it.
pub fn note_cleared(market: Market, plan: [Rigging]) {
  proved require faults(Scene(market, plan)).is_empty()

  if numbered.from_name(market.name) is some(cleared) {
    @ledger_store.change(it => it.note(cleared, :clear))
  } else {
    _ = @store.change(saved => saved.cleared.add(market.name))
  }
}

pub fn note_hint(market: Market) {
  hinted = numbered.from_name(market.name) else return
  @ledger_store.change(it => it.note(hinted, :hint))
}
