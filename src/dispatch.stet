// Which jobs are offered. Offers are worked out from the targets each time, and are never stored.
import ./season { AsOf }
import ./state { State }

// Returns the manholes that will get debris from a target that's still to be cleaned.
fn awaiting_debris(state: State, as_of: AsOf) -> Set<Text> {
  var outlets = List<Text>()
  for row in state.targets.all().under(as_of.season) {
    target = row.value()
    if target.stage() is :to_clean { outlets.push(target.pipe.downstream) }
  }

  state.network.at_or_below(outlets)
}

// Returns the pipes that can be cleaned now. None of them is above another.
pub fn cleaning_offers(state: State, as_of: AsOf) -> List<Text> {
  waiting = awaiting_debris(state, as_of)
  var offers = List<Text>()
  for row in state.targets.all().under(as_of.season) {
    target = row.value()
    if target.stage() is :to_clean and not waiting.has(target.pipe.upstream) {
      offers.push(row.key().1)
    }
  }

  offers
}
