// Runs the search for the cheapest kit in a worker, so that it never holds up the page.
import worker
import ./rules/cheapest_kit { KitRequest }
import ./rules/kit_finding { KitFinding, find_kit }
import ./rules/speeds { Lineup }
import ./workspace

data KitAnswer { request: KitRequest, finding: KitFinding }

var latest: KitAnswer? = none

// An answer is withdrawn as soon as anything that it depends on has changed.
pub live current: KitFinding? = if @latest?.request == workspace.kit_request {
  @latest?.finding
} else {
  none
}

pub live found_kit: Lineup? = if @current is some(:kit(lineup)) { lineup } else { none }

pub fn catch_up() {
  if @current is not none { return }
  request = workspace.kit_request else return

  // If the worker's script can't be loaded, a pause is better than no answer.
  found = (await worker.run(() => find_kit(request))) else find_kit(request)
  @latest = KitAnswer { request, finding: found }
}
