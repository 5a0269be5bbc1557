// The end of each round of the search, which spares her any change that does no good.
part of search

// Takes back each change that isn't mending anything.
fn Search.without_needless_changes(self, start: Sketch, take better: Sketch) -> Sketch {
  var is_settled = false
  while not is_settled {
    is_settled = true
    flaws = FlawSet(better.flaws(@goals))
    changed = better.toggled(start.mute_links() + start.links())
    for link in changed.mute_links() + changed.links() {
      undone = better.toggled([link])
      if @flaws_beyond(undone, flaws).is_empty() { (better, is_settled) = (undone, false) }
    }
  }

  better
}
