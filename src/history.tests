type Action = change(List<Bool>) | undo | redo

test "it acts like a history of whole copies" (actions: List<Action>) {
  var history = History(), versions: List<List<Cue>> = [[]], position = 0
  for action in actions {
    current = copy versions[position]
    match action {
      :change(shape) => {
        next = shape.map(is_long => Cue(0, if is_long { 2 } else { 1 }, ""))
        history.record(current, next, 0)
        if next == current { continue }
        versions.truncate(position + 1)
        versions.push(next)
        position += 1
      }
      :undo => {
        expect history.undo(current)?.cues == versions.get(position - 1)
        position = max(position - 1, 0)
      }
      :redo => {
        expect history.redo(current)?.cues == versions.get(position + 1)
        position = min(position + 1, versions.size - 1)
      }
    }
  }
}
