import ./timeline { Budget }

// An app that spaces its checkpoints by this budget.
pub fn with_budget(budget: Budget) -> App { App { timeline: Timeline.new(budget) } }

// The same app, but that its rows and numbers come from `monitor`, live or held.
pub fn with_monitor(app: App, monitor: Monitor) -> App {
  var twin = App { ..app, monitor, held: app.held.map(one => Held { ..one, monitor }) }
  twin.arrange()
  twin
}

// No key folds a row that has no children or isn't selected, but it may have been folded earlier.
pub fn mark_as_folded(edit app: App, id: Id) { app.folded.add(id) }
