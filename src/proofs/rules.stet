// Shows that layers which take turns are started from the bottom up.

part of rules

// The layers that have been started are the lowest ones.
pub proof fn start_in_order(layers: [Layer], time: Int) {
  require take_turns(layers), every each in layers { each.starts_at <= each.ends_at }

  claim every at, each in layers { (each.starts_at <= time) == (at < started_by(layers, time)) }
}
