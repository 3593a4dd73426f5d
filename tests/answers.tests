// Reads plans and orders into short forms, for tests to compare.

import ../pour { Order, Plan }
import ../src/dispatch { Constraint }
import ../src/units { liter }

pub fn starts(plan: Plan) -> List<Int> { plan.layers().map(each => each.starts_at) }

pub fn peak_loads(plan: Plan) -> List<Int> { plan.peaks().map(peak => Int(peak.load)) }

pub fn is_uneventful(plan: Plan) -> Bool {
  plan.ending() == :full and plan.pauses().is_empty() and plan.seams().is_empty()
}

// Returns each load's liters, truck and mixing time, and what keeps it from being sooner.
pub fn listed(order: Order) -> List<(Int, Int, Int, Constraint)> {
  order.loads().map(
    load => (
      load.delivery.volume / liter,
      load.delivery.truck,
      Int(load.delivery.mixed_at),
      load.held_by,
    )
  )
}

// Returns each load's liters and mixing time.
pub fn timetable(order: Order) -> List<(Int, Int)> { listed(order).map(load => (load.0, load.2)) }

pub fn seam_heights(order: Order) -> List<Int> { order.plan().seams().map(seam => seam.height) }

pub fn is_seamless_and_complete(order: Order) -> Bool {
  order.ending() == :complete and seam_heights(order).is_empty()
}
