// What a driver can see. This is the only way that the state of a bay reaches one.

import ./driver { Vacancy, View }
import ./floor_signs { FloorSigns }
import ./layout { Layout, is_in_sight }
import ./occupancy { Occupancy }
import ./plan { Spot }

// Returns all that a visitor can see from a spot.
pub fn view_of(
  visitor: Int,
  layout: Layout,
  occupancy: Occupancy,
  signs: FloorSigns,
  spot: Spot,
  sight: Int,
) -> View {
  signpost = layout.signpost_at(spot)
  sees_board = spot == layout.entrance() or signpost?.has_board == true
  View {
    floor: layout.plan.floor_of(spot.lane),
    vacancies: vacancies(layout, occupancy, spot, sight),
    signpost,
    board: if sees_board { signs.as_read_by(visitor) } else { none },
  }
}

// Returns the vacant bays that are in sight from a spot.
pub fn vacancies(layout: Layout, occupancy: Occupancy, spot: Spot, sight: Int) -> List<Vacancy> {
  claim every seen in result {
    0 <= seen.bay < occupancy.bays.size
      and occupancy.is_vacant(seen.bay)
      and seen.kind == occupancy.bays[seen.bay].kind
  }

  claim every seen in result { is_in_sight(seen.bay, spot, sight, layout.plan) }

  // Nothing else about the garage affects what's shown, or its order.
  spec shown = layout.bays_in_sight(spot, sight).filter(ahead => occupancy.is_vacant(ahead.bay))
  claim result.size == shown.size
  claim every index, ahead in shown {
    result[index].bay == ahead.bay
      and result[index].lane == ahead.lane
      and result[index].distance == ahead.distance
  }

  vacant = layout.bays_in_sight(spot, sight).filter(ahead => occupancy.is_vacant(ahead.bay))
  vacant.map(ahead => Vacancy {
    bay: ahead.bay,
    kind: occupancy.bays[ahead.bay].kind,
    lane: ahead.lane,
    distance: ahead.distance,
  })
}

// Two garages that differ only in bays that are out of sight look the same.
pub proof fn hidden_bays_look_the_same(
  layout: Layout,
  first: Occupancy,
  second: Occupancy,
  spot: Spot,
  sight: Int,
) {
  require first.bays == layout.plan.bays and second.bays == layout.plan.bays
  require every bay in 0..first.bays.size {
    if is_in_sight(bay, spot, sight, layout.plan) { first.is_vacant(bay) == second.is_vacant(bay) }
  }

  claim if vacancies(layout, first, spot, sight) returns in_first {
    if vacancies(layout, second, spot, sight) returns in_second { in_first == in_second }
  }
}
