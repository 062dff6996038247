// Why each pocket lies within one stretch.
part of interior

proof fn pockets_are_inside_stretches(plant: Plant, pockets: Zones) {
  require zones.are_joined_to_zones(histories.pipes_alone(plant), [], pockets)
  claim zones.are_joined_to_zones(histories.unit_alone(plant), [], pockets)

  prove every point: PointId {
    if pockets.items.get(Int(point)) is some(pocket) {
      zones.are_joined(histories.unit_alone(plant), [], point, pocket)
    }
  } by {
    zones.more_links_join(
      histories.pipes_alone(plant),
      [],
      histories.unit_alone(plant),
      [],
      point,
      pockets[point],
    )
  }
}

pub proof fn pockets_share_stretches(plant: Plant, pockets: Zones, stretches: Zones) {
  spec alone = histories.unit_alone(plant)

  claim every point: PointId {
    if are_pockets(plant, pockets)
        and zones.are_zones(alone, plant.locked, stretches)
        and Int(point) < plant.points.size {
      zones.share_zone(stretches, point, pockets[point])
    }
  } by {
    zones.more_links_join(alone, [], alone, plant.locked, point, pockets[point])
  }
}
