// Why a call was refused. A refused call changes nothing.
pub type Problem =
  // There are no tiles, or the last row is incomplete.
  | bad_map_shape
  // The map is wider or taller than `max_number` subpixels.
  | map_too_large
  // The character would be outside the map, or inside a solid tile or platform.
  | no_room
  // No character has that id, or it has been removed.
  | unknown_character
  // A platform's path has no waypoints.
  | empty_path
  // No platform has that id, or it has been removed.
  | unknown_platform
  // A tile that was asked for, or part of a rectangle of them, isn't in the map.
  | outside_map
