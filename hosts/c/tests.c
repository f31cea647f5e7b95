// Tests the library as a C game sees it.
#include "platformer.h"

#include "check.h"

enum { TILE = 4096, HERO = 2048, COLUMNS = 4, ROWS = 8, LEDGE_TOP = 4 * TILE };

static const platformer_Tuning tuning = {
    .run_speed = 512,
    .ground_acceleration = 512,
    .air_acceleration = 64,
    .gravity = 64,
    .fall_speed = 1536,
    .jump_speed = 1024,
    .released_jump_speed = 512,
    .windows = {.grace_ticks = 6, .buffer_ticks = 6},
};

// An empty room with one ledge, halfway up its left wall.
static platformer_World new_room(void) {
  platformer_Tile tiles[ROWS * COLUMNS] = {[4 * COLUMNS] = platformer_Tile_one_way};
  platformer_WorldOrProblem made =
      platformer_World_new((platformer_TileSlice){tiles, ROWS * COLUMNS}, COLUMNS, TILE);
  CHECK(made.kind == platformer_WorldOrProblem_ok);
  return made.ok;
}

static int64_t add_hero(platformer_World *world, int64_t x, int64_t y) {
  platformer_IntOrProblem added = platformer_World_add_character(world, x, y, HERO, HERO, &tuning);
  CHECK(added.kind == platformer_IntOrProblem_ok);
  return added.ok;
}

static platformer_Report play(platformer_World *world, int64_t hero, platformer_Buttons buttons) {
  CHECK(platformer_World_set_buttons(world, hero, &buttons).kind == platformer_NothingOrProblem_ok);
  platformer_World_tick(world);
  platformer_ReportOrProblem report = platformer_World_character(world, hero);
  CHECK(report.kind == platformer_ReportOrProblem_ok);
  return report.ok;
}

static void test_thin_floor_holds_at_top_speed(void) {
  platformer_World world = new_room();
  int64_t hero = add_hero(&world, 0, 0);
  CHECK(platformer_World_set_velocity(&world, hero, 0, platformer_max_number).kind ==
        platformer_NothingOrProblem_ok);
  platformer_Report report = play(&world, hero, (platformer_Buttons){0});
  CHECK(report.y + HERO == LEDGE_TOP && report.events.landed);
  platformer_drop_World(&world);
}

static void test_late_jump_fires_once(void) {
  for (int press = 1; press <= 8; press++) {
    platformer_World world = new_room();
    int64_t hero = add_hero(&world, TILE - 1, LEDGE_TOP - HERO);
    CHECK(play(&world, hero, (platformer_Buttons){.right = true}).y + HERO > LEDGE_TOP);

    int jumps = 0;
    for (int tick = 1; tick <= 12; tick++) {
      bool is_mashing = tick >= press && (tick - press) % 2 == 0;
      jumps += play(&world, hero, (platformer_Buttons){.jump = is_mashing}).events.jumped;
    }
    CHECK(jumps == (press <= tuning.windows.grace_ticks ? 1 : 0));
    platformer_drop_World(&world);
  }
}

static void test_lift_carries_and_then_crushes(void) {
  platformer_World world = new_room();
  platformer_Waypoint path[] = {{.x = TILE, .y = 7 * TILE, .ticks = 37},
                                {.x = 3 * TILE, .y = 0, .ticks = 37}};
  platformer_IntOrProblem lift = platformer_World_add_platform(
      &world, platformer_PlatformKind_solid, TILE, TILE / 4, (platformer_WaypointSlice){path, 2});
  CHECK(lift.kind == platformer_IntOrProblem_ok);
  int64_t hero = add_hero(&world, TILE + 5, 7 * TILE - HERO);

  for (bool is_crushed = false; !is_crushed;) {
    platformer_Report report = play(&world, hero, (platformer_Buttons){0});
    platformer_RectOrProblem deck = platformer_World_platform(&world, lift.ok);
    CHECK(deck.kind == platformer_RectOrProblem_ok);
    is_crushed = deck.ok.top < HERO;
    CHECK(report.events.crushed == is_crushed && report.y >= 0);
    CHECK(is_crushed || (report.x == deck.ok.left + 5 && report.y + HERO == deck.ok.top));
  }
  platformer_drop_World(&world);
}

static void test_shove_keeps_the_short_hop(void) {
  platformer_World world = new_room();
  int64_t hero = add_hero(&world, 0, LEDGE_TOP - HERO);
  CHECK(play(&world, hero, (platformer_Buttons){.jump = true}).events.jumped);
  CHECK(platformer_World_set_velocity_x(&world, hero, 300).kind == platformer_NothingOrProblem_ok);
  platformer_Report report = play(&world, hero, (platformer_Buttons){0});
  CHECK(report.velocity_x == 300 - tuning.air_acceleration);
  CHECK(report.velocity_y == -tuning.released_jump_speed);
  platformer_drop_World(&world);
}

static void test_bad_shove_is_refused(void) {
  static platformer_World world;
  static int64_t hero;
  world = new_room();
  hero = add_hero(&world, 0, 0);
  platformer_NothingOrProblem shoved = platformer_World_set_velocity_x(&world, hero + 1, 0);
  CHECK(shoved.kind == platformer_NothingOrProblem_failed);
  CHECK(shoved.failed == platformer_Problem_unknown_character);
  CHECK(platformer_TRY(NULL, platformer_World_set_velocity_x(&world, hero,
                                                             platformer_max_number + 1)) !=
        platformer_RETURNED);
  platformer_drop_World(&world);
}

static void test_bad_input_is_refused(void) {
  platformer_World world = new_room();
  platformer_ReportOrProblem report = platformer_World_character(&world, -1);
  CHECK(report.kind == platformer_ReportOrProblem_failed);
  CHECK(report.failed == platformer_Problem_unknown_character);
  platformer_drop_World(&world);

  static const platformer_Tile unknown_tile = 99;
  static const platformer_TileSlice tiles = {&unknown_tile, 1};
  CHECK(platformer_TRY(NULL, platformer_World_new(tiles, 1, TILE)) != platformer_RETURNED);
}

static void test_bad_change_is_refused(void) {
  static platformer_World world;
  world = new_room();
  platformer_TileOrProblem tile = platformer_World_tile(&world, COLUMNS, 0);
  CHECK(tile.kind == platformer_TileOrProblem_failed);
  CHECK(tile.failed == platformer_Problem_outside_map);

  static const platformer_Tile tiles[] = {platformer_Tile_solid, 99};
  static const platformer_TileSlice unknown = {tiles, 2};
  CHECK(platformer_TRY(NULL, platformer_World_replace_tiles(&world, 0, 0, 2, unknown)) !=
        platformer_RETURNED);

  static const platformer_Waypoint stop = {.x = 0, .y = 0, .ticks = 1};
  static const platformer_WaypointSlice path = {&stop, 1};
  CHECK(platformer_TRY(NULL, platformer_World_redirect_platform(&world, 0, 0, path)) !=
        platformer_RETURNED);
  platformer_drop_World(&world);
}

static void test_heights_span_their_range(void) {
  static platformer_World world;
  static int64_t hero;
  const platformer_Tile empty = platformer_Tile_empty;
  platformer_WorldOrProblem made =
      platformer_World_new((platformer_TileSlice){&empty, 1}, 1, platformer_max_number);
  CHECK(made.kind == platformer_WorldOrProblem_ok);
  world = made.ok;
  hero = add_hero(&world, 0, platformer_max_number - HERO);

  const int64_t heights[] = {1, platformer_max_number};
  for (int at = 0; at < 2; at++) {
    CHECK(platformer_World_set_height(&world, hero, heights[at]).kind ==
          platformer_NothingOrProblem_ok);
    platformer_Report report = play(&world, hero, (platformer_Buttons){0});
    CHECK(report.height == heights[at] && report.y + report.height == platformer_max_number);
  }

  CHECK(platformer_TRY(NULL, platformer_World_set_height(&world, hero, 0)) != platformer_RETURNED);
  CHECK(platformer_TRY(NULL, platformer_World_set_height(&world, hero,
                                                         platformer_max_number + 1)) !=
        platformer_RETURNED);
  platformer_drop_World(&world);
}

int main(void) {
  test_thin_floor_holds_at_top_speed();
  test_late_jump_fires_once();
  test_lift_carries_and_then_crushes();
  test_shove_keeps_the_short_hop();
  test_bad_shove_is_refused();
  test_bad_input_is_refused();
  test_bad_change_is_refused();
  test_heights_span_their_range();
  puts("The C tests passed.");
}
