// A small caller that changes its level between ticks. A block crumbles under a hero, who drops
// onto a waiting lift. The lift is started, sent elsewhere and removed, and then a gate closes.
// Last, the hero crouches to crawl under a beam.
#include "platformer.h"

#include <stdio.h>
#include <stdlib.h>

enum { TILE = 16, COLUMNS = 10, ROWS = 10, STANDING = 14, CROUCHING = 8 };

static const platformer_Tuning tuning = {
    .run_speed = 2,
    .ground_acceleration = 2,
    .air_acceleration = 2,
    .gravity = 1,
    .fall_speed = 6,
    .jump_speed = 8,
    .released_jump_speed = 3,
    .windows = {.grace_ticks = 3, .buffer_ticks = 3},
};

static _Noreturn void refused(platformer_Problem problem) {
  fprintf(stderr, "the library refused a call, with problem %d\n", problem);
  exit(1);
}

static void must(platformer_NothingOrProblem done) {
  if (done.kind != platformer_NothingOrProblem_ok) refused(done.failed);
}

static int64_t id_from(platformer_IntOrProblem added) {
  if (added.kind != platformer_IntOrProblem_ok) refused(added.failed);
  return added.ok;
}

// Plays some ticks, and prints where they leave the hero.
static void play(platformer_World *world, int64_t hero, int ticks, const char *title) {
  for (int tick = 0; tick < ticks; tick++) platformer_World_tick(world);

  platformer_ReportOrProblem report = platformer_World_character(world, hero);
  if (report.kind != platformer_ReportOrProblem_ok) refused(report.failed);
  static const char *footings[] = {[platformer_Footing_air] = "in the air",
                                   [platformer_Footing_tiles] = "on tiles",
                                   [platformer_Footing_platform] = "on a platform"};
  printf("%s: the hero is at %d, %d, %s\n", title, (int)report.ok.x, (int)report.ok.y,
         footings[report.ok.footing.kind]);
}

// A gate can't close on a character, so a game tries again later if there's no room.
static void close_gate(platformer_World *world, int64_t column) {
  const platformer_Tile bars[] = {platformer_Tile_solid, platformer_Tile_solid};
  platformer_NothingOrProblem closed =
      platformer_World_replace_tiles(world, column, ROWS - 2, 1, (platformer_TileSlice){bars, 2});
  bool is_refused = closed.kind != platformer_NothingOrProblem_ok;
  if (is_refused && closed.failed != platformer_Problem_no_room) refused(closed.failed);

  platformer_TileOrProblem foot = platformer_World_tile(world, column, ROWS - 1);
  if (foot.kind != platformer_TileOrProblem_ok) refused(foot.failed);
  printf("the gate is %s\n", foot.ok == platformer_Tile_solid ? "closed" : "still open");
}

// Nobody can stand up under a low roof, so a game tries that again later too.
static void stand_up(platformer_World *world, int64_t hero) {
  platformer_NothingOrProblem stood = platformer_World_set_height(world, hero, STANDING);
  bool is_refused = stood.kind != platformer_NothingOrProblem_ok;
  if (is_refused && stood.failed != platformer_Problem_no_room) refused(stood.failed);

  platformer_ReportOrProblem report = platformer_World_character(world, hero);
  if (report.kind != platformer_ReportOrProblem_ok) refused(report.failed);
  printf("the hero is %s\n", report.ok.height == STANDING ? "standing" : "still crouching");
}

int main(void) {
  const platformer_Tile tiles[ROWS * COLUMNS] = {[5 * COLUMNS + 2] = platformer_Tile_solid};
  platformer_WorldOrProblem made =
      platformer_World_new((platformer_TileSlice){tiles, ROWS * COLUMNS}, COLUMNS, TILE);
  if (made.kind != platformer_WorldOrProblem_ok) refused(made.failed);
  platformer_World world = made.ok;

  const platformer_Waypoint path[] = {{.x = 16, .y = 100, .ticks = 50},
                                      {.x = 116, .y = 100, .ticks = 50}};
  int64_t lift = id_from(platformer_World_add_platform(&world, platformer_PlatformKind_solid, 32, 8,
                                                       (platformer_WaypointSlice){path, 2}));
  int64_t hero = id_from(platformer_World_add_character(&world, 35, 66, 10, STANDING, &tuning));

  must(platformer_World_pause_platform(&world, lift));
  play(&world, hero, 10, "on the block");

  const platformer_Tile hole = platformer_Tile_empty;
  must(platformer_World_replace_tiles(&world, 2, 5, 1, (platformer_TileSlice){&hole, 1}));
  play(&world, hero, 0, "the block crumbles");
  play(&world, hero, 10, "the lift waits");

  must(platformer_World_resume_platform(&world, lift));
  play(&world, hero, 10, "the lift starts");

  const platformer_Waypoint top = {.x = 80, .y = 40, .ticks = 1};
  must(platformer_World_redirect_platform(&world, lift, 20, (platformer_WaypointSlice){&top, 1}));
  play(&world, hero, 30, "the lift is sent up");

  must(platformer_World_remove_platform(&world, lift));
  play(&world, hero, 30, "the lift is removed");

  close_gate(&world, 6);
  must(platformer_World_set_buttons(&world, hero, &(platformer_Buttons){.right = true}));
  play(&world, hero, 7, "out of the gateway");
  close_gate(&world, 6);

  const platformer_Waypoint beam = {.x = 125, .y = 144, .ticks = 1};
  id_from(platformer_World_add_platform(&world, platformer_PlatformKind_solid, 16, 8,
                                        (platformer_WaypointSlice){&beam, 1}));
  must(platformer_World_set_height(&world, hero, CROUCHING));
  play(&world, hero, 5, "under the beam");
  stand_up(&world, hero);
  play(&world, hero, 10, "past the beam");
  stand_up(&world, hero);

  platformer_drop_World(&world);
}
