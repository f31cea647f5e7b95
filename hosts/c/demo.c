// A small caller. A hero runs over a hill, jumps late off a ledge, rides a ferry, jumps up through
// a floor and bumps its head, and then waits under a press. It prints the events and the route.
#include "platformer.h"

#include <stdio.h>
#include <stdlib.h>
#include <string.h>

enum { PIXEL = 256, TILE = 16 * PIXEL, COLUMNS = 40, ROWS = 9 };
enum { HERO_WIDTH = 10 * PIXEL, HERO_HEIGHT = 14 * PIXEL };

// One letter for each platformer_Tile, in order.
static const char letters[] = " #-/\\abcd";

static char level[ROWS][COLUMNS + 1] = {
    "                              #####     ",
    "                              #####     ",
    "                              #####     ",
    "                                        ",
    "                              -----#####",
    "     /##cd                              ",
    "##############                ##########",
    "##############                ##########",
    "##############                ##########",
};

static const platformer_Tuning tuning = {
    .run_speed = 2 * PIXEL,
    .ground_acceleration = 48,
    .air_acceleration = 32,
    .gravity = 64,
    .fall_speed = 6 * PIXEL,
    .jump_speed = 5 * PIXEL,
    .released_jump_speed = 2 * PIXEL,
    .windows = {.grace_ticks = 6, .buffer_ticks = 6},
};

static const platformer_Waypoint ferry_path[] = {
    {.x = 17 * TILE, .y = 6 * TILE, .ticks = 160},  // The same place twice makes it wait.
    {.x = 17 * TILE, .y = 6 * TILE, .ticks = 120},
    {.x = 26 * TILE, .y = 6 * TILE, .ticks = 60},
    {.x = 26 * TILE, .y = 6 * TILE, .ticks = 120},
};

static const platformer_Waypoint press_path[] = {
    {.x = 36 * TILE, .y = 0, .ticks = 400},
    {.x = 36 * TILE, .y = 0, .ticks = 20},
    {.x = 36 * TILE, .y = 3 * TILE, .ticks = 60},
};

// Stands in for a player.
static platformer_Buttons buttons_at(int tick) {
  return (platformer_Buttons){
      .right = tick < 142 || (tick >= 280 && tick < 310) || (tick >= 350 && tick < 390),
      .jump = (tick >= 112 && tick < 135) || (tick >= 320 && tick < 345),
  };
}

static _Noreturn void refused(platformer_Problem problem) {
  fprintf(stderr, "the library refused a call, with problem %d\n", problem);
  exit(1);
}

static void add_platform(platformer_World *world, platformer_PlatformKind kind,
                         platformer_WaypointSlice path) {
  platformer_IntOrProblem added = platformer_World_add_platform(world, kind, 4 * TILE, TILE, path);
  if (added.kind != platformer_IntOrProblem_ok) refused(added.failed);
}

static platformer_World load_level(void) {
  platformer_Tile tiles[ROWS * COLUMNS];
  for (int at = 0; at < ROWS * COLUMNS; at++) {
    tiles[at] = strchr(letters, level[at / COLUMNS][at % COLUMNS]) - letters;
  }

  platformer_WorldOrProblem made =
      platformer_World_new((platformer_TileSlice){tiles, ROWS * COLUMNS}, COLUMNS, TILE);
  if (made.kind != platformer_WorldOrProblem_ok) refused(made.failed);

  platformer_World world = made.ok;
  add_platform(&world, platformer_PlatformKind_one_way, (platformer_WaypointSlice){ferry_path, 4});
  add_platform(&world, platformer_PlatformKind_solid, (platformer_WaypointSlice){press_path, 3});
  return world;
}

static platformer_Report play_tick(platformer_World *world, int64_t hero, platformer_Buttons held) {
  platformer_NothingOrProblem set = platformer_World_set_buttons(world, hero, &held);
  if (set.kind != platformer_NothingOrProblem_ok) refused(set.failed);

  platformer_World_tick(world);

  platformer_ReportOrProblem report = platformer_World_character(world, hero);
  if (report.kind != platformer_ReportOrProblem_ok) refused(report.failed);
  return report.ok;
}

static void announce(int tick, const char *event, platformer_Report hero) {
  printf("tick %d: %s at pixel %d, %d\n", tick, event, (int)hero.x / PIXEL, (int)hero.y / PIXEL);
}

// Stands in for drawing and sound.
static void show(int tick, platformer_Report hero) {
  if (hero.events.jumped) announce(tick, "jumped", hero);
  if (hero.events.hit_ceiling) announce(tick, "hit a ceiling", hero);
  if (hero.events.landed) announce(tick, "landed", hero);
  if (hero.events.crushed) announce(tick, "was crushed", hero);

  char *cell = &level[(hero.y + HERO_HEIGHT / 2) / TILE][(hero.x + HERO_WIDTH / 2) / TILE];
  if (*cell == ' ') *cell = hero.footing.kind == platformer_Footing_platform ? 'o' : '.';
}

int main(void) {
  platformer_World world = load_level();
  platformer_IntOrProblem hero = platformer_World_add_character(
      &world, TILE, 6 * TILE - HERO_HEIGHT, HERO_WIDTH, HERO_HEIGHT, &tuning);
  if (hero.kind != platformer_IntOrProblem_ok) refused(hero.failed);

  for (int tick = 0; tick < 600; tick++) {
    platformer_Report report = play_tick(&world, hero.ok, buttons_at(tick));
    show(tick, report);
    if (report.events.crushed) break;
  }

  for (int row = 0; row < ROWS; row++) printf("|%s|\n", level[row]);
  platformer_drop_World(&world);
}
