// Runs large levels through the built library, and prints the times. It checks that a floor holds,
// that platforms far overhead cost little, that a tower of fast ferries stops a dive, that a large
// map doesn't slow a change of tiles, and that removed platforms don't slow a tick.
#include "platformer.h"

#include <time.h>

#include "check.h"

enum { TILE = 4096, COLUMNS = 4096, ROWS = 256, FLOOR = ROWS - 2, PLATFORMS = 100, HEROES = 100 };

static platformer_Tile tiles[ROWS * COLUMNS];

static int64_t random_below(int64_t limit) {
  static uint64_t state = 1;
  state = state * 6364136223846793005u + 1442695040888963407u;
  return (state >> 33) % limit;
}

static platformer_World new_level(void) {
  for (int at = COLUMNS; at < FLOOR * COLUMNS; at++) {
    tiles[at] = random_below(8) ? 0 : random_below(platformer_Tile_gentle_down_low + 1);
  }
  for (int at = 0; at < COLUMNS; at++) tiles[FLOOR * COLUMNS + at] = platformer_Tile_one_way;

  platformer_WorldOrProblem made =
      platformer_World_new((platformer_TileSlice){tiles, ROWS * COLUMNS}, COLUMNS, TILE);
  CHECK(made.kind == platformer_WorldOrProblem_ok);

  for (int id = 0; id < PLATFORMS; id++) {
    int64_t x = random_below(HEROES * TILE), y = TILE + random_below(30 * TILE);
    platformer_Waypoint path[] = {{.x = x, .y = y, .ticks = 100},
                                  {.x = x + 8 * TILE, .y = y + 3 * TILE, .ticks = 70}};
    platformer_IntOrProblem added = platformer_World_add_platform(
        &made.ok, id % 2, 3 * TILE, TILE / 2, (platformer_WaypointSlice){path, 2});
    CHECK(added.kind == platformer_IntOrProblem_ok);
  }
  return made.ok;
}

static void run(const char *name, int64_t speed, int ticks) {
  platformer_World world = new_level();
  platformer_Tuning tuning = {
      .run_speed = speed / 2,
      .ground_acceleration = speed / 16,
      .air_acceleration = speed / 16,
      .gravity = speed / 16,
      .fall_speed = speed,
      .jump_speed = speed,
      .released_jump_speed = speed,
      .windows = {.grace_ticks = 6, .buffer_ticks = 6},
  };
  int64_t heroes[HEROES];
  for (int at = 0; at < HEROES; at++) {
    platformer_IntOrProblem added =
        platformer_World_add_character(&world, at * TILE, 0, TILE / 2, TILE, &tuning);
    CHECK(added.kind == platformer_IntOrProblem_ok);
    heroes[at] = added.ok;
  }

  clock_t start = clock();
  for (int tick = 0; tick < ticks; tick++) {
    platformer_World_tick(&world);
    for (int at = 0; at < HEROES; at++) {
      platformer_ReportOrProblem report = platformer_World_character(&world, heroes[at]);
      CHECK(report.kind == platformer_ReportOrProblem_ok && report.ok.y + TILE <= FLOOR * TILE);

      bool goes_left = (tick + at) % 200 < 80;
      platformer_Buttons held = {.left = goes_left, .right = !goes_left, .jump = !random_below(20)};
      platformer_NothingOrProblem set = platformer_World_set_buttons(&world, heroes[at], &held);
      CHECK(set.kind == platformer_NothingOrProblem_ok);
    }
  }
  printf("%s: %.3f ms a tick\n", name, 1000.0 * (clock() - start) / CLOCKS_PER_SEC / ticks);
  platformer_drop_World(&world);
}

// Returns the milliseconds that a tick takes, with heroes running under a tower of platforms. Those
// start at `left`, which may be off the map.
static double time_tower(int64_t left) {
  enum { WIDTH = 20, STOREYS = 2000, RUNNERS = 20, TICKS = 200 };
  static const platformer_Tile empty[WIDTH * (STOREYS + 4)];
  platformer_WorldOrProblem made =
      platformer_World_new((platformer_TileSlice){empty, WIDTH * (STOREYS + 4)}, WIDTH, TILE);
  CHECK(made.kind == platformer_WorldOrProblem_ok);
  platformer_World world = made.ok;

  for (int storey = 0; storey < STOREYS; storey++) {
    platformer_Waypoint stop = {
        .x = left + random_below(16 * TILE), .y = storey * TILE, .ticks = 1};
    platformer_IntOrProblem added = platformer_World_add_platform(
        &world, storey % 2, 3 * TILE, TILE / 4, (platformer_WaypointSlice){&stop, 1});
    CHECK(added.kind == platformer_IntOrProblem_ok);
  }

  platformer_Tuning tuning = {.run_speed = TILE / 16, .ground_acceleration = TILE};
  for (int at = 0; at < RUNNERS; at++) {
    platformer_IntOrProblem added = platformer_World_add_character(
        &world, at * TILE / 4, (STOREYS + 3) * TILE, TILE / 2, TILE, &tuning);
    CHECK(added.kind == platformer_IntOrProblem_ok);
    platformer_NothingOrProblem set =
        platformer_World_set_buttons(&world, added.ok, &(platformer_Buttons){.right = true});
    CHECK(set.kind == platformer_NothingOrProblem_ok);
  }

  clock_t start = clock();
  for (int tick = 0; tick < TICKS; tick++) platformer_World_tick(&world);
  double taken = 1000.0 * (clock() - start) / CLOCKS_PER_SEC / TICKS;
  platformer_drop_World(&world);
  return taken;
}

// A hero dives at top speed at a tower of ferries, and lands on the first if it has their speed.
static void dive_at_ferries(bool keeps_pace) {
  enum { FERRIES = 2000, SPEED = platformer_max_number / 2 };
  platformer_WorldOrProblem made =
      platformer_World_new((platformer_TileSlice){&(platformer_Tile){0}, 1}, 1, 2 * SPEED);
  CHECK(made.kind == platformer_WorldOrProblem_ok);
  platformer_World world = made.ok;

  for (int storey = FERRIES; storey > 0; storey--) {
    int64_t y = (storey + 1) * TILE;
    platformer_Waypoint path[] = {{.x = 0, .y = y, .ticks = 1}, {.x = SPEED, .y = y, .ticks = 1}};
    platformer_IntOrProblem added = platformer_World_add_platform(
        &world, storey % 2, 3 * TILE, 1, (platformer_WaypointSlice){path, 2});
    CHECK(added.kind == platformer_IntOrProblem_ok);
  }

  platformer_IntOrProblem hero =
      platformer_World_add_character(&world, TILE, 0, TILE, TILE, &(platformer_Tuning){0});
  CHECK(hero.kind == platformer_IntOrProblem_ok);
  CHECK(platformer_World_set_velocity(&world, hero.ok, keeps_pace ? SPEED : 1, 2 * SPEED).kind ==
        platformer_NothingOrProblem_ok);

  clock_t start = clock();
  platformer_World_tick(&world);
  printf("a dive %s ferries: %.3f ms\n", keeps_pace ? "onto" : "behind",
         1000.0 * (clock() - start) / CLOCKS_PER_SEC);

  platformer_ReportOrProblem report = platformer_World_character(&world, hero.ok);
  CHECK(report.kind == platformer_ReportOrProblem_ok && report.ok.events.landed);
  CHECK(report.ok.y == (keeps_pace ? TILE : 2 * SPEED - TILE));
  platformer_drop_World(&world);
}

// An empty map that's `side` tiles square, with a hero standing on a block near its corner.
static platformer_World new_square(int64_t side) {
  platformer_Tile *square = calloc(side * side, sizeof *square);
  CHECK(square != NULL);
  square[side] = platformer_Tile_solid;
  platformer_WorldOrProblem made =
      platformer_World_new((platformer_TileSlice){square, side * side}, side, TILE);
  CHECK(made.kind == platformer_WorldOrProblem_ok);
  free(square);

  platformer_IntOrProblem added =
      platformer_World_add_character(&made.ok, 0, 0, TILE, TILE, &(platformer_Tuning){0});
  CHECK(added.kind == platformer_IntOrProblem_ok);
  return made.ok;
}

// Returns the microseconds that it takes to break or mend the hero's block, and play a tick.
static double time_blocks(int64_t side) {
  enum { CHANGES = 100000 };
  platformer_World world = new_square(side);
  clock_t start = clock();
  for (int change = 0; change < CHANGES; change++) {
    platformer_Tile tile = change % 2 ? platformer_Tile_solid : platformer_Tile_empty;
    platformer_NothingOrProblem replaced =
        platformer_World_replace_tiles(&world, 0, 1, 1, (platformer_TileSlice){&tile, 1});
    CHECK(replaced.kind == platformer_NothingOrProblem_ok);
    platformer_World_tick(&world);
  }
  double taken = 1e6 * (clock() - start) / CLOCKS_PER_SEC / CHANGES;
  platformer_drop_World(&world);
  return taken;
}

// Returns the microseconds that a tick takes with ten platforms, after `removed` older ones.
static double time_after_removing(int64_t removed) {
  enum { KEPT = 10, TICKS = 50000 };
  platformer_World world = new_square(10);
  platformer_Waypoint stop = {.x = 5 * TILE, .y = 5 * TILE, .ticks = 1};
  for (int64_t id = 0; id < removed + KEPT; id++) {
    platformer_IntOrProblem added = platformer_World_add_platform(
        &world, platformer_PlatformKind_solid, TILE, TILE, (platformer_WaypointSlice){&stop, 1});
    CHECK(added.kind == platformer_IntOrProblem_ok && added.ok == id);
    if (id < KEPT) continue;
    CHECK(platformer_World_remove_platform(&world, id - KEPT).kind ==
          platformer_NothingOrProblem_ok);
  }

  clock_t start = clock();
  for (int tick = 0; tick < TICKS; tick++) platformer_World_tick(&world);
  double taken = 1e6 * (clock() - start) / CLOCKS_PER_SEC / TICKS;
  platformer_drop_World(&world);
  return taken;
}

// One run can be slowed by whatever else the machine is doing.
static double best_of_three(double (*time_run)(int64_t), int64_t setting) {
  double best = time_run(setting);
  for (int again = 0; again < 2; again++) {
    double taken = time_run(setting);
    if (taken < best) best = taken;
  }
  return best;
}

int main(void) {
  run("ordinary speed", TILE / 3, 3600);
  run("top speed", platformer_max_number, 300);

  double under = best_of_three(time_tower, 0), beside = best_of_three(time_tower, 100 * TILE);
  printf("under a tower: %.3f ms a tick, and beside it: %.3f\n", under, beside);
  CHECK(under < 5 * beside);

  dive_at_ferries(true);
  dive_at_ferries(false);

  double small = best_of_three(time_blocks, 10), large = best_of_three(time_blocks, 4000);
  printf("a block and a tick: %.3f us on a small map, and %.3f on a large one\n", small, large);
  CHECK(large < 5 * small);

  double fresh = best_of_three(time_after_removing, 0);
  double worn = best_of_three(time_after_removing, 200000);
  printf("ten platforms: %.3f us a tick, and after many were removed: %.3f\n", fresh, worn);
  CHECK(worn < 5 * fresh);
}
