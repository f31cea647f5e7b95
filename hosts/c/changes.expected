on the block: the hero is at 35, 66, on tiles
the block crumbles: the hero is at 35, 66, in the air
the lift waits: the hero is at 35, 86, on a platform
the lift starts: the hero is at 55, 86, on a platform
the lift is sent up: the hero is at 99, 26, on a platform
the lift is removed: the hero is at 99, 146, on tiles
the gate is still open
out of the gateway: the hero is at 113, 146, on tiles
the gate is closed
under the beam: the hero is at 123, 152, on tiles
the hero is still crouching
past the beam: the hero is at 143, 152, on tiles
the hero is standing
