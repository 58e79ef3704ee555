Maps that earlier builds wrote, which src/old_maps.tests opens. A group keeps its map for years, so
never write one of these again to make a test pass. If the format changes, add a new one beside them.

Each folder has a .txt file of the commands that were run, one at a time, after `new`.
