// Why flooding a map's pockets leaves it with none.
part of maker

proof fn flooding_cuts_no_walk(field: Field, flooded: Field) {
  require flooded.grid == field.grid, flooded.herd == field.herd
  require every cell in 0..field.ground.size {
    (flooded.ground[cell] == :grass) == can_reach(field, [], cell)
  }

  claim has_no_pockets(flooded)

  pen.walks_carry_over(field, [], flooded, [])
}
