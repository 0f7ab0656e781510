// Keeps the chosen copy and the moved commas in the address, so that a farm can be sent to a
// friend.
import router
import ../rules/link
import ./estate
import ./screening

var has_been_read = false
live moved = link.write_moves(estate.moves)

// Opens what the address names, and from then on keeps it up to date.
pub fn follow() {
  count = estate.commas.size
  estate.move_commas(link.read_moves(router.query("moved") else "", count))
  if link.read_id(router.query("copy") else "", count) is some(id) { estate.choose(id) }
  if router.query("view") == "film" { screening.watch(estate.chosen) }
  @has_been_read = true
}

task write {
  run while @has_been_read
  restart on estate.chosen, @moved, screening.is_watching

  shown = if screening.is_watching { "film" } else { "orchard" }
  if @moved.is_empty() {
    router.replace("?copy={link.write_id(estate.chosen)}&view={shown}")
  } else {
    router.replace("?copy={link.write_id(estate.chosen)}&view={shown}&moved={@moved}")
  }
}
