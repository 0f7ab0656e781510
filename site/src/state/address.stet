// Keeps the chosen copy and the moved commas in the address, so that a farm can be sent to a
// friend.
import router
import ../rules/link
import ./estate
import ./screening
import ./sheet

var has_been_read = false
live moved = link.write_moves(estate.moves)

// Opens what the address names, and from then on keeps it up to date.
pub fn follow() {
  // Opening the page never changes what's remembered.
  claim never uses Storage.set

  // Every address that the page writes names a copy, and none of those can depend on its reader.
  claim before Storage.get(_, _) {
    any router.query(name) returned text {
      name == "copy" and link.read_id(text else "", (old estate.commas).size) is none
    }
  }

  count = estate.commas.size
  moves = link.read_moves(router.query("moved") else "", count)
  named = link.read_id(router.query("copy") else "", count)
  if named is none and moves.is_empty() { estate.bring_back() } else { estate.open_with(moves) }
  if named is some(id) { estate.choose(id) }
  if router.query("view") == "film" { screening.watch(estate.chosen) }
  if router.query("sheet") == "open" { sheet.open() }
  @has_been_read = true
}

task write {
  run while @has_been_read
  restart on estate.chosen, @moved, screening.is_watching, sheet.is_open

  shown = if screening.is_watching { "film" } else { "orchard" }
  var address: Href = "?copy={link.write_id(estate.chosen)}&view={shown}"
  if sheet.is_open { address = "{address}&sheet=open" }
  if not @moved.is_empty() { address = "{address}&moved={@moved}" }
  router.replace(address)
}
