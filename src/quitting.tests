import server/scenarios { served_routes }
import ./main { play }

with scenarios

// The claim in main.stet lets off all of this file's routes. If this fails, move the new export.
test "no route is served beside the one for giving up" {
  play(() => {
    paths = served_routes().map(((_, path)) => copy path)
    expect paths.filter(path => path.starts_with("/_calls/quitting/"))
      == ["/_calls/quitting/give_up"]
  })
}
