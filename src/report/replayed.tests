import /src/samples
import /src/search

test "a replay says that a version fits exactly when the search accepted it" (seed: u64) {
  scene = samples.any_scene(seed)
  accepted = search.search(scene, seed, 6).fits.map(fit => fit.number)
  for number in 0..6 {
    outcome = replay.run(scene, versions.draw(scene, seed, number))
    (text, fits) = (write(scene, Name { number }, "a test", outcome), outcome.fits())
    expect fits == accepted.has(number)
    expect fits == not (text.contains("MISSED") or text.contains("don't collide"))
  }
}
