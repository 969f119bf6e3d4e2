// Scenes for the other modules' tests.
import ./scene as scenes { Scene }

pub const crossroads_file: Str = embed "../examples/crossroads.json"

pub fn crossroads() -> Scene { parsed(crossroads_file) }

pub fn parsed(file: Str) -> Scene {
  scenes.parse(file) catch e { panic("a bad sample: {e}") }
}
