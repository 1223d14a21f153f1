// The tests of the whole command are in scenes/, with a file for each subject. They run the real
// main on a simulated machine, and the real Python unless they replace it.
import server/scenarios
import ./scenes/tables { commuters }

pub fn with_tool(scene: fn()) {
  scenarios.run(main, autostart: false, files: [("commuters.csv", commuters)], scene)
}
